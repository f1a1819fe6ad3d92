import ./samples { calendar_of, session }

// Monday 4 January 2027 begins at this time in UTC.
const monday = Moment.from_seconds(1_799_020_800)

// Both times count from the start of that Monday in UTC.
fn spell(calendar: Calendar, now: Duration) -> (Bool, Duration) {
  found = Hours.new(calendar).spell_at((monday + now).micros())
  (found.is_open, (found.until - monday.micros()) * 1us)
}

test "a session includes its opening and not its closing" {
  calendar = calendar_of([session(1, 13h, 15h), session(2, 1h, 2h), session(1, 9h, 12h)])
  expect spell(calendar, 9h - 1us) == (false, 9h) and spell(calendar, 9h) == (true, 12h)
  expect spell(calendar, 12h - 1us) == (true, 12h) and spell(calendar, 12h) == (false, 13h)
  expect spell(calendar, 13h) == (true, 15h) and spell(calendar, 15h) == (false, 24h)
  expect spell(calendar, 25h) == (true, 26h) and spell(calendar, 49h) == (false, 72h)
}

test "sessions may meet" {
  calendar = calendar_of([session(1, 12h, 24h), session(1, 0h, 12h)])
  expect spell(calendar, 0h) == (true, 12h) and spell(calendar, 12h) == (true, 24h)
}

test "days and times are local, in any week before or after 1970" {
  offset = each(-12h, 0s, 5h + 45m, 14h)
  sunday = 168h * each(0, -3000, 900_000) - 24h - offset
  calendar = calendar_of([session(7, 0h, 24h)], offset)
  expect spell(calendar, sunday - 1us) == (false, sunday)
  expect spell(calendar, sunday) == (true, sunday + 24h)
}

test "a holiday is closed from one local midnight to the next" {
  holidays = [29, 4, 5, 4, 1].map(day => Holiday { year: 2027, month: 1, day })
  calendar = Calendar { ..calendar_of([1, 7].map(n => session(n, 0h, 24h)), 9h), holidays }
  expect spell(calendar, -9h - 1us) == (true, -9h) and spell(calendar, -9h) == (false, 15h)
  expect spell(calendar, 168h - 9h) == (true, 168h + 15h)
}
