// Monday 4 January 2027 begins at this time in UTC.
const monday = Moment.from_seconds(1_799_020_800)

fn session(weekday: Int, opens: Duration, closes: Duration) -> Session {
  Session { weekday, opens, closes }
}

fn calendar_of(sessions: [Session], utc_offset: Duration = 0s) -> Calendar {
  Calendar { utc_offset, sessions }
}

// Both times count from the start of that Monday in UTC.
fn spell(calendar: Calendar, now: Duration) -> (Bool, Duration) {
  found = Hours.new(calendar).spell_at((monday + now).micros())
  (found.is_open, (found.until - monday.micros()) * 1us)
}

test "a session includes its opening and not its closing" {
  calendar = calendar_of([session(1, 13h, 15h), session(2, 1h, 2h), session(1, 9h, 12h)])
  expect spell(calendar, 9h - 1us) == (false, 9h) and spell(calendar, 9h) == (true, 12h)
  expect spell(calendar, 12h - 1us) == (true, 12h) and spell(calendar, 12h) == (false, 13h)
  expect spell(calendar, 13h) == (true, 15h) and spell(calendar, 15h) == (false, 24h)
  expect spell(calendar, 25h) == (true, 26h) and spell(calendar, 49h) == (false, 72h)
}

test "sessions may meet" {
  calendar = calendar_of([session(1, 12h, 24h), session(1, 0h, 12h)])
  expect spell(calendar, 0h) == (true, 12h) and spell(calendar, 12h) == (true, 24h)
}

test "days and times are local, in any week before or after 1970" {
  offset = each(-12h, 0s, 5h + 45m, 14h)
  sunday = 168h * each(0, -3000, 900_000) - 24h - offset
  calendar = calendar_of([session(7, 0h, 24h)], offset)
  expect spell(calendar, sunday - 1us) == (false, sunday)
  expect spell(calendar, sunday) == (true, sunday + 24h)
}

test "a holiday is closed from one local midnight to the next" {
  holidays = [29, 4, 5, 4, 1].map(day => Holiday { year: 2027, month: 1, day })
  calendar = Calendar { ..calendar_of([1, 7].map(n => session(n, 0h, 24h)), 9h), holidays }
  expect spell(calendar, -9h - 1us) == (true, -9h) and spell(calendar, -9h) == (false, 15h)
  expect spell(calendar, 168h - 9h) == (true, 168h + 15h)
}

test "an offset is from -12 to +14 hours" {
  offset = each(14h + 1m, -12h - 1m, 14h + 1us, -12h - 1us)
  expect Hours.new(calendar_of([session(1, 9h, 17h)], offset)) fails BadRules {
    message: "the calendar needs a utc_offset from -12 to +14 hours",
  }
}

fn complaint(sessions: [Session]) -> Text? {
  _ = Hours.new(calendar_of(sessions)) catch e { return e.message }
  none
}

test "a calendar needs sessions that make sense" {
  expect complaint([]) == "the calendar has no sessions"
  for weekday in [0, 8, Int.min_value()] {
    expect complaint([session(weekday, 9h, 17h)])
      == "sessions need a weekday from 1 for Monday to 7 for Sunday, and not {weekday}"
  }

  for (opens, closes) in [(9h, 24h + 1m), (9h, 24h + 1us), (-1us, 9h)] {
    expect complaint([session(7, opens, closes)])
      == "sessions on Sunday have to open and close from 0:00 to 24:00"
  }

  for (opens, closes) in [(9h, 9h), (22h, 6h)] {
    expect complaint([session(1, opens, closes)])
      == "sessions on Monday have to close after they open"
  }
}

test "sessions can't overlap, in whatever order they're listed" {
  (opens, closes) = each((11h + 59m, 17h), (9h, 12h), (10h, 11h), (0h, 24h), (8h, 9h + 1us))
  expect complaint([session(1, 9h, 12h), session(2, 9h, 12h), session(1, opens, closes)])
    == "sessions on Monday overlap"
}

fn with_holiday(year: Int, month: Int, day: Int) -> Hours {
  Hours.new(Calendar {
    ..calendar_of([session(1, 9h, 17h)]),
    holidays: [Holiday { year, month, day }],
  })
}

test "a holiday is a real date from 1970 to 9999" {
  expect with_holiday(1970, 1, 1) succeeds
  expect with_holiday(2028, 2, 29) succeeds
  expect with_holiday(9999, 12, 31) succeeds

  (year, month, day, text) = each(
    (2027, 2, 29, "2027-02-29"),
    (2100, 2, 29, "2100-02-29"),
    (1969, 12, 31, "1969-12-31"),
    (10_000, 1, 1, "10000-01-01"),
    (2027, 13, 1, "2027-13-01"),
    (2027, 1, 0, "2027-01-00"),
  )

  expect with_holiday(year, month, day) fails BadRules {
    message: "the calendar's holidays have {text}, which isn't a date from 1970 to 9999",
  }
}
