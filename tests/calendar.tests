// Business hours. Dates and times are local to Tokyo, in January 2027, unless a test says
// otherwise.

import time
import ./house {
  book, close, day, dollar_rules, house_rules, january, offer, pair, period, rate, start, tokyo,
}
import /booking { Builder }
import /books/calendar { Calendar, Holiday, Session }
import /books/checks { BadRules }
import /books/report { Booking, Evidence, Exclusion, Period }
import /books/rules { Currency, Rules }
import /pricing/units { Amount }

fn whole_days(first: Int, last: Int) -> Period { period(day(first), day(last + 1)) }

fn quote_each_minute(edit builder: Builder, price: Amount, from: Duration, to: Duration) {
  for n in 0..(to - from) / 1m {
    expect offer(edit builder, price, price, from + 1m * n) is none
  }
}

fn stale(length: Duration, bank: Str = "Aoba", pair: Str = "USD/JPY") -> Exclusion {
  Exclusion { bank, pair, stale: length, stray: 0s }
}

fn is_closed(booking: Booking) -> Bool {
  booking.outcome == :closed
    and booking.open == 0s
    and booking.direct is none
    and booking.cross is none
}

const open_dates = [4, 5, 6, 7, 8, 12, 13, 14, 15, 18, 19, 20, 21, 22, 25, 26, 27, 28, 29]

// Aoba quotes 150 plus a tenth of the date at each open minute, and `after_hours` at the others.
fn book_january(calendar: Calendar?, after_hours: Amount? = none) -> Booking {
  var builder = start(dollar_rules(calendar), whole_days(1, 31))
  for date in 1..=31 {
    for hour in 0..24 {
      is_open = open_dates.has(date) and 9 <= hour < 17
      price = if is_open { Amount.units((1500 + date) * 100_000_000) } else { after_hours }
      from = day(date) + 1h * hour
      if price is some(quoted) { quote_each_minute(edit builder, quoted, from, from + 1h) }
    }
  }

  close(edit builder, whole_days(1, 31))[0]
}

test "a month of Tokyo hours is fully covered, whatever is quoted after hours" {
  dollar = book_january(tokyo())
  expect dollar.outcome == :direct(rate("151.68")) and dollar.open == 152h
  expect dollar.direct
    == Evidence { pairs: ["USD/JPY"], covered: 152h, coverage: 100, exclusions: [] }
  expect book_january(tokyo(), after_hours: 15) == dollar
}

test "that month is too thin with no calendar, or with one that's always open" {
  dollar = book_january(none)
  expect dollar.outcome == :too_thin and dollar.open == 744h and dollar.direct?.coverage == 20.47

  sessions = List.filled_by(7, n => Session { weekday: n + 1, opens: 0h, closes: 24h })
  expect book_january(Calendar { utc_offset: each(9h, 14h, -12h, 5h + 45m), sessions }) == dollar
}

test "quotes age by the clock, and one from before the opening counts while it's fresh" {
  var builder = start(Rules { ..dollar_rules(tokyo()), min_coverage: 0.01 }, whole_days(8, 12))
  expect offer(edit builder, 150, 150, day(8) + 8h + 59m) is none
  expect offer(edit builder, 156, 156, day(8) + 16h + 59m + 30s) is none
  dollar = close(edit builder, whole_days(8, 12))[0]
  expect dollar.outcome == :direct(rate("152.00")) and dollar.open == 16h
  expect dollar.direct
    == Evidence { pairs: ["USD/JPY"], covered: 90s, coverage: 0.15, exclusions: [stale(57_510s)] }
}

fn book_around_lunch(last_quote: Duration) -> Booking {
  var rules = dollar_rules(Calendar {
    ..tokyo(),
    sessions: [
      Session { weekday: 4, opens: 12h + 30m, closes: 15h },
      Session { weekday: 4, opens: 9h, closes: 11h + 30m },
    ],
  })

  rules.pairs[0].max_age = 60s
  var builder = start(rules, whole_days(7, 7))
  quote_each_minute(edit builder, 150, day(7) + 9h, day(7) + 13h + 59m)
  expect offer(edit builder, 150, 150, day(7) + last_quote) is none
  close(edit builder, whole_days(7, 7))[0]
}

test "min_coverage is held against the open time, to the microsecond" {
  dollar = book_around_lunch(13h + 59m)
  expect dollar.outcome == :direct(rate("150.00")) and dollar.open == 5h
  expect dollar.direct?.coverage == 80 and dollar.direct?.exclusions == [stale(3600s)]

  thin = book_around_lunch(13h + 59m - 1us)
  expect thin.outcome == :too_thin and thin.direct?.coverage == 79.99
}

test "a weekend and a holiday are closed, and an outage is too thin" {
  var builder = start(dollar_rules(tokyo()), whole_days(8, 8)), days = List<Booking>()
  for date in 8..=13 {
    if date <= 12 {
      quote_each_minute(edit builder, 150, day(date), day(date + 1))
    }

    days.push(close(edit builder, whole_days(date, date))[0])
  }

  expect days[0].outcome == :direct(rate("150.00")) and days[4] == days[0]
  expect days[1..4].all(booking => is_closed(booking))
  expect days[5].outcome == :too_thin and days[5].direct?.exclusions == [stale(8h)]
}

fn book_night(from: Duration) -> Booking {
  night = period(from, day(8) + 9h)
  var builder = start(dollar_rules(tokyo()), night)
  quote_each_minute(edit builder, 150, day(7), day(9))
  close(edit builder, night)[0]
}

test "one open microsecond is enough for a rate" {
  expect is_closed(book_night(day(7) + 17h))

  dollar = book_night(day(7) + 17h - 1us)
  expect dollar.outcome == :direct(rate("150.00"))
  expect dollar.open == 1us and dollar.direct?.coverage == 100
}

// Nobody quotes the euro directly in the last two open hours, and Chidori's dollar is wrong from
// two hours before the opening until an hour after it.
fn book_euro(calendar: Calendar?) -> Booking {
  var rules = Rules {
    ..house_rules(["USD/JPY", "EUR/JPY", "EUR/USD"].map(name => pair(name, none)), "EUR"),
    banks: ["Aoba", "Botan", "Chidori"],
    calendar,
  }

  for edit listed in rules.pairs { listed.max_age = 60s }

  var builder = start(rules, whole_days(7, 7))
  for minute in 0..1440 {
    now = 1m * minute
    for bank in rules.banks {
      dollar: Amount = if bank == "Chidori" and 7h <= now < 10h { 15 } else { 150 }
      expect offer(edit builder, dollar, dollar, day(7) + now, bank: bank) is none
      expect offer(edit builder, 1.08, 1.08, day(7) + now, bank: bank, pair: "EUR/USD") is none
      if not 15h <= now < 17h {
        expect offer(edit builder, 163, 163, day(7) + now, bank: bank, pair: "EUR/JPY") is none
      }
    }
  }

  close(edit builder, whole_days(7, 7))[0]
}

fn chidori_strays(length: Duration) -> Exclusion {
  Exclusion { bank: "Chidori", pair: "USD/JPY", stale: 0s, stray: length }
}

test "the share of the open time chooses the route" {
  euro = book_euro(tokyo())
  expect euro.outcome == :cross(rate("162.00"))
  expect euro.cross?.coverage == 100 and euro.cross?.exclusions == [chidori_strays(1h)]
  expect euro.direct?.coverage == 75
  expect euro.direct?.exclusions
    == ["Aoba", "Botan", "Chidori"].map(bank => stale(2h, bank, "EUR/JPY"))

  all_day = book_euro(none)
  expect all_day.outcome == :direct(rate("163.00")) and all_day.direct?.coverage == 91.66
  expect all_day.cross?.exclusions == [chidori_strays(3h)]
}

// Books the dollar and the won from the 4th to `last`. Nobody quotes the won on the 5th.
fn book_dollar_and_won(last: Int, has_holidays: Bool) -> List<Booking> {
  var rules = dollar_rules(tokyo())
  rules.pairs.push(pair("USD/KRW", none))
  rules.currencies.push(Currency { code: "KRW", per: 100, places: 2 })
  if has_holidays {
    rules.currencies[0].holidays = [january(4)]
    rules.currencies[1].holidays = [january(5)]
  }

  prices: List<(Int, Amount, Amount?)> = [(4, 150, 1400), (5, 153, none), (6, 159, 1350)]
  var builder = start(rules, whole_days(4, last))
  for (date, yen, won) in prices {
    for minute in 0..480 {
      stamp = day(date) + 9h + 1m * minute
      expect offer(edit builder, yen, yen, stamp) is none
      if won is some(price) {
        expect offer(edit builder, price, price, stamp, pair: "USD/KRW") is none
      }
    }
  }

  close(edit builder, whole_days(4, last))
}

test "a currency's own holiday doesn't count against it" {
  [dollar, won] = book_dollar_and_won(6, true) else panic("two currencies are booked")
  expect dollar.outcome == :direct(rate("156.00")) and won.outcome == :cross(rate("11.24"))
  expect dollar.open == 16h and dollar.direct?.coverage == 100 and dollar.direct?.exclusions == []
  expect won.open == 16h and won.cross?.coverage == 100 and won.cross?.exclusions == []

  without = book_dollar_and_won(6, false)
  expect without[0].outcome == :direct(rate("154.00"))
  expect without[1].outcome == :too_thin and without[1].cross?.coverage == 66.66
}

test "a dollar holiday doesn't close a cross through the dollar" {
  bookings = book_dollar_and_won(4, true)
  expect is_closed(bookings[0]) and bookings[1].outcome == :cross(rate("10.71"))
}

test "a currency's holidays need real dates, and a calendar" {
  var rules = dollar_rules(tokyo())
  rules.currencies[0].holidays = [january(4), Holiday { year: 2027, month: 4, day: 31 }]
  expect start(rules, whole_days(4, 4)) fails BadRules {
    message: "USD's holidays have 2027-04-31, which isn't a date from 1970 to 9999",
  }

  rules.calendar = none
  rules.currencies[0].holidays = [january(4)]
  expect start(rules, whole_days(4, 4)) fails BadRules {
    message: "USD's holidays have 2027-01-04, but there's no calendar",
  }
}

test "holidays may be out of order, repeated, or on a day with no session" {
  holidays = [29, 11, 29, 12].map(date => Holiday { year: 2028, month: 2, day: date })
  first = time.Date { year: 2028, month: 2, day: 1 }.start_of_day() - 9h
  february = Period { start: first, end: first + 24h * 29 }
  expect book(dollar_rules(Calendar { ..tokyo(), holidays }), [], february)[0].open == 152h
}

test "New York's sessions and holidays fall across the days of UTC" {
  new_york = Calendar {
    utc_offset: -5h,
    sessions: [
      Session { weekday: 7, opens: 17h, closes: 24h },
      Session { weekday: 1, opens: 0h, closes: 17h },
    ],
    holidays: [january(11)],
  }

  (date, open) = each((3, 2h), (4, 22h), (5, 0h), (10, 2h), (11, 5h))
  dollar = book(dollar_rules(new_york), [], period(day(date) + 9h, day(date + 1) + 9h))[0]
  expect dollar.open == open and is_closed(dollar) == (date == 5)
}

test "a bad calendar is refused, even if no currency is booked" {
  var rules = dollar_rules(Calendar { ..tokyo(), sessions: [] })
  if each(true, false) { rules.currencies.clear() }
  expect start(rules, whole_days(4, 4)) fails BadRules { message: "the calendar has no sessions" }
}
