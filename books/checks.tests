import ./samples { calendar_of, pair, session, tokyo_rules }
import /pricing/units { Percent }

test "a bank or a currency can't be listed twice" {
  expect check_names(tokyo_rules()) succeeds
  expect check_names(Rules { ..tokyo_rules(), banks: ["Aoba", "Botan", "Aoba"] }) fails BadRules {
    message: "the bank Aoba is listed twice",
  }

  var rules = tokyo_rules()
  rules.currencies.push(Currency { code: "USD", per: 100, places: 0 })
  expect check_names(rules) fails BadRules { message: "the currency USD is listed twice" }
}

test "a pair can't be listed twice, even the other way round" {
  name = each("USD/JPY", "JPY/USD")
  var rules = tokyo_rules()
  rules.pairs.push(pair(name))
  expect check_names(rules) fails BadRules { message: "the pair {name} is listed twice" }
}

test "a pair's name has two different currencies" {
  name = each("USDJPY", "USD/", "/JPY", "USD/USD", "USD/JPY/EUR", "")
  expect check_names(Rules { ..tokyo_rules(), pairs: [pair(name)] }) fails BadRules {
    message: "the pair {name} needs a name like USD/JPY",
  }
}

test "a pair's limits have to make sense" {
  good = pair("USD/JPY")
  expect check_pair_limits(tokyo_rules(), Pair {
    ..good,
    max_age: 1us,
    max_deviation: 0,
    min_banks: 3,
  }) succeeds

  bad = each(
    Pair { ..good, max_age: 0s },
    Pair { ..good, max_deviation: -0.01 },
    Pair { ..good, max_deviation: 100.01 },
    Pair { ..good, min_banks: 0 },
    Pair { ..good, min_banks: 4 },
    Pair { ..good, max_spread: -0.01 },
    Pair { ..good, max_spread: 100.01 },
  )

  expect check_pair_limits(tokyo_rules(), bad) fails BadRules { .. }
}

test "so do a currency's unit and places" {
  (per, places) = each((0, 2), (1, -1), (1, 10))
  expect check_currency(tokyo_rules(), Currency { code: "USD", per, places }) fails BadRules { .. }
}

fn check_with(min_coverage: Percent, max_skew: Duration) {
  check_coverage_and_skew(Rules { ..tokyo_rules(), min_coverage, max_skew })
}

test "so do the coverage and the skew" {
  expect check_with(100, 2s) succeeds
  expect check_with(each(0, 100.01), 2s) fails BadRules { .. }
  expect check_with(80, 0s) succeeds
  expect check_with(80, -1us) fails BadRules { .. }
}

test "a currency needs a route home" {
  expect check_currency(tokyo_rules(), Currency { code: "GBP", per: 1, places: 2 }) fails BadRules {
    message: "no pairs lead from GBP to JPY",
  }

  expect check_currency(tokyo_rules(), Currency { code: "JPY", per: 1, places: 2 }) fails BadRules {
    message: "JPY is the home currency",
  }
}

test "an offset is from -12 to +14 hours" {
  offset = each(14h + 1m, -12h - 1m, 14h + 1us, -12h - 1us)
  expect check_calendar(calendar_of([session(1, 9h, 17h)], offset)) fails BadRules {
    message: "the calendar needs a utc_offset from -12 to +14 hours",
  }
}

fn complaint(sessions: [Session]) -> Text? {
  check_calendar(calendar_of(sessions)) catch e { return e.message }
  none
}

test "a calendar needs sessions that make sense" {
  expect complaint([]) == "the calendar has no sessions"
  for weekday in [0, 8, Int.min_value()] {
    expect complaint([session(weekday, 9h, 17h)])
      == "sessions need a weekday from 1 for Monday to 7 for Sunday, and not {weekday}"
  }

  for (opens, closes) in [(9h, 24h + 1m), (9h, 24h + 1us), (-1us, 9h)] {
    expect complaint([session(7, opens, closes)])
      == "sessions on Sunday have to open and close from 0:00 to 24:00"
  }

  for (opens, closes) in [(9h, 9h), (22h, 6h)] {
    expect complaint([session(1, opens, closes)])
      == "sessions on Monday have to close after they open"
  }
}

test "sessions can't overlap, in whatever order they're listed" {
  (opens, closes) = each((11h + 59m, 17h), (9h, 12h), (10h, 11h), (0h, 24h), (8h, 9h + 1us))
  expect complaint([session(1, 9h, 12h), session(2, 9h, 12h), session(1, opens, closes)])
    == "sessions on Monday overlap"
}

fn check_holiday(year: Int, month: Int, day: Int) {
  check_calendar(Calendar {
    ..calendar_of([session(1, 9h, 17h)]),
    holidays: [Holiday { year, month, day }],
  })
}

test "a holiday is a real date from 1970 to 9999" {
  expect check_holiday(1970, 1, 1) succeeds
  expect check_holiday(2028, 2, 29) succeeds
  expect check_holiday(9999, 12, 31) succeeds

  (year, month, day, text) = each(
    (2027, 2, 29, "2027-02-29"),
    (2100, 2, 29, "2100-02-29"),
    (1969, 12, 31, "1969-12-31"),
    (10_000, 1, 1, "10000-01-01"),
    (2027, 13, 1, "2027-13-01"),
    (2027, 1, 0, "2027-01-00"),
  )

  expect check_holiday(year, month, day) fails BadRules {
    message: "the calendar's holidays have {text}, which isn't a date from 1970 to 9999",
  }
}
