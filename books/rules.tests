import ./samples { pair, tokyo_rules }

test "a bank or a currency can't be listed twice" {
  expect tokyo_rules().check_names() succeeds
  expect Rules { ..tokyo_rules(), banks: ["Aoba", "Botan", "Aoba"] }.check_names() fails BadRules {
    message: "the bank Aoba is listed twice",
  }

  var rules = tokyo_rules()
  rules.currencies.push(Currency { code: "USD", per: 100, places: 0 })
  expect rules.check_names() fails BadRules { message: "the currency USD is listed twice" }
}

test "a pair can't be listed twice, even the other way round" {
  name = each("USD/JPY", "JPY/USD")
  var rules = tokyo_rules()
  rules.pairs.push(pair(name))
  expect rules.check_names() fails BadRules { message: "the pair {name} is listed twice" }
}

test "a pair's name has two different currencies" {
  name = each("USDJPY", "USD/", "/JPY", "USD/USD", "USD/JPY/EUR", "")
  expect Rules { ..tokyo_rules(), pairs: [pair(name)] }.check_names() fails BadRules {
    message: "the pair {name} needs a name like USD/JPY",
  }
}

test "a pair's limits have to make sense" {
  good = pair("USD/JPY")
  expect tokyo_rules()
    .new_market(Pair { ..good, max_age: 1us, max_deviation: 0, min_banks: 3 }) succeeds
  bad = each(
    Pair { ..good, max_age: 0s },
    Pair { ..good, max_deviation: -0.01 },
    Pair { ..good, max_deviation: 100.01 },
    Pair { ..good, min_banks: 0 },
    Pair { ..good, min_banks: 4 },
    Pair { ..good, max_spread: -0.01 },
    Pair { ..good, max_spread: 100.01 },
  )

  expect tokyo_rules().new_market(bad) fails BadRules { .. }
}

test "so do a currency's unit and places" {
  (per, places) = each((0, 2), (1, -1), (1, 10))
  expect tokyo_rules().format_of(Currency { code: "USD", per, places }) fails BadRules { .. }
}

test "so do the coverage and the skew" {
  expect Rules { ..tokyo_rules(), min_coverage: 100 }.checked_coverage() == 100
  expect Rules { ..tokyo_rules(), min_coverage: 0 }.checked_coverage() fails BadRules { .. }
  expect Rules { ..tokyo_rules(), min_coverage: 100.01 }.checked_coverage() fails BadRules { .. }
  expect Rules { ..tokyo_rules(), max_skew: 0s }.checked_skew() == 0
  expect Rules { ..tokyo_rules(), max_skew: -1us }.checked_skew() fails BadRules { .. }
}
