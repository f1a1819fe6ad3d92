// Which message is given when the rules have several faults.

import ./house { house_rules, january, pair, period, start }
import /booking { BadPeriod }
import /books/calendar { Calendar }
import /books/checks { BadRules }
import /books/rules { Currency, Rules }

fn complaint(rules: Rules, length: Duration = 60s) -> Text? {
  _ = start(rules, period(0s, length)) catch e {
    return match e {
      BadRules(bad) => bad.message
      BadPeriod(bad) => bad.message()
    }
  }

  none
}

test "faults in ten settings are reported one at a time, in order" {
  var rules = Rules {
    ..house_rules([pair("USD/JPY", 101)]),
    banks: ["Aoba", "Aoba"],
    via: "usd",
    calendar: Calendar { utc_offset: 9h, sessions: [] },
    currencies: [Currency { code: "USD", per: 0, places: 2, margin: 100 }],
    min_coverage: 0,
    max_skew: -1s,
  }

  rules.pairs[0].max_age = 0s
  expect complaint(rules, 0s) == "the bank Aoba is listed twice"
  rules.banks = ["Aoba"]
  expect complaint(rules, 0s) == "via is \"usd\", but no pair joins that to JPY"
  rules.via = "USD"
  expect complaint(rules, 0s) == "the calendar has no sessions"
  rules.calendar = none
  expect complaint(rules, 0s) == "a period has to end after it starts"
  expect complaint(rules) == "min_coverage has to be above 0 and at most 100"
  rules.min_coverage = 80
  expect complaint(rules) == "max_skew can't be negative"
  rules.max_skew = 2s
  expect complaint(rules) == "USD/JPY needs a max_age above 0"
  rules.pairs[0].max_age = 120s
  expect complaint(rules) == "USD/JPY needs a max_spread from 0 to 100"
  rules.pairs[0].max_spread = 1
  expect complaint(rules) == "USD needs a per of at least 1"
  rules.currencies[0].per = 1
  expect complaint(rules) == "USD needs a margin of at least 0 and below 100"
  rules.currencies[0].margin = 1
  expect complaint(rules) is none
}

test "each kind of fault in a name is looked for in all the names before the next kind" {
  var rules = house_rules(["USD/JPY", "JPY/USD", "EURJPY", "EUR/JPY "].map(name => pair(name)))
  rules.banks.push("Aoba")
  rules.currencies.push(Currency { code: "USD", per: 1, places: 2 })
  rules.via = "usd"
  expect complaint(rules)
    == "a pair's name can't have a space or a control character, as \"EUR/JPY \" does"
  rules.pairs.truncate(3)
  expect complaint(rules) == "the bank Aoba is listed twice"
  rules.banks.truncate(1)
  expect complaint(rules) == "the currency USD is listed twice"
  rules.currencies.truncate(1)
  expect complaint(rules) == "the pair EURJPY needs a name like USD/JPY"
  rules.pairs.truncate(2)
  expect complaint(rules) == "the pair JPY/USD is listed twice"
}

test "all of one pair's or currency's faults come before the next one's" {
  var rules = house_rules([pair("USD/JPY", 101), pair("EUR/JPY")])
  rules.pairs[1].max_age = 0s
  rules.currencies[0].holidays = [january(4)]
  rules.currencies.push(Currency { code: "GBP", per: 0, places: 2 })
  expect complaint(rules) == "USD/JPY needs a max_spread from 0 to 100"
  rules.pairs = [pair("USD/JPY")]
  expect complaint(rules) == "USD's holidays have 2027-01-04, but there's no calendar"
  rules.currencies[0].holidays = []
  expect complaint(rules) == "no pairs lead from GBP to JPY"
}
