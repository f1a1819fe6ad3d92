import ./house { book, euro_rules, rate, start }
import /books/checks { BadRules }
import /books/report { Booking }

// Books the euro when only the legs of its cross are quoted.
fn thin_euro(via: Str) -> Booking {
  book(euro_rules(via: via), [("USD/JPY", 150, 0s), ("EUR/USD", 1.08, 0s)])[0]
}

test "a via that no pair has is refused, by its value" {
  via = each("usd", "GBP", "", "US", "USD/JPY")
  expect start(euro_rules(via: via)) fails BadRules {
    message: "via is \"{via}\", but no pair joins that to JPY",
  }
}

test "a via that's joined to home gives crosses" {
  expect thin_euro("USD").outcome == :cross(rate("162.00"))
}

test "a via that's home gives none" {
  euro = thin_euro("JPY")
  expect euro.outcome == :too_thin and euro.cross is none
}

test "a via that's only joined to other currencies is refused" {
  pairs: List<Str> = if each(true, false) { ["EUR/JPY", "EUR/USD"] } else { ["EUR/USD"] }
  expect start(euro_rules(pairs)) fails BadRules {
    message: "via is \"USD\", but no pair joins that to JPY",
  }
}

test "the pair that joins via to home may be either way round" {
  rules = euro_rules(["EUR/JPY", "EUR/USD", "JPY/USD"])
  expect book(rules, [("JPY/USD", 0.00625, 0s), ("EUR/USD", 1.08, 0s)])[0].outcome
    == :cross(rate("172.80"))
}
