import ./house { finish, house_rules, offer, pair, rate, start }
import /books/checks { BadRules }
import /books/report { Booking }
import /books/rules { Rules }

fn euro_rules(via: Str, pairs: [Str] = ["USD/JPY", "EUR/JPY", "EUR/USD"]) -> Rules {
  Rules { ..house_rules(pairs.map(name => pair(name)), "EUR"), via }
}

// Books the euro when only the legs of its cross are quoted.
fn thin_euro(via: Str) -> Booking {
  var builder = start(euro_rules(via))
  expect offer(edit builder, 150, 150) is none
  expect offer(edit builder, 1.08, 1.08, pair: "EUR/USD") is none
  finish(edit builder)
}

test "a via that no pair has is refused, by its value" {
  via = each("usd", "GBP", "", "US", "USD/JPY")
  expect start(euro_rules(via)) fails BadRules {
    message: "via is \"{via}\", but no pair joins that to JPY",
  }
}

test "a via that's joined to home gives crosses" {
  expect thin_euro("USD").outcome == :cross(rate("162.00"))
}

test "a via that's home gives none" {
  euro = thin_euro("JPY")
  expect euro.outcome == :too_thin and euro.cross is none
}

test "a via that's only joined to other currencies is refused" {
  pairs: List<Str> = if each(true, false) { ["EUR/JPY", "EUR/USD"] } else { ["EUR/USD"] }
  expect start(euro_rules("USD", pairs)) fails BadRules {
    message: "via is \"USD\", but no pair joins that to JPY",
  }
}

test "the pair that joins via to home may be either way round" {
  var builder = start(euro_rules("USD", ["EUR/JPY", "EUR/USD", "JPY/USD"]))
  expect offer(edit builder, 0.00625, 0.00625, pair: "JPY/USD") is none
  expect offer(edit builder, 1.08, 1.08, pair: "EUR/USD") is none
  expect finish(edit builder).outcome == :cross(rate("172.80"))
}
