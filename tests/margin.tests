// Buying and selling rates.

import ./house { house_rules, pair }
import /booking { Builder }
import /books/report { Period }
import /books/rules { BadRules, Rules }
import /pricing/units { Percent }

// The time since 1970 at 10:00 in Tokyo on Thursday 7 January 2027.
const ten = 1_799_283_600s

fn minute(n: Int) -> Period {
  start = Moment.epoch() + ten + 1m * n
  Period { start, end: start + 1m }
}

fn dollar_rules(margin: Percent? = 1) -> Rules {
  var rules = house_rules([pair("USD/JPY", none)])
  rules.currencies[0].margin = margin
  rules
}

test "a margin has to be at least 0 and below 100" {
  expect Builder.new(dollar_rules(each(0, 99.99)), minute(0)) succeeds
  expect Builder.new(dollar_rules(each(-0.01, 100)), minute(0)) fails BadRules {
    message: "USD needs a margin of at least 0 and below 100",
  }
}
