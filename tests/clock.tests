import ./house { house_rules, offer, pair, start }
import /books/rules { Rules }

test "a clock that jumps forward costs the time that it skipped, up to the period's end" {
  (length, reopens) = each((24h, 2h - 2s), (1h, 1h))
  var builder = start(house_rules([pair("USD/JPY")]), length)
  expect offer(edit builder, 150, 150, 2h) is none
  expect offer(edit builder, 150, 150, reopens - 1us) == :too_late
  expect offer(edit builder, 150, 150, reopens) is none
}

// Two banks on two pairs make four quotes. So the first settles time, and then the fifth does.
test "a clock that goes back finds time settled only by every so many quotes" {
  (quotes, reopens) = each((4, 8s), (5, 48s))
  rules = house_rules([pair("USD/JPY"), pair("EUR/USD")])
  var builder = start(Rules { ..rules, banks: ["Aoba", "Botan"] })
  for n in 1..=quotes { expect offer(edit builder, 150, 150, 10s * n) is none }
  expect offer(edit builder, 150, 150, reopens - 1us) == :too_late
  expect offer(edit builder, 150, 150, reopens) is none
}
