// A feed's clock that jumps forward or goes back.

import ./house { close, house_rules, offer, pair, period, start }
import /books/rules { Rules }
import /books/samples { tokyo_rules }

test "a clock that jumps forward costs the time that it skipped, up to the period's end" {
  (length, reopens) = each((24h, 2h - 2s), (1h, 1h))
  var builder = start(house_rules([pair("USD/JPY")]), period(0s, length))
  expect offer(edit builder, 150, 150, 2h) is none
  expect offer(edit builder, 150, 150, reopens - 1us) == :too_late
  expect offer(edit builder, 150, 150, reopens) is none
}

test "a clock that goes back can't reopen settled time" {
  var builder = start(tokyo_rules())
  expect offer(edit builder, 150, 150, 30s) is none
  expect offer(edit builder, 150, 150, 27s, bank: "Botan") == :too_late
  expect offer(edit builder, 150, 150, 28s, bank: "Botan") is none
}

test "a clock that goes back to time that's still unsettled has its quotes counted" {
  var builder = start(tokyo_rules())
  expect offer(edit builder, 150, 150, 0s) is none
  expect offer(edit builder, 150, 150, 30s) is none
  expect offer(edit builder, 150, 150, 10s, bank: "Botan") is none
  expect close(edit builder)[0].direct?.covered == 50s
}

// Two banks on two pairs make four quotes. So the first settles time, and then the fifth does.
test "a clock that goes back finds time settled only by every so many quotes" {
  (quotes, reopens) = each((4, 8s), (5, 48s))
  rules = house_rules([pair("USD/JPY"), pair("EUR/USD")])
  var builder = start(Rules { ..rules, banks: ["Aoba", "Botan"] })
  for n in 1..=quotes { expect offer(edit builder, 150, 150, 10s * n) is none }
  expect offer(edit builder, 150, 150, reopens - 1us) == :too_late
  expect offer(edit builder, 150, 150, reopens) is none
}

// The wide quote would have settled time up to 8 s, and the next would then have settled no more.
test "if the clock goes back, quotes are taken as if the wide one had never come" {
  var builder = start(house_rules([pair("USD/JPY")]))
  if each(true, false) { expect offer(edit builder, 100, 150, 10s) == :too_wide }
  expect offer(edit builder, 150, 150, 11s) is none
  expect offer(edit builder, 150, 150, 8.5s, now: 10s) == :too_late
  expect offer(edit builder, 150, 150, 9s, now: 10s) is none
}
