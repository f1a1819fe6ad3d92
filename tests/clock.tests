import ./house { house_rules, offer, pair, start }

test "a clock that jumps forward costs the time that it skipped, up to the period's end" {
  (length, reopens) = each((24h, 2h - 2s), (1h, 1h))
  var builder = start(house_rules([pair("USD/JPY")]), length)
  expect offer(edit builder, 150, 150, 2h) is none
  expect offer(edit builder, 150, 150, reopens - 1us) == :too_late
  expect offer(edit builder, 150, 150, reopens) is none
}
