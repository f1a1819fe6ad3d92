import ./house { close, house_rules, offer, pair, period, rate, start }
import /booking { Refusal }
import /books/checks { BadRules }
import /books/report { Booking, Exclusion }
import /books/rules { Rules }
import /pricing/units { Amount, Percent }

// Aoba quotes each minute for a day, and pulls its bid for five of them. Returns the booking, and
// the minutes whose quotes were too wide.
fn day_with_placeholders(max_spread: Percent?) -> (Booking, List<Int>) {
  all_day = period(0s, 24h)
  var builder = start(house_rules([pair("USD/JPY", max_spread)]), all_day), refused = List<Int>()
  for minute in 0..1440 {
    bid: Amount = if 600 <= minute <= 604 { 0.0001 } else { 150 }
    if offer(edit builder, bid, 150.02, 1m * minute) is some(refusal) {
      expect refusal == :too_wide
      refused.push(minute)
    }
  }

  (close(edit builder, all_day)[0], refused)
}

test "a placeholder is refused, and the bank's earlier quote stands until it's stale" {
  (dollar, refused) = day_with_placeholders(1)
  expect refused == [600, 601, 602, 603, 604]
  expect dollar.outcome == :direct(rate("150.01")) and dollar.direct?.coverage == 99.72
  expect dollar.direct?.exclusions
    == [Exclusion { bank: "Aoba", pair: "USD/JPY", stale: 240s, stray: 0s }]
}

test "with no limit, a placeholder is booked" {
  (dollar, refused) = day_with_placeholders(none)
  expect refused.is_empty()
  expect dollar.outcome == :direct(rate("149.75")) and dollar.direct?.coverage == 100
}

fn refusal_under(limit: Percent, bid: Amount, ask: Amount) -> Refusal? {
  var builder = start(house_rules([pair("USD/JPY", limit)]))
  offer(edit builder, bid, ask)
}

test "a spread that's exactly the limit is taken, and the next wider one isn't" {
  expect refusal_under(1, 149.25, 150.75) is none
  expect refusal_under(1, 149.25, 150.750000001) == :too_wide
  expect refusal_under(0, 150, 150) is none
  expect refusal_under(0, 150, 150.000000001) == :too_wide
  expect refusal_under(100, 333_333_333.333333334, 1_000_000_000) is none
  expect refusal_under(100, 333_333_333.333333333, 1_000_000_000) == :too_wide
}

// Both banks quote, and then Aoba sends a placeholder with the same stamp.
fn two_banks(max_spread: Percent?) -> (Booking, Refusal?) {
  var builder =
    start(Rules { ..house_rules([pair("USD/JPY", max_spread)]), banks: ["Aoba", "Botan"] })
  expect offer(edit builder, 150, 150.02) is none
  expect offer(edit builder, 150.02, 150.04, bank: "Botan") is none
  refusal = offer(edit builder, 0.0001, 150.02)
  (close(edit builder)[0], refusal)
}

test "a wide quote doesn't replace one with the same stamp" {
  (dollar, refusal) = two_banks(1)
  expect refusal == :too_wide and dollar.outcome == :direct(rate("150.02"))
  expect dollar.direct?.coverage == 100 and dollar.direct?.exclusions == []
}

test "with no limit, a wide quote makes strays of both banks" {
  (dollar, refusal) = two_banks(none)
  expect refusal is none and dollar.outcome == :too_thin
  expect dollar.direct?.exclusions == [
    Exclusion { bank: "Aoba", pair: "USD/JPY", stale: 0s, stray: 60s },
    Exclusion { bank: "Botan", pair: "USD/JPY", stale: 0s, stray: 60s },
  ]
}

test "the spread is checked after the prices and before the stamp, and moves no time on" {
  var builder = start(house_rules([pair("USD/JPY")]))
  expect offer(edit builder, 0, 150) == :bad_price
  expect offer(edit builder, 151, 100) == :bid_above_ask
  expect offer(edit builder, 100, 150, 0s, now: 3s) == :too_wide
  expect offer(edit builder, 100, 150, 3s, now: 0s) == :too_wide
  expect offer(edit builder, 100, 150, 7200s) == :too_wide
  expect offer(edit builder, 150, 150, 4s) is none
  dollar = close(edit builder)[0]
  expect dollar.outcome == :direct(rate("150.00")) and dollar.direct?.coverage == 93.33
}

test "each pair has its own limit, or none" {
  var builder =
    start(house_rules([pair("USD/JPY", 0.1), pair("USD/THB", 2), pair("EUR/USD", none)]))
  expect offer(edit builder, 149.9, 150.1) == :too_wide
  expect offer(edit builder, 34.3, 34.7, pair: "USD/THB") is none
  expect offer(edit builder, 0.5, 1.5, pair: "EUR/USD") is none
}

test "a limit that isn't from 0 to 100 is refused, by its pair's name" {
  limit: Percent = each(-0.01, 100.01)
  rules = house_rules([pair("USD/JPY", 0.1), pair("USD/THB", limit), pair("EUR/USD", none)])
  expect start(rules) fails BadRules { message: "USD/THB needs a max_spread from 0 to 100" }
}
