// Which route gives a currency's rate, and when neither does.

import ./house { book, close, house_rules, offer, pair, period, rate, start }
import /books/report { Booking, Outcome }
import /books/rules { Currency, Rules }
import /pricing/units { Amount }

const won = Currency { code: "KRW", per: 100, places: 2, margin: 1 }

// Books one currency, under rules that have just the pairs that are quoted.
fn book_alone(currency: Currency, quotes: [(Str, Amount, Duration)]) -> Booking {
  rules = house_rules(Set.of(quotes.map(quote => Text(quote.0))).map(name => pair(name, none)))
  book(Rules { ..rules, currencies: [currency] }, quotes)[0]
}

fn won_quotes(
  direct: Amount,
  direct_from: Duration = 0s,
  cross_from: Duration = 0s,
) -> List<(Str, Amount, Duration)> {
  [("USD/JPY", 150, 0s), ("USD/KRW", 1368, cross_from), ("JPY/KRW", direct, direct_from)]
}

test "a pair that's quoted per 100 books no rate, and keeps its evidence" {
  booking = book_alone(won, won_quotes(912))
  expect booking.outcome == :routes_disagree
  expect booking.buying is none and booking.selling is none
  expect booking.open == 60s and booking.direct?.coverage == 100 and booking.cross?.coverage == 100
}

test "the same pair books directly when it's quoted per 1" {
  booking = book_alone(won, won_quotes(9.12))
  expect booking.outcome == :direct(rate("10.96"))
  expect booking.buying == rate("10.86") and booking.selling == rate("11.07")
}

test "the dollar is still booked beside it" {
  dollar = Currency { code: "USD", per: 1, places: 2 }
  expect book_alone(dollar, won_quotes(912)).outcome == :direct(rate("150.00"))
}

test "routes that disagree come before a rate that's out of range" {
  expect book_alone(Currency { ..won, per: 1 }, won_quotes(912)).outcome == :routes_disagree
}

fn euro_at(direct: Amount) -> Outcome {
  euro = Currency { code: "EUR", per: 1, places: 2 }
  book_alone(euro, [("USD/JPY", 150, 0s), ("EUR/USD", 1.08, 0s), ("EUR/JPY", direct, 0s)]).outcome
}

test "exactly twice or half the cross is booked, and a billionth further isn't" {
  expect euro_at(324) == :direct(rate("324.00")) and euro_at(81) == :direct(rate("81.00"))
  expect euro_at(324.000000001) == :routes_disagree and euro_at(80.999999999) == :routes_disagree
}

test "the routes are compared only if both have enough coverage" {
  enough = book_alone(won, won_quotes(912, cross_from: 12s))
  expect enough.cross?.coverage == 80 and enough.outcome == :routes_disagree

  thin = book_alone(won, won_quotes(912, cross_from: 12s + 1us))
  expect thin.cross?.coverage == 79.99 and thin.outcome == :direct(rate("0.11"))

  expect book_alone(won, won_quotes(912, direct_from: 13s)).outcome == :cross(rate("10.96"))
}

test "each route is averaged over its own covered time before they're compared" {
  (early, outcome) = each(
    (Amount(6.48), Outcome.direct(rate("162.00"))),
    (Amount(6.480000001), Outcome.routes_disagree),
  )

  euro = book_alone(Currency { code: "EUR", per: 1, places: 2 }, [
    ("USD/JPY", 150, 0s),
    ("EUR/USD", early, 0s),
    ("EUR/USD", 1.08, 12s),
    ("EUR/JPY", 162, 12s),
  ])

  expect euro.outcome == outcome and euro.direct?.coverage == 80
}

test "a wrong dollar stops only a currency that has both routes, and only while it's wrong" {
  var rules =
    house_rules(["USD/JPY", "EUR/USD", "EUR/JPY", "USD/THB"].map(name => pair(name, none)))
  rules.currencies.push(Currency { code: "EUR", per: 1, places: 2, margin: 1 })
  rules.currencies.push(Currency { code: "THB", per: 1, places: 2 })
  var builder = start(rules)
  expect offer(edit builder, 15_000, 15_000) is none
  expect offer(edit builder, 1.08, 1.08, pair: "EUR/USD") is none
  expect offer(edit builder, 163, 163, pair: "EUR/JPY") is none
  expect offer(edit builder, 36, 36, pair: "USD/THB") is none
  expect offer(edit builder, 150, 150, 60s) is none

  expect close(edit builder).map(booking => booking.outcome)
    == [:direct(rate("15000.00")), :routes_disagree, :cross(rate("416.67"))]

  second = close(edit builder, period(60s, 120s))
  expect second.map(booking => booking.outcome)
    == [:direct(rate("150.00")), :direct(rate("163.00")), :cross(rate("4.17"))]
  expect second[1].buying == rate("161.37") and second[1].selling == rate("164.63")
}

fn dong_direct_from(stamp: Duration) -> Booking {
  dong = Currency { code: "VND", per: 1, places: 2 }
  book_alone(dong, [("USD/JPY", 150, 0s), ("USD/VND", 25_000, 0s), ("VND/JPY", 0.004, stamp)])
}

test "the cross isn't tried when the direct rate is out of range" {
  dong = dong_direct_from(0s)
  expect dong.outcome == :out_of_range
  expect dong.direct?.coverage == 100 and dong.cross?.coverage == 100
  expect dong_direct_from(13s).outcome == :cross(rate("0.01"))
}

test "a pair is averaged the way round that it's listed" {
  expect book_alone(won, [("USD/JPY", 150, 0s), ("JPY/KRW", 8, 0s), ("JPY/KRW", 10, 30s)]).outcome
    == :direct(rate("11.11"))
  expect book_alone(won, [
    ("USD/JPY", 150, 0s),
    ("KRW/JPY", 0.125, 0s),
    ("KRW/JPY", 0.1, 30s),
  ]).outcome == :direct(rate("11.25"))
}
