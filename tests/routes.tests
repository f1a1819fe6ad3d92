// A currency whose two routes are far apart.

import ./house { finish, house_rules, offer, pair, rate, start }
import /books/report { Booking, Outcome }
import /books/rules { Currency, Rules }
import /pricing/units { Amount }

const won = Currency { code: "KRW", per: 100, places: 2, margin: 1 }

// Each quote is a pair, its price and its stamp.
fn book(currency: Currency, quotes: [(Str, Amount, Duration)]) -> Booking {
  rules = house_rules(quotes.map(((name, _, _)) => pair(name, none)))
  var builder = start(Rules { ..rules, currencies: [currency] })
  for (name, price, stamp) in quotes.sorted_by(quote => quote.2) {
    expect offer(edit builder, price, price, stamp, pair: name) is none
  }

  finish(edit builder)
}

fn won_quotes(
  direct: Amount,
  direct_from: Duration = 0s,
  cross_from: Duration = 0s,
) -> List<(Str, Amount, Duration)> {
  [("USD/JPY", 150, 0s), ("USD/KRW", 1368, cross_from), ("JPY/KRW", direct, direct_from)]
}

test "a pair that's quoted per 100 books no rate, and keeps its evidence" {
  booking = book(won, won_quotes(912))
  expect booking.outcome == :routes_disagree
  expect booking.buying is none and booking.selling is none
  expect booking.open == 60s and booking.direct?.coverage == 100 and booking.cross?.coverage == 100
}

test "the same pair books directly when it's quoted per 1" {
  booking = book(won, won_quotes(9.12))
  expect booking.outcome == :direct(rate("10.96"))
  expect booking.buying == rate("10.86") and booking.selling == rate("11.07")
}

test "the dollar is still booked beside it" {
  dollar = Currency { code: "USD", per: 1, places: 2 }
  expect book(dollar, won_quotes(912)).outcome == :direct(rate("150.00"))
}

test "routes that disagree come before a rate that's out of range" {
  expect book(Currency { ..won, per: 1 }, won_quotes(912)).outcome == :routes_disagree
}

fn euro_at(direct: Amount) -> Outcome {
  euro = Currency { code: "EUR", per: 1, places: 2 }
  book(euro, [("USD/JPY", 150, 0s), ("EUR/USD", 1.08, 0s), ("EUR/JPY", direct, 0s)]).outcome
}

test "exactly twice or half the cross is booked, and a billionth further isn't" {
  expect euro_at(324) == :direct(rate("324.00")) and euro_at(81) == :direct(rate("81.00"))
  expect euro_at(324.000000001) == :routes_disagree and euro_at(80.999999999) == :routes_disagree
}

test "the routes are compared only if both have enough coverage" {
  enough = book(won, won_quotes(912, cross_from: 12s))
  expect enough.cross?.coverage == 80 and enough.outcome == :routes_disagree

  thin = book(won, won_quotes(912, cross_from: 12s + 1us))
  expect thin.cross?.coverage == 79.99 and thin.outcome == :direct(rate("0.11"))

  expect book(won, won_quotes(912, direct_from: 13s)).outcome == :cross(rate("10.96"))
}
