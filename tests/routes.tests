// A currency whose two routes are far apart.

import ./house { finish, house_rules, offer, pair, rate, start }
import /books/report { Booking }
import /books/rules { Currency, Rules }
import /pricing/units { Amount }

const won = Currency { code: "KRW", per: 100, places: 2, margin: 1 }

// Each quote is a pair, its price and its stamp.
fn book(currency: Currency, quotes: [(Str, Amount, Duration)]) -> Booking {
  rules = house_rules(quotes.map(((name, _, _)) => pair(name, none)))
  var builder = start(Rules { ..rules, currencies: [currency] })
  for (name, price, stamp) in quotes.sorted_by(quote => quote.2) {
    expect offer(edit builder, price, price, stamp, pair: name) is none
  }

  finish(edit builder)
}

fn won_quotes(
  direct: Amount,
  direct_from: Duration = 0s,
  cross_from: Duration = 0s,
) -> List<(Str, Amount, Duration)> {
  [("USD/JPY", 150, 0s), ("USD/KRW", 1368, cross_from), ("JPY/KRW", direct, direct_from)]
}

test "a pair that's quoted per 100 books no rate, and keeps its evidence" {
  booking = book(won, won_quotes(912))
  expect booking.outcome is not :direct(_) | :cross(_)
  expect booking.buying is none and booking.selling is none
  expect booking.open == 60s and booking.direct?.coverage == 100 and booking.cross?.coverage == 100
}

test "the same pair books directly when it's quoted per 1" {
  booking = book(won, won_quotes(9.12))
  expect booking.outcome == :direct(rate("10.96"))
  expect booking.buying == rate("10.86") and booking.selling == rate("11.07")
}
