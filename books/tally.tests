import ./samples { surveys_of, tokyo_rules }

const euro = Currency { code: "EUR", per: 1, places: 2 }

// Books a period of 100 microseconds that needs 80% coverage. The euro is 160 directly, and 165
// through the dollar. Each pair has its price for as long as given.
fn book(currency: Currency, usd_jpy: Instant, eur_jpy: Instant, eur_usd: Instant) -> Booking {
  var tally = Tally.new(tokyo_rules(), currency)
  tally.record(
    surveys_of([(150, usd_jpy), (160, eur_jpy), (1.1, eur_usd), (36, 100), (250, 100)]),
    0,
    100,
  )
  tally.booking(tokyo_rules(), 80)
}

test "direct quotes are used if they're just enough, even when the cross has more" {
  expect book(euro, 100, 80, 100).outcome == :direct(Rate { value: 160, text: "160.00" })
}

test "the rate goes through the dollar when direct quotes are too thin" {
  booking = book(euro, 100, 79, 80)
  expect booking.outcome == :cross(Rate { value: 165, text: "165.00" })
  expect booking.direct?.coverage == 79 and booking.cross?.coverage == 80
}

test "there's no rate if either leg is too thin as well" {
  expect book(euro, 79, 79, 100).outcome == :too_thin
  expect book(euro, 100, 79, 79).outcome == :too_thin
  expect book(euro, 0, 0, 0).outcome == :too_thin
}

test "a rate that would round to zero isn't booked" {
  expect book(Currency { code: "KRW", per: 1, places: 2 }, 0, 0, 0).outcome == :out_of_range
}
