// The average of prices that each stood for one microsecond.
fn mean(prices: [Amount]) -> Factor {
  total = i128(prices.sum(price => price.units)) * 4
  Factor { average: Average { time: prices.size, total }, is_inverted: false }
}

fn inverted(factor: Factor) -> Factor { Factor { ..factor, is_inverted: true } }
fn to_places(places: Int) -> Format { Format { per: 1, places, rounding: :half_up } }

test "each way of rounding" {
  tie = [mean([150.12, 150.13])]
  expect rate_of(tie, Format { per: 1, places: 2, rounding: :half_up }) == 150.13
  expect rate_of(tie, Format { per: 1, places: 2, rounding: :half_even }) == 150.12
  expect rate_of([mean([150.129])], Format { per: 1, places: 2, rounding: :down }) == 150.12
  expect rate_of([mean([150.121])], Format { per: 1, places: 2, rounding: :up }) == 150.13
}

test "an average just under a tie isn't rounded up to it first" {
  expect rate_of([mean([150.125, 150.125, 150.124999999])], to_places(2)) == 150.12
}

test "the legs of a cross aren't rounded" {
  // With the legs at 1.08 and 150.00, this would be 162.00.
  expect rate_of([mean([1.0849]), mean([150.004])], to_places(2)) == 162.74

  // A third has no exact decimal.
  exact = Format { per: 1, places: 9, rounding: :down }
  expect rate_of([inverted(mean([3])), mean([150])], exact) == 50
}

test "a rate per 100 is scaled before it's rounded" {
  expect rate_of([inverted(mean([9.1234]))], Format { ..to_places(2), per: 100 }) == 10.96
}

test "there's no rate of zero, and none above the maximum" {
  expect rate_of([mean([0.004])], to_places(2)) is none
  expect rate_of([mean([max_amount])], to_places(9)) == max_amount
  expect rate_of([mean([max_amount]), mean([1.000000001])], to_places(9)) is none
  expect rate_of([mean([max_amount]), mean([max_amount])], to_places(0)) is none
}

test "a rate isn't rounded before it's moved" {
  // From the rounded 150.50, these would be 149.00 and 152.01.
  expect moved_rate_of([mean([150.495])], -1, to_places(2)) == 148.99
  expect moved_rate_of([mean([150.495])], 1, to_places(2)) == 152

  // A third has no exact decimal.
  exact = Format { per: 1, places: 9, rounding: :down }
  expect moved_rate_of([inverted(mean([3]))], 50, exact) == 0.5
}

test rate_text {
  150.1, to_places(2)       => "150.10"
  150, to_places(0)         => "150"
  0.000000001, to_places(9) => "0.000000001"
}
