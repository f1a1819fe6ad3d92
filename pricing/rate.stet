// Turns exact averages into a decimal rate. This is the only place where a price is rounded.

import big
import decimal
import ./average { Average }
import ./units { Amount, Percent, max_amount, whole }

// How a rate is rounded to its last decimal place.
pub table Rounding | mode: Round {
  half_up          | :half_up
  half_even        | :half_even
  down             | :down
  up               | :up
}

// A rate is the price of `per` units of a currency, to `places` decimal places.
pub data Format { per: Int, places: Int, rounding: Rounding } where per >= 1 and 0 <= places <= 9

// One pair's average on the way from a currency to the home currency. It's inverted if the banks
// quote that pair the other way round.
pub data Factor { average: Average, is_inverted: Bool }

// Returns the product of the factors, or none if that rounds to zero or is too large.
pub fn rate_of(factors: [Factor], format: Format) -> Amount? {
  require factors.all(factor => factor.average.time > 0)

  spec units = digits_of(factors, format) * 10.power(9 - format.places)
  claim (result is not none) == (0 < units <= 1_000_000_000_000_000_000)
  claim if result is some(rate) { rate.units == units }

  (top, bottom) = fraction_of(factors, format)
  amount_of(rounded(top, bottom, format.rounding), format)
}

// Returns that product plus `change` percent of it. The exact fraction is moved, so the result is
// still rounded only once.
pub fn moved_rate_of(factors: [Factor], change: Percent, format: Format) -> Amount? {
  require factors.all(factor => factor.average.time > 0), -100 < change < 100

  spec units = moved_digits(exact_of(factors, format), change.units, format.rounding)
    * 10.power(9 - format.places)
  claim (result is not none) == (0 < units <= 1_000_000_000_000_000_000)
  claim if result is some(rate) { rate.units == units }

  (top, bottom) = fraction_of(factors, format)
  moved = rounded(top.mul_int(whole + change.units), bottom.mul_int(whole), format.rounding)
  amount_of(moved, format)
}

// Writes a rate with exactly the places that it was rounded to.
pub fn rate_text(rate: Amount, format: Format) -> Text {
  claim result == fixed_point_text(rate.units / 10.power(9 - format.places), format.places)

  decimal.text(rate.units / 10.pow(9 - format.places), format.places)
}

// Returns whether either product is more than twice the other, before any rounding.
pub fn are_far_apart(factors: [Factor], others: [Factor], format: Format) -> Bool {
  require factors.all(factor => factor.average.time > 0)
  require others.all(factor => factor.average.time > 0)

  claim result == is_far_from(exact_of(factors, format), exact_of(others, format))

  (top, bottom) = fraction_of(factors, format)
  (other_top, other_bottom) = fraction_of(others, format)
  one = top.mul(other_bottom)
  other = other_top.mul(bottom)
  one.compare(other.mul_int(2)) > 0 or other.compare(one.mul_int(2)) > 0
}

// The Median that stands for a price of exactly 1.
const median_of_one = 4_000_000_000

// Returns the exact product as a top and a bottom, in the rate's last decimal place.
fn fraction_of(factors: [Factor], format: Format) -> (big.Integer, big.Integer) {
  require factors.all(factor => factor.average.time > 0)

  claim (result.0.value(), result.1.value()) == exact_of(factors, format)
  claim result.0.value() > 0 and result.1.value() > 0

  var top = big.Integer.from_int(1), bottom = big.Integer.from_int(1)
  for i, factor in factors {
    invariant top.value() == numerator(factors[..i]) and bottom.value() == denominator(factors[..i])
    invariant top.value() > 0 and bottom.value() > 0

    total = big.Integer.from_i128(factor.average.total)
    total_at_par = big.Integer.from_i128(i128(factor.average.time) * median_of_one)
    top = top.mul(if factor.is_inverted { total_at_par } else { total })
    bottom = bottom.mul(if factor.is_inverted { total } else { total_at_par })
  }

  (top.mul_int(format.per).mul_int(10.pow(format.places)), bottom)
}

fn rounded(top: big.Integer, bottom: big.Integer, rounding: Rounding) -> big.Integer {
  proved require top.value() > 0 and bottom.value() > 0

  claim big.is_rounded_quotient(result.value(), top.value(), bottom.value(), rounding.mode)
  claim result.value() == round_once(top.value(), bottom.value(), rounding) by {
    rounds_as_named(result.value(), top.value(), bottom.value(), rounding)
  }

  top.div_rounded(bottom, rounding.mode) else panic("every average is above zero")
}

// `digits` counts the rate's last decimal place. Returns none if it's zero or too large.
fn amount_of(digits: big.Integer, format: Format) -> Amount? {
  rate = Amount.units(try digits.mul_int(10.pow(9 - format.places)).to_int())
  if 0 < rate <= max_amount { rate } else { none }
}

// The exact product of the factors is `numerator` over `denominator`.
pub spec fn numerator(factors: [Factor]) -> Int {
  claim result >= 0

  last = factors.last() else return 1
  numerator(factors[..factors.size - 1])
    * if last.is_inverted { last.average.time * 4_000_000_000 } else { last.average.total }
}

pub spec fn denominator(factors: [Factor]) -> Int {
  last = factors.last() else return 1
  denominator(factors[..factors.size - 1])
    * if last.is_inverted { last.average.total } else { last.average.time * 4_000_000_000 }
}

// That product for `per` units, as a top and a bottom, in the rate's last decimal place.
pub spec fn exact_of(factors: [Factor], format: Format) -> (Int, Int) {
  (numerator(factors) * format.per * 10.power(format.places), denominator(factors))
}

// The same, rounded to a count of that place.
pub spec fn digits_of(factors: [Factor], format: Format) -> Int {
  (top, bottom) = exact_of(factors, format)
  round_once(top, bottom, format.rounding)
}

// Either exact rate is more than twice the other.
pub spec fn is_far_from(a: (Int, Int), b: (Int, Int)) -> Bool {
  opaque
  a.0 * b.1 > 2 * b.0 * a.1 or b.0 * a.1 > 2 * a.0 * b.1
}

// An exact rate plus `change` hundredths of a percent of it, rounded once.
pub spec fn moved_digits(exact: (Int, Int), change: Int, rounding: Rounding) -> Int {
  opaque
  round_once(exact.0 * (10_000 + change), exact.1 * 10_000, rounding)
}

// What each way of rounding means, for a fraction that's above zero.
pub spec fn round_once(top: Int, bottom: Int, rounding: Rounding) -> Int {
  opaque
  if bottom <= 0 { return 0 }
  floor = top.floor_div(bottom)
  rest = top - floor * bottom
  goes_up = match rounding {
    :down => false
    :up => rest > 0
    :half_up => 2 * rest >= bottom
    :half_even => 2 * rest > bottom or (2 * rest == bottom and floor % 2 != 0)
  }

  floor + Int(goes_up)
}

proof fn rounds_as_named(quotient: Int, top: Int, bottom: Int, rounding: Rounding) {
  require top >= 0, bottom > 0, big.is_rounded_quotient(quotient, top, bottom, rounding.mode)

  claim quotient == round_once(top, bottom, rounding)
}

// Rounding never takes a rate that was moved one way to the other side of the rate itself.
pub proof fn moving_keeps_order(exact: (Int, Int), change: Int, rounding: Rounding) {
  spec digits = round_once(exact.0, exact.1, rounding)
  spec moved = moved_digits(exact, change, rounding)
  claim if change == 0 { moved == digits }
  claim if exact.0 >= 0 {
    if change < 0 { moved <= digits } else { moved >= digits }
  }

  // The rate itself is a move of nothing, so all three can share a bottom.
  scale_is_ignored(exact.0, exact.1, 10_000, rounding)
  rounding_keeps_order(exact.0 * (10_000 + change), exact.0 * 10_000, exact.1 * 10_000, rounding)

  // That was for a move down, and this is for a move up.
  rounding_keeps_order(exact.0 * 10_000, exact.0 * (10_000 + change), exact.1 * 10_000, rounding)
}

proof fn rounding_keeps_order(low: Int, high: Int, bottom: Int, rounding: Rounding) {
  claim if low <= high {
    round_once(low, bottom, rounding) <= round_once(high, bottom, rounding)
  }
}

proof fn scale_is_ignored(top: Int, bottom: Int, scale: Int, rounding: Rounding) {
  require scale > 0

  claim round_once(top * scale, bottom * scale, rounding) == round_once(top, bottom, rounding)
}
