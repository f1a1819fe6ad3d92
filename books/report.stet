// What the caller gets when a period is closed.

import /pricing/units { Amount, Percent }

// The time from `start` until just before `end`.
pub data Period { start: Moment, end: Moment }

// `bookings` has an item for each of the rules' currencies, in their order.
pub data Report { period: Period, bookings: List<Booking> }

// One currency's rate, and the evidence for it.
pub data Booking {
  currency: Text,
  // The rate is the price of this many units.
  per: Int,
  outcome: Outcome,
  // Each route is reported whether or not it was used. It's none if the rules have no pairs for it,
  // or there was no open time.
  direct: Evidence?,
  cross: Evidence?,
  // How much of the period the currency was open for. No other time counts toward its booking.
  open: Duration,
  // The exact rate less the currency's margin, and plus it, each rounded once as the rate is. With
  // no margin or no rate there's neither, and one that rounds to zero or to more than a billion is
  // left out.
  buying: Rate?,
  selling: Rate?,
}

// With `too_thin`, neither route had enough coverage. With `out_of_range`, one did, but its rate
// rounds to zero or to more than a billion, so the currency needs another `per` or `places`. With
// `closed`, it had no open time. With `routes_disagree`, both routes had enough coverage, and one's
// exact rate is more than twice the other's. A new case goes last, so that the others keep their
// numbers in C.
pub type Outcome = too_thin | out_of_range | direct(Rate) | cross(Rate) | closed | routes_disagree

// `text` is `value` written with the currency's number of places.
pub data Rate { value: Amount, text: Text }

pub data Evidence {
  // The route's pairs, from the currency to the home currency.
  pairs: List<Text>,
  // How long all of those had a price at once.
  covered: Duration,
  // That time as a share of the open time, rounded down.
  coverage: Percent,
  exclusions: List<Exclusion>,
}

// A bank that was left out of a pair's price for some of the open time, and for how long. One that
// hasn't quoted at all counts as stale.
pub data Exclusion { bank: Text, pair: Text, stale: Duration, stray: Duration }
