// What a period's report has to say, given every quote that was taken. Only claims use this.

import ./ledger { Ledger, only_mids_matter, open_time }
import ./path { Step, cross_path, direct_path }
import ./report { Booking, Evidence, Exclusion, Outcome, Period, Rate, Report }
import ./route { exclusions_on }
import ./rules { Currency }
import /pricing/market { LeftOut }
import /pricing/rate { Rounding, is_far_from, moved_digits, round_once }
import /pricing/units { Instant, Percent }

pub spec fn is_report(report: Report, ledger: Ledger, period: Period) -> Bool {
  report.period == period
    and report.bookings.size == ledger.rules.currencies.size
    and every i, booking in report.bookings {
      is_booking(
        booking,
        ledger,
        ledger.rules.currencies[i],
        period.start.micros(),
        period.end.micros(),
      )
    }
}

pub spec fn is_booking(
  booking: Booking,
  ledger: Ledger,
  currency: Currency,
  from: Instant,
  to: Instant,
) -> Bool {
  opaque
  direct = direct_path(ledger.rules, currency.code)
  cross = cross_path(ledger.rules, currency.code)
  open = open_time(ledger.rules, currency, from, to)
  booking.currency == currency.code
    and booking.per == currency.per
    and booking.open.micros() == open
    and is_evidence(booking.direct, ledger, currency, direct, from, to)
    and is_evidence(booking.cross, ledger, currency, cross, from, to)
    and if open == 0 {
      booking.outcome is :closed and has_no_figures(booking)
    } else if routes_disagree(ledger, currency, from, to) {
      booking.outcome is :routes_disagree and has_no_figures(booking)
    } else if direct is some(path) and is_enough(ledger, currency, path, from, to) {
      is_outcome(booking.outcome, false, digits(ledger, path, currency, from, to), currency.places)
        and has_figures(
          booking,
          exact_rate(ledger, path, currency, from, to),
          currency.margin,
          currency.places,
          ledger.rules.rounding,
        )
    } else if cross is some(path) and is_enough(ledger, currency, path, from, to) {
      is_outcome(booking.outcome, true, digits(ledger, path, currency, from, to), currency.places)
        and has_figures(
          booking,
          exact_rate(ledger, path, currency, from, to),
          currency.margin,
          currency.places,
          ledger.rules.rounding,
        )
    } else {
      booking.outcome is :too_thin and has_no_figures(booking)
    }
}

// Both routes have enough coverage, and their exact rates are far apart.
spec fn routes_disagree(ledger: Ledger, currency: Currency, from: Instant, to: Instant) -> Bool {
  direct_path(ledger.rules, currency.code) is some(direct)
    and cross_path(ledger.rules, currency.code) is some(cross)
    and is_enough(ledger, currency, direct, from, to)
    and is_enough(ledger, currency, cross, from, to)
    and is_far_from(
      exact_rate(ledger, direct, currency, from, to),
      exact_rate(ledger, cross, currency, from, to),
    )
}

// The number of the currency's open microseconds at which all of a path's pairs have a price.
pub spec fn time_on(
  ledger: Ledger,
  currency: Currency,
  path: [Step],
  from: Instant,
  to: Instant,
) -> Int {
  if path.size == 0 { return 0 }
  ledger.covered(currency, path[0].pair, path[path.size - 1].pair, from, to)
}

pub spec fn is_enough(
  ledger: Ledger,
  currency: Currency,
  path: [Step],
  from: Instant,
  to: Instant,
) -> Bool {
  time_on(ledger, currency, path, from, to) * 10_000
    >= ledger.rules.min_coverage.units * open_time(ledger.rules, currency, from, to)
}

pub spec fn is_evidence(
  evidence: Evidence?,
  ledger: Ledger,
  currency: Currency,
  path: [Step]?,
  from: Instant,
  to: Instant,
) -> Bool {
  opaque
  open = open_time(ledger.rules, currency, from, to)
  if open == 0 { return evidence is none }
  steps = path else return evidence is none
  time = time_on(ledger, currency, steps, from, to)
  evidence is some(found)
    and found.covered.micros() == time
    and found.coverage.units == time * 10_000 / open
    and found.pairs.size == steps.size
    and every i, step in steps {
      ledger.rules.pairs.get(step.pair) is some(pair) and found.pairs[i] == pair.name
    }
    and found.exclusions == exclusions(ledger, currency, steps, from, to)
}

pub spec fn exclusions(
  ledger: Ledger,
  currency: Currency,
  path: [Step],
  from: Instant,
  to: Instant,
) -> [Exclusion] {
  last = path.last() else return []
  exclusions(ledger, currency, path[..path.size - 1], from, to)
    + exclusions_on(ledger.rules, last.pair, times_left_out(ledger, currency, last.pair, from, to))
}

pub spec fn times_left_out(
  ledger: Ledger,
  currency: Currency,
  pair: Int,
  from: Instant,
  to: Instant,
) -> [LeftOut] {
  claim result.size == ledger.rules.banks.size
  claim every bank, times in result {
    times.stale == ledger.time_as(currency, :stale, pair, bank, from, to)
      and times.stray == ledger.time_as(currency, :stray, pair, bank, from, to)
  }

  range_list(0, ledger.rules.banks.size).map(bank => LeftOut {
    stale: ledger.time_as(currency, :stale, pair, bank, from, to),
    stray: ledger.time_as(currency, :stray, pair, bank, from, to),
  })
}

// A step's average price, as a top and a bottom, over the time that it shares with its partner.
// A price counts in quarters of a billionth.
pub spec fn mean(
  ledger: Ledger,
  currency: Currency,
  step: Step,
  partner: Step,
  from: Instant,
  to: Instant,
) -> (Int, Int) {
  total = ledger.total(currency, step.pair, partner.pair, from, to)
  at_par = ledger.covered(currency, step.pair, partner.pair, from, to) * 4_000_000_000
  if step.is_inverted { (at_par, total) } else { (total, at_par) }
}

// The rate by a path, as a top and a bottom, in its last decimal place.
pub spec fn exact_rate(
  ledger: Ledger,
  path: [Step],
  currency: Currency,
  from: Instant,
  to: Instant,
) -> (Int, Int) {
  opaque
  if path.size == 0 or currency.places < 0 { return (0, 1) }
  (top, bottom) = if path.size == 1 {
    mean(ledger, currency, path[0], path[0], from, to)
  } else {
    first = mean(ledger, currency, path[0], path[1], from, to)
    second = mean(ledger, currency, path[1], path[0], from, to)
    (first.0 * second.0, first.1 * second.1)
  }

  (top * currency.per * 10.power(currency.places), bottom)
}

// That rate, rounded to a count of that place.
pub spec fn digits(
  ledger: Ledger,
  path: [Step],
  currency: Currency,
  from: Instant,
  to: Instant,
) -> Int {
  (top, bottom) = exact_rate(ledger, path, currency, from, to)
  round_once(top, bottom, ledger.rules.rounding)
}

// The outcome has that rate, unless it's zero or more than a billion.
pub spec fn is_outcome(outcome: Outcome, is_cross: Bool, digits: Int, places: Int) -> Bool {
  if not 0 <= places <= 9 { return false }
  units = digits * 10.power(9 - places)
  if not 0 < units <= 1_000_000_000_000_000_000 { return outcome is :out_of_range }
  outcome is :direct(rate) | :cross(rate)
    and (outcome is :cross(_)) == is_cross
    and rate.value.units == units
    and rate.text == fixed_point_text(digits, places)
}

// With a rate and a margin, buying is the exact rate less the margin, and selling is it plus the
// margin. Otherwise there's neither.
pub spec fn has_figures(
  booking: Booking,
  exact: (Int, Int),
  margin: Percent?,
  places: Int,
  rounding: Rounding,
) -> Bool {
  if booking.outcome is :direct(_) | :cross(_) and margin is some(share) {
    is_figure(booking.buying, moved_digits(exact, -share.units, rounding), places)
      and is_figure(booking.selling, moved_digits(exact, share.units, rounding), places)
  } else {
    has_no_figures(booking)
  }
}

pub spec fn has_no_figures(booking: Booking) -> Bool {
  booking.buying is none and booking.selling is none
}

// The figure has those digits, unless they're zero or more than a billion.
pub spec fn is_figure(figure: Rate?, digits: Int, places: Int) -> Bool {
  if not 0 <= places <= 9 { return false }
  units = digits * 10.power(9 - places)
  if not 0 < units <= 1_000_000_000_000_000_000 { return figure is none }
  figure is some(rate)
    and rate.value.units == units
    and rate.text == fixed_point_text(digits, places)
}

// Ledgers that give each bank the same say throughout a period have just one report between them.
pub proof fn same_report(report: Report, other: Report, a: Ledger, b: Ledger, period: Period) {
  require is_report(report, a, period), is_report(other, b, period)
  require a.is_alike(b, period.start.micros(), period.end.micros())

  claim report == other

  prove every i, booking in report.bookings { booking == other.bookings[i] } by {
    same_booking(
      booking,
      other.bookings[i],
      a,
      b,
      a.rules.currencies[i],
      period.start.micros(),
      period.end.micros(),
    )
  }
}

// So do ledgers that are alike for one currency, for that currency's booking.
pub proof fn same_booking(
  booking: Booking,
  other: Booking,
  a: Ledger,
  b: Ledger,
  currency: Currency,
  from: Instant,
  to: Instant,
) {
  require is_booking(booking, a, currency, from, to), is_booking(other, b, currency, from, to)
  require a.is_alike_for(b, currency, from, to)

  claim booking == other

  direct = direct_path(a.rules, currency.code)
  cross = cross_path(a.rules, currency.code)
  if direct is some(path) { same_along(a, b, path, currency, from, to) }
  if cross is some(path) { same_along(a, b, path, currency, from, to) }
}

proof fn same_along(
  a: Ledger,
  b: Ledger,
  path: [Step],
  currency: Currency,
  from: Instant,
  to: Instant,
) {
  require a.is_alike_for(b, currency, from, to), 1 <= path.size <= 2

  claim time_on(a, currency, path, from, to) == time_on(b, currency, path, from, to)
  claim exact_rate(a, path, currency, from, to) == exact_rate(b, path, currency, from, to)
  claim exclusions(a, currency, path, from, to) == exclusions(b, currency, path, from, to)

  only_mids_matter(a, b, currency, path[0].pair, path[path.size - 1].pair, from, to)
  only_mids_matter(a, b, currency, path[path.size - 1].pair, path[0].pair, from, to)
  prove every step in path {
    times_left_out(a, currency, step.pair, from, to)
      == times_left_out(b, currency, step.pair, from, to)
  }
}

// A booking without its two figures is the one for the same currency with no margin.
pub proof fn margin_is_ignored(
  booking: Booking,
  ledger: Ledger,
  currency: Currency,
  from: Instant,
  to: Instant,
) {
  require is_booking(booking, ledger, currency, from, to)

  claim is_booking(
    Booking { ..booking, buying: none, selling: none },
    ledger,
    Currency { ..currency, margin: none },
    from,
    to,
  )

  if direct_path(ledger.rules, currency.code) is some(path) {
    ignored_along(ledger, path, currency, from, to)
  }

  if cross_path(ledger.rules, currency.code) is some(path) {
    ignored_along(ledger, path, currency, from, to)
  }
}

proof fn ignored_along(
  ledger: Ledger,
  path: [Step],
  currency: Currency,
  from: Instant,
  to: Instant,
) {
  require 1 <= path.size <= 2

  spec plain = Currency { ..currency, margin: none }
  claim time_on(ledger, currency, path, from, to) == time_on(ledger, plain, path, from, to)
  claim exact_rate(ledger, path, currency, from, to) == exact_rate(ledger, path, plain, from, to)
  claim exclusions(ledger, currency, path, from, to) == exclusions(ledger, plain, path, from, to)
}
