// What a period's report has to say, given every quote that was taken. Only claims use this.

import ./ledger { Ledger, only_mids_matter, open_time }
import ./path { Step, cross_path, direct_path }
import ./report { Booking, Evidence, Exclusion, Outcome, Period, Rate, Report }
import ./route { RouteKind, exclusions_on }
import ./rules { Currency }
import /pricing/market { LeftOut }
import /pricing/rate { Rounding, is_far_from, moved_digits, round_once }
import /pricing/units { Instant, Percent }

pub spec fn is_report(report: Report, ledger: Ledger, period: Period) -> Bool {
  report.period == period
    and report.bookings.size == ledger.rules.currencies.size
    and every i, booking in report.bookings {
      is_booking(
        booking,
        ledger,
        ledger.rules.currencies[i],
        period.start.micros(),
        period.end.micros(),
      )
    }
}

pub spec fn is_booking(
  booking: Booking,
  ledger: Ledger,
  currency: Currency,
  from: Instant,
  to: Instant,
) -> Bool {
  opaque
  direct = direct_path(ledger.rules, currency.code)
  cross = cross_path(ledger.rules, currency.code)
  open = open_time(ledger.rules, currency, from, to)
  booking.currency == currency.code
    and booking.per == currency.per
    and booking.open.micros() == open
    and is_evidence(booking.direct, ledger, currency, direct, from, to)
    and is_evidence(booking.cross, ledger, currency, cross, from, to)
    and if open == 0 {
      has_no_rate(booking, :closed)
    } else if routes_disagree(ledger, currency, from, to) {
      has_no_rate(booking, :routes_disagree)
    } else if chosen_route(ledger, currency, from, to) is some((kind, path)) {
      exact = exact_rate(ledger, currency, path, from, to)
      is_booked_at(booking, kind, exact, currency.margin, currency.places, ledger.rules.rounding)
    } else {
      has_no_rate(booking, :too_thin)
    }
}

// The direct route if it has enough coverage, and otherwise the cross if that has.
spec fn chosen_route(
  ledger: Ledger,
  currency: Currency,
  from: Instant,
  to: Instant,
) -> (RouteKind, [Step])? {
  direct = direct_path(ledger.rules, currency.code)
  cross = cross_path(ledger.rules, currency.code)
  if direct is some(path) and is_enough(ledger, currency, path, from, to) { return (:direct, path) }
  if cross is some(path) and is_enough(ledger, currency, path, from, to) { return (:cross, path) }
  none
}

// Both routes have enough coverage, and their exact rates are far apart.
spec fn routes_disagree(ledger: Ledger, currency: Currency, from: Instant, to: Instant) -> Bool {
  direct_path(ledger.rules, currency.code) is some(direct)
    and cross_path(ledger.rules, currency.code) is some(cross)
    and is_enough(ledger, currency, direct, from, to)
    and is_enough(ledger, currency, cross, from, to)
    and is_far_from(
      exact_rate(ledger, currency, direct, from, to),
      exact_rate(ledger, currency, cross, from, to),
    )
}

// The number of the currency's open microseconds at which all of a path's pairs have a price.
pub spec fn time_on(
  ledger: Ledger,
  currency: Currency,
  path: [Step],
  from: Instant,
  to: Instant,
) -> Int {
  if path.size == 0 { return 0 }
  ledger.covered(currency, path[0].pair, path[path.size - 1].pair, from, to)
}

pub spec fn is_enough(
  ledger: Ledger,
  currency: Currency,
  path: [Step],
  from: Instant,
  to: Instant,
) -> Bool {
  time_on(ledger, currency, path, from, to) * 10_000
    >= ledger.rules.min_coverage.units * open_time(ledger.rules, currency, from, to)
}

pub spec fn is_evidence(
  evidence: Evidence?,
  ledger: Ledger,
  currency: Currency,
  path: [Step]?,
  from: Instant,
  to: Instant,
) -> Bool {
  opaque
  open = open_time(ledger.rules, currency, from, to)
  if open == 0 { return evidence is none }
  steps = path else return evidence is none
  time = time_on(ledger, currency, steps, from, to)
  evidence is some(found)
    and found.covered.micros() == time
    and found.coverage.units == time * 10_000 / open
    and found.pairs.size == steps.size
    and every i, step in steps {
      ledger.rules.pairs.get(step.pair) is some(pair) and found.pairs[i] == pair.name
    }
    and found.exclusions == exclusions(ledger, currency, steps, from, to)
}

pub spec fn exclusions(
  ledger: Ledger,
  currency: Currency,
  path: [Step],
  from: Instant,
  to: Instant,
) -> [Exclusion] {
  last = path.last() else return []
  exclusions(ledger, currency, path[..path.size - 1], from, to)
    + exclusions_on(ledger.rules, last.pair, times_left_out(ledger, currency, last.pair, from, to))
}

pub spec fn times_left_out(
  ledger: Ledger,
  currency: Currency,
  pair: Int,
  from: Instant,
  to: Instant,
) -> [LeftOut] {
  claim result.size == ledger.rules.banks.size
  claim every bank, times in result {
    times.stale == ledger.time_as(currency, :stale, pair, bank, from, to)
      and times.stray == ledger.time_as(currency, :stray, pair, bank, from, to)
  }

  range_list(0, ledger.rules.banks.size).map(bank => LeftOut {
    stale: ledger.time_as(currency, :stale, pair, bank, from, to),
    stray: ledger.time_as(currency, :stray, pair, bank, from, to),
  })
}

// A step's average price, as a top and a bottom, over the time that it shares with its partner.
// A price counts in quarters of a billionth.
pub spec fn mean(
  ledger: Ledger,
  currency: Currency,
  step: Step,
  partner: Step,
  from: Instant,
  to: Instant,
) -> (Int, Int) {
  total = ledger.total(currency, step.pair, partner.pair, from, to)
  at_par = ledger.covered(currency, step.pair, partner.pair, from, to) * 4_000_000_000
  if step.is_inverted { (at_par, total) } else { (total, at_par) }
}

// The rate by a path, as a top and a bottom, in its last decimal place.
pub spec fn exact_rate(
  ledger: Ledger,
  currency: Currency,
  path: [Step],
  from: Instant,
  to: Instant,
) -> (Int, Int) {
  opaque
  if path.size == 0 or currency.places < 0 { return (0, 1) }
  (top, bottom) = if path.size == 1 {
    mean(ledger, currency, path[0], path[0], from, to)
  } else {
    first = mean(ledger, currency, path[0], path[1], from, to)
    second = mean(ledger, currency, path[1], path[0], from, to)
    (first.0 * second.0, first.1 * second.1)
  }

  (top * currency.per * 10.power(currency.places), bottom)
}

// The booking has the exact rate, rounded once, by that kind of route. With a margin, buying is the
// exact rate less the margin, and selling is it plus the margin. But if the rate is out of range,
// it has none of the three.
pub spec fn is_booked_at(
  booking: Booking,
  kind: RouteKind,
  exact: (Int, Int),
  margin: Percent?,
  places: Int,
  rounding: Rounding,
) -> Bool {
  digits = round_once(exact.0, exact.1, rounding)
  if booking.outcome is :out_of_range {
    return is_figure(none, digits, places) and has_no_figures(booking)
  }

  rate_by(booking.outcome, kind) is some(rate)
    and is_figure(rate, digits, places)
    and if margin is some(share) {
      is_figure(booking.buying, moved_digits(exact, -share.units, rounding), places)
        and is_figure(booking.selling, moved_digits(exact, share.units, rounding), places)
    } else {
      has_no_figures(booking)
    }
}

// The outcome's rate, if it was booked by that kind of route.
spec fn rate_by(outcome: Outcome, kind: RouteKind) -> Rate? {
  match (outcome, kind) {
    (:direct(rate), :direct) | (:cross(rate), :cross) => rate
    else => none
  }
}

// The booking gives that reason in place of a rate, and has no buying or selling rate.
pub spec fn has_no_rate(booking: Booking, reason: Outcome) -> Bool {
  booking.outcome == reason and has_no_figures(booking)
}

pub spec fn has_no_figures(booking: Booking) -> Bool {
  booking.buying is none and booking.selling is none
}

// A rate, a buying rate or a selling rate has those digits, which count its last decimal place. If
// they make zero or more than a billion, it's out of range, and there's none.
pub spec fn is_figure(figure: Rate?, digits: Int, places: Int) -> Bool {
  if not 0 <= places <= 9 { return false }
  units = digits * 10.power(9 - places)
  if not 0 < units <= 1_000_000_000_000_000_000 { return figure is none }
  figure is some(rate)
    and rate.value.units == units
    and rate.text == fixed_point_text(digits, places)
}

// Ledgers that give each bank the same say throughout a period have just one report between them.
pub proof fn same_report(report: Report, other: Report, a: Ledger, b: Ledger, period: Period) {
  require is_report(report, a, period), is_report(other, b, period)
  require a.is_alike(b, period.start.micros(), period.end.micros())

  claim report == other

  prove every i, booking in report.bookings { booking == other.bookings[i] } by {
    same_booking(
      booking,
      other.bookings[i],
      a,
      b,
      a.rules.currencies[i],
      period.start.micros(),
      period.end.micros(),
    )
  }
}

// So do ledgers that are alike for one currency, for that currency's booking.
pub proof fn same_booking(
  booking: Booking,
  other: Booking,
  a: Ledger,
  b: Ledger,
  currency: Currency,
  from: Instant,
  to: Instant,
) {
  require is_booking(booking, a, currency, from, to), is_booking(other, b, currency, from, to)
  require a.is_alike_for(b, currency, from, to)

  claim booking == other

  direct = direct_path(a.rules, currency.code)
  cross = cross_path(a.rules, currency.code)
  if direct is some(path) { same_along(a, b, currency, path, from, to) }
  if cross is some(path) { same_along(a, b, currency, path, from, to) }
}

proof fn same_along(
  a: Ledger,
  b: Ledger,
  currency: Currency,
  path: [Step],
  from: Instant,
  to: Instant,
) {
  require a.is_alike_for(b, currency, from, to), 1 <= path.size <= 2

  claim time_on(a, currency, path, from, to) == time_on(b, currency, path, from, to)
  claim exact_rate(a, currency, path, from, to) == exact_rate(b, currency, path, from, to)
  claim exclusions(a, currency, path, from, to) == exclusions(b, currency, path, from, to)

  only_mids_matter(a, b, currency, path[0].pair, path[path.size - 1].pair, from, to)
  only_mids_matter(a, b, currency, path[path.size - 1].pair, path[0].pair, from, to)
  prove every step in path {
    times_left_out(a, currency, step.pair, from, to)
      == times_left_out(b, currency, step.pair, from, to)
  }
}

// A booking without its two figures is the one for the same currency with no margin.
pub proof fn margin_is_ignored(
  booking: Booking,
  ledger: Ledger,
  currency: Currency,
  from: Instant,
  to: Instant,
) {
  require is_booking(booking, ledger, currency, from, to)

  claim is_booking(
    Booking { ..booking, buying: none, selling: none },
    ledger,
    Currency { ..currency, margin: none },
    from,
    to,
  )

  if direct_path(ledger.rules, currency.code) is some(path) {
    ignored_along(ledger, currency, path, from, to)
  }

  if cross_path(ledger.rules, currency.code) is some(path) {
    ignored_along(ledger, currency, path, from, to)
  }
}

proof fn ignored_along(
  ledger: Ledger,
  currency: Currency,
  path: [Step],
  from: Instant,
  to: Instant,
) {
  require 1 <= path.size <= 2

  spec plain = Currency { ..currency, margin: none }
  claim time_on(ledger, currency, path, from, to) == time_on(ledger, plain, path, from, to)
  claim exact_rate(ledger, currency, path, from, to) == exact_rate(ledger, plain, path, from, to)
  claim exclusions(ledger, currency, path, from, to) == exclusions(ledger, plain, path, from, to)
}
