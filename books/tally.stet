// One currency's routes over the current period, and the choice between them.

import ./hours { Hours, are_hours_of, hours_are_right }
import ./path { cross_path, direct_path }
import ./report { Booking, Evidence, Outcome, Rate }
import ./route { Route, RouteKind, takes }
import ./rules { Currency, Rules }
import ./statement { has_no_rate, is_booked_at, is_figure }
import /pricing/market { Survey }
import /pricing/rate {
  Factor, Format, are_far_apart, digits_of, exact_of, is_far_from, moved_digits, moved_rate_of,
  moving_keeps_order, rate_of, rate_text,
}
import /pricing/timeline { fills }
import /pricing/units { Instant, Length, Margin, Percent, Share }

pub type Tally {
  code: Text,
  pub readonly format: Format,
  margin: Margin?,
  pub readonly direct: Route?,
  pub readonly cross: Route?,
  // With none, the currency is always open.
  hours: Hours?,
  // How much open time has been added up.
  pub readonly open: Length = 0,
}

// The tally has the currency's own format and margin, and the routes and hours that the rules give
// it.
pub spec fn Tally.is_for(self, rules: Rules, currency: Currency) -> Bool {
  @code == currency.code
    and @format.per == currency.per
    and @format.places == currency.places
    and @format.rounding == rules.rounding
    and @margin == currency.margin
    and takes(@direct, direct_path(rules, currency.code))
    and takes(@cross, cross_path(rules, currency.code))
    and are_hours_of(@hours, rules, currency)
}

pub fn Tally.new(rules: Rules, currency: Currency) -> Tally {
  proved require currency.has_sound_figures() and rules.has_sound_hours(currency)

  claim result.is_for(rules, currency)

  Tally {
    code: currency.code,
    format: Format { per: currency.per, places: currency.places, rounding: rules.rounding },
    margin: currency.margin,
    direct: Route.direct(rules, currency.code),
    cross: Route.cross(rules, currency.code),
    hours: rules.calendar.map(calendar => Hours.new(calendar, currency.holidays)),
  }
}

pub spec fn Tally.is_open_at(self, now: Int) -> Bool {
  hours = @hours else return true
  hours.is_open(now)
}

// The currency neither opens nor closes inside that time.
pub spec fn Tally.is_steady(self, from: Int, to: Int) -> Bool {
  every now in from..to { @is_open_at(now) == @is_open_at(from) }
}

pub proof fn tally_keeps_hours(tally: Tally, rules: Rules, currency: Currency, from: Int, to: Int) {
  require tally.is_for(rules, currency)

  claim every now in from..to { tally.is_open_at(now) == rules.is_open(currency, now) } by {
    if tally.hours is some(hours) and rules.calendar is some(calendar) {
      // The hours mean what the calendar does.
      hours_are_right(hours, calendar, currency.holidays, now)
    }
  }
}

fn Tally.is_open(self, now: Instant) -> Bool {
  claim result == @is_open_at(now)

  hours = @hours else return true
  hours.spell_at(now).is_open
}

// Returns when the currency may next open or close, but no later than `limit`.
pub fn Tally.next_change(self, now: Instant, limit: Instant) -> Instant {
  require now < limit

  claim now < result <= limit and @is_steady(now, result)

  hours = @hours else return limit
  min(hours.spell_at(now).until, limit)
}

pub spec fn Tally.is_after_recording(
  self,
  before: Tally,
  surveys: [Survey],
  from: Instant,
  to: Instant,
) -> Bool {
  @code == before.code
    and @format == before.format
    and @margin == before.margin
    and @hours == before.hours
    and if before.is_open_at(from) {
      @open == before.open + (to - from)
        and has_recorded(@direct, before.direct, surveys, from, to)
        and has_recorded(@cross, before.cross, surveys, from, to)
    } else {
      self == before
    }
}

spec fn has_recorded(
  after: Route?,
  before: Route?,
  surveys: [Survey],
  from: Instant,
  to: Instant,
) -> Bool {
  earlier = before else return after is none
  after is some(route)
    and route.path() == earlier.path()
    and route.is_after_recording(earlier, surveys, from, to)
}

pub spec fn Tally.has_room(self, surveys: [Survey], length: Int) -> Bool {
  opaque
  @open + length <= 1 << 60
    and (if @direct is some(route) { route.has_room(surveys, length) })
    and (if @cross is some(route) { route.has_room(surveys, length) })
}

// Adds a stretch of time if it's open. The currency mustn't open or close inside it. `surveys` has
// an item for each of the rules' pairs.
pub fn Tally.record(edit self, surveys: [Survey], from: Instant, to: Instant) {
  proved require every survey in surveys { fills(survey.spans, from, to) }
  proved require from <= to and @is_steady(from, to) and @has_room(surveys, to - from)

  claim @is_after_recording(old self, surveys, from, to)

  if not @is_open(from) { return }
  @open += to - from
  if edit @direct is some(route) { route.record(surveys, from, to) }
  if edit @cross is some(route) { route.record(surveys, from, to) }
}

// Each leg of each route keeps that many banks' exclusions.
pub spec fn Tally.has_banks(self, bank_count: Int) -> Bool {
  (if @direct is some(route) { route.legs.all(leg => leg.left_out.size == bank_count) })
    and (if @cross is some(route) { route.legs.all(leg => leg.left_out.size == bank_count) })
}

// Nothing has been added up.
pub spec fn Tally.is_blank(self, bank_count: Int) -> Bool {
  @open == 0
    and (if @direct is some(route) { route.is_blank(bank_count) })
    and (if @cross is some(route) { route.is_blank(bank_count) })
}

// Clears the totals, for a new period.
pub fn Tally.clear(edit self) {
  claim every bank_count: Int {
    if (old self).has_banks(bank_count) { @is_blank(bank_count) }
  }

  @open = 0
  if edit @direct is some(route) { route.clear() }
  if edit @cross is some(route) { route.clear() }
}

// The booking shows the tally's totals, and the rate by the first route that has enough coverage,
// unless both have and they disagree.
pub spec fn Tally.is_shown_by(self, booking: Booking, rules: Rules, min_coverage: Share) -> Bool {
  opaque
  booking.currency == @code
    and booking.per == @format.per
    and booking.open.micros() == @open
    and shows(booking.direct, @direct, rules, @open)
    and shows(booking.cross, @cross, rules, @open)
    and if @open == 0 {
      has_no_rate(booking, :closed)
    } else if @routes_disagree(booking, min_coverage) {
      has_no_rate(booking, :routes_disagree)
    } else if @chosen_route(booking, min_coverage) is some((kind, route)) {
      exact = route.exact_rate(@format)
      is_booked_at(booking, kind, exact, @margin, @format.places, @format.rounding)
    } else {
      has_no_rate(booking, :too_thin)
    }
}

spec fn Tally.chosen_route(self, booking: Booking, min_coverage: Share) -> (RouteKind, Route)? {
  if @direct is some(route) and covers(booking.direct, min_coverage, @open) {
    return (:direct, route)
  }

  if @cross is some(route) and covers(booking.cross, min_coverage, @open) { return (:cross, route) }
  none
}

spec fn Tally.routes_disagree(self, booking: Booking, min_coverage: Share) -> Bool {
  @direct is some(direct)
    and @cross is some(cross)
    and covers(booking.direct, min_coverage, @open)
    and covers(booking.cross, min_coverage, @open)
    and is_far_from(direct.exact_rate(@format), cross.exact_rate(@format))
}

spec fn shows(evidence: Evidence?, route: Route?, rules: Rules, open: Length) -> Bool {
  if open == 0 { return evidence is none }
  found = route else return evidence is none
  evidence is some(shown) and found.is_shown_by(shown, rules, open)
}

// Neither route has covered more than the open time, or has a pair or a bank that the rules don't.
pub spec fn Tally.fits(self, rules: Rules) -> Bool {
  (if @direct is some(route) {
    route.legs[0].factor.average.time <= @open and route.is_named_in(rules)
  })
    and (if @cross is some(route) {
      route.legs[0].factor.average.time <= @open and route.is_named_in(rules)
    })
}

pub fn Tally.booking(self, rules: Rules, min_coverage: Share) -> Booking {
  require min_coverage > 0
  proved require @fits(rules)

  claim @is_shown_by(result, rules, min_coverage)
  claim follows_coverage(result, min_coverage)
  claim brackets_rate(result)

  // Nothing is ever booked at zero.
  claim if result.outcome is :direct(rate) | :cross(rate) { rate.value > 0 }

  direct = @evidence_of(@direct, rules)
  cross = @evidence_of(@cross, rules)
  Choice { outcome, buying, selling } = @choose(
    factors_if_covered(@direct, direct, min_coverage),
    factors_if_covered(@cross, cross, min_coverage),
  )

  Booking {
    currency: @code,
    per: @format.per,
    outcome,
    direct,
    cross,
    open: @open * 1us,
    buying,
    selling,
  }
}

fn Tally.evidence_of(self, route: Route?, rules: Rules) -> Evidence? {
  proved require if route is some(found) { found.covered() <= @open and found.is_named_in(rules) }

  if @open == 0 { none } else { (try route).evidence(rules, @open) }
}

// The coverage is rounded down to the same places as the minimum, so this comparison is exact.
fn factors_if_covered(route: Route?, evidence: Evidence?, min_coverage: Share) -> List<Factor>? {
  if (try evidence).coverage >= min_coverage { (try route).factors() } else { none }
}

// The part of a booking that depends on which route is chosen.
data Choice { outcome: Outcome, buying: Rate? = none, selling: Rate? = none }

// Chooses between the routes. Each is given as its factors, or as none if it's too thin.
fn Tally.choose(self, direct: List<Factor>?, cross: List<Factor>?) -> Choice {
  if @open == 0 { return Choice { outcome: :closed } }
  match (direct, cross) {
    (some(one), some(other)) if are_far_apart(one, other, @format) => Choice {
      outcome: :routes_disagree,
    }
    (some(factors), _) => @book_by(:direct, factors)
    (none, some(factors)) => @book_by(:cross, factors)
    (none, none) => Choice { outcome: :too_thin }
  }
}

fn Tally.book_by(self, kind: RouteKind, factors: [Factor]) -> Choice {
  // allow(slow-guard): a route has at most two factors.
  value = rate_of(factors, @format) else return Choice { outcome: :out_of_range }
  rate = Rate { value, text: rate_text(value, @format) }
  outcome = match kind {
    :direct => Outcome.direct(rate)
    :cross => Outcome.cross(rate)
  }

  margin = @margin else return Choice { outcome }
  Choice {
    outcome,
    buying: @moved_rate_by(factors, -margin),
    selling: @moved_rate_by(factors, margin),
  }
}

fn Tally.moved_rate_by(self, factors: [Factor], change: Percent) -> Rate? {
  spec exact = exact_of(factors, @format)
  spec unmoved = digits_of(factors, @format) * 10.power(9 - @format.places)

  claim if result is some(moved) {
    (if change <= 0 { moved.value.units <= unmoved })
      and (if change >= 0 { moved.value.units >= unmoved })
  } by {
    moving_keeps_order(exact, change.units, @format.rounding)
  }

  claim is_figure(result, moved_digits(exact, change.units, @format.rounding), @format.places)

  value = try moved_rate_of(factors, change, @format)
  Rate { value, text: rate_text(value, @format) }
}

// A booking's outcome is the one that its own evidence calls for.
pub spec fn follows_coverage(booking: Booking, min_coverage: Share) -> Bool {
  open = booking.open.micros()
  has_direct = covers(booking.direct, min_coverage, open)
  has_cross = covers(booking.cross, min_coverage, open)
  match booking.outcome {
    :direct(_) => has_direct
    :cross(_) => has_cross and not has_direct
    :out_of_range => has_direct or has_cross
    :routes_disagree => has_direct and has_cross
    :too_thin => open > 0 and not has_direct and not has_cross
    :closed => open == 0 and booking.direct is none and booking.cross is none
  }
}

// Buying is above zero and never above the rate, and selling is never below it. There's neither
// without a rate.
pub spec fn brackets_rate(booking: Booking) -> Bool {
  if booking.outcome is :direct(rate) | :cross(rate) {
    (if booking.buying is some(buying) { 0 < buying.value <= rate.value })
      and (if booking.selling is some(selling) { selling.value >= rate.value })
  } else {
    booking.buying is none and booking.selling is none
  }
}

spec fn covers(evidence: Evidence?, min_coverage: Share, open: Int) -> Bool {
  evidence is some(found) and found.covered.micros() * 10_000 >= min_coverage.units * open
}
