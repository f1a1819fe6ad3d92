// How the builder's parts stand for a Ledger, and the lemmas that keep them so.

import ./ledger { Entry, Ledger, latest, one_microsecond_more, only_mids_matter, open_time }
import ./report { Booking, Evidence }
import ./route { Route, exclusions_of }
import ./rules { Currency, Rules }
import ./statement { exact_rate, exclusions, is_booking, is_evidence, times_left_out, time_on }
import ./tally { Tally, tally_keeps_hours }
import /pricing/average { one_shared_microsecond_more, shared_time, shared_total }
import /pricing/consensus { Standing }
import /pricing/market { Market, Survey }
import /pricing/rate { Format, denominator, numerator }
import /pricing/timeline { Span, fills, price_at }
import /pricing/units { Instant, Share }

// Each market has its pair's limits, and from `since` on, it knows each bank's latest quote.
pub spec fn remembers(markets: [Market], ledger: Ledger, since: Instant) -> Bool {
  markets.size == ledger.rules.pairs.size and every pair, market in markets {
    ledger.rules.has_limits(market, ledger.rules.pairs[pair])
      and every bank, history in market.banks {
        every now: Instant {
          if now >= since {
            history.latest_at(now) == latest(ledger.entries, pair, bank, now)
          }
        }
      }
  }
}

// The survey has the ledger's prices and exclusions for a pair, over a stretch of time, whether
// that's open or closed.
pub spec fn describes(
  survey: Survey,
  ledger: Ledger,
  pair: Int,
  from: Instant,
  to: Instant,
) -> Bool {
  fills(survey.spans, from, to)
    and every now in from..to { price_at(survey.spans, now) == ledger.price(pair, now) }
    and survey.left_out.size == ledger.rules.banks.size
    and every bank, left_out in survey.left_out {
      left_out.stale == clock_time_as(ledger, :stale, pair, bank, from, to)
        and left_out.stray == clock_time_as(ledger, :stray, pair, bank, from, to)
    }
}

spec fn clock_time_as(
  ledger: Ledger,
  standing: Standing,
  pair: Int,
  bank: Int,
  from: Int,
  to: Int,
) -> Int {
  claim 0 <= result <= max(to - from, 0)

  range_list(from, to).count(now => ledger.standing(pair, bank, now) == standing)
}

proof fn same_verdict(markets: [Market], ledger: Ledger, since: Instant, pair: Int, now: Instant) {
  require remembers(markets, ledger, since), 0 <= pair < markets.size, since <= now

  claim ledger.verdict(pair, now) == markets[pair].verdict_at(now)

  prove markets[pair].banks.map(history => history.mid_at(now)) == ledger.mids(pair, now)
}

pub proof fn survey_is_right(
  markets: [Market],
  ledger: Ledger,
  since: Instant,
  pair: Int,
  from: Instant,
  to: Instant,
) {
  require remembers(markets, ledger, since), 0 <= pair < markets.size, since <= from <= to
  require markets[pair].survey(from, to) returns _

  claim describes(markets[pair].survey(from, to), ledger, pair, from, to)

  prove every now in from..to { ledger.verdict(pair, now) == markets[pair].verdict_at(now) } by {
    same_verdict(markets, ledger, since, pair, now)
  }
}

// The route's totals count each of the currency's open microseconds in that time once.
pub spec fn route_matches_ledger(
  route: Route,
  ledger: Ledger,
  currency: Currency,
  from: Int,
  to: Int,
) -> Bool {
  opaque
  every i, leg in route.legs {
    partner = route.legs[route.legs.size - 1 - i].pair
    leg.factor.average.time == ledger.covered(currency, leg.pair, partner, from, to)
      and leg.factor.average.total == ledger.total(currency, leg.pair, partner, from, to)
      and leg.left_out.size == ledger.rules.banks.size
      and every bank, left_out in leg.left_out {
        left_out.stale == ledger.time_as(currency, :stale, leg.pair, bank, from, to)
          and left_out.stray == ledger.time_as(currency, :stray, leg.pair, bank, from, to)
      }
  }
}

// The tally has the currency's open time, and each route that it has matches the ledger.
pub spec fn tally_matches_ledger(
  tally: Tally,
  ledger: Ledger,
  currency: Currency,
  from: Int,
  to: Int,
) -> Bool {
  tally.open == open_time(ledger.rules, currency, from, to)
    and (if tally.direct is some(route) { route_matches_ledger(route, ledger, currency, from, to) })
    and (if tally.cross is some(route) { route_matches_ledger(route, ledger, currency, from, to) })
}

// Each of the rules' currencies has such a tally, in their order.
pub spec fn tallies_match_ledger(tallies: [Tally], ledger: Ledger, from: Int, to: Int) -> Bool {
  tallies.size == ledger.rules.currencies.size and every i, tally in tallies {
    tally_matches_ledger(tally, ledger, ledger.rules.currencies[i], from, to)
  }
}

proof fn totals_grow(
  own: [Span],
  other: [Span],
  ledger: Ledger,
  currency: Currency,
  pair: Int,
  partner: Int,
  start: Int,
  from: Int,
  to: Int,
) {
  require start <= from <= to, every now in from..to { ledger.rules.is_open(currency, now) }
  require every now in from..to { price_at(own, now) == ledger.price(pair, now) }
  require every now in from..to { price_at(other, now) == ledger.price(partner, now) }
  decreases to - from

  claim ledger.covered(currency, pair, partner, start, to)
    == ledger.covered(currency, pair, partner, start, from) + shared_time(own, other, from, to)
  claim ledger.total(currency, pair, partner, start, to)
    == ledger.total(currency, pair, partner, start, from) + shared_total(own, other, from, to)

  if from < to {
    totals_grow(own, other, ledger, currency, pair, partner, start, from, to - 1)
    one_microsecond_more(ledger, currency, pair, partner, start, to - 1)
    one_shared_microsecond_more(own, other, from, to - 1)
  }
}

proof fn times_grow(ledger: Ledger, currency: Currency, pair: Int, start: Int, from: Int, to: Int) {
  require start <= from <= to, every now in from..to { ledger.rules.is_open(currency, now) }

  claim every bank in 0..ledger.rules.banks.size {
    every standing: Standing {
      ledger.time_as(currency, standing, pair, bank, start, to)
        == ledger.time_as(currency, standing, pair, bank, start, from)
          + clock_time_as(ledger, standing, pair, bank, from, to)
    }
  }
}

proof fn route_grows(
  before: Route,
  after: Route,
  surveys: [Survey],
  ledger: Ledger,
  currency: Currency,
  start: Int,
  from: Instant,
  to: Instant,
) {
  require start <= from <= to,
    every pair, survey in surveys { describes(survey, ledger, pair, from, to) }
  require every now in from..to { ledger.rules.is_open(currency, now) }
  require route_matches_ledger(before, ledger, currency, start, from),
    after.is_after_recording(before, surveys, from, to)

  claim route_matches_ledger(after, ledger, currency, start, to)

  first = before.legs[0].pair
  last = before.legs[before.legs.size - 1].pair
  totals_grow(
    surveys[first].spans,
    surveys[last].spans,
    ledger,
    currency,
    first,
    last,
    start,
    from,
    to,
  )
  totals_grow(
    surveys[last].spans,
    surveys[first].spans,
    ledger,
    currency,
    last,
    first,
    start,
    from,
    to,
  )
  times_grow(ledger, currency, first, start, from, to)
  times_grow(ledger, currency, last, start, from, to)
}

// Time when the currency is closed adds nothing to any total.
proof fn closed_adds_nothing(
  ledger: Ledger,
  currency: Currency,
  pair: Int,
  partner: Int,
  start: Int,
  from: Int,
  to: Int,
) {
  require start <= from <= to, every now in from..to { not ledger.rules.is_open(currency, now) }
  decreases to - from

  claim ledger.covered(currency, pair, partner, start, to)
    == ledger.covered(currency, pair, partner, start, from)
  claim ledger.total(currency, pair, partner, start, to)
    == ledger.total(currency, pair, partner, start, from)
  claim every bank in 0..ledger.rules.banks.size {
    every standing: Standing {
      ledger.time_as(currency, standing, pair, bank, start, to)
        == ledger.time_as(currency, standing, pair, bank, start, from)
    }
  }

  if from < to {
    closed_adds_nothing(ledger, currency, pair, partner, start, from, to - 1)
    one_microsecond_more(ledger, currency, pair, partner, start, to - 1)
  }
}

proof fn route_rests(
  route: Route,
  ledger: Ledger,
  currency: Currency,
  start: Int,
  from: Int,
  to: Int,
) {
  require start <= from <= to, every now in from..to { not ledger.rules.is_open(currency, now) }
  require route_matches_ledger(route, ledger, currency, start, from)

  claim route_matches_ledger(route, ledger, currency, start, to)

  first = route.legs[0].pair
  last = route.legs[route.legs.size - 1].pair
  closed_adds_nothing(ledger, currency, first, last, start, from, to)
  closed_adds_nothing(ledger, currency, last, first, start, from, to)
}

proof fn open_time_grows(
  rules: Rules,
  currency: Currency,
  is_open: Bool,
  start: Int,
  from: Int,
  to: Int,
) {
  require start <= from <= to, every now in from..to { rules.is_open(currency, now) == is_open }

  claim open_time(rules, currency, start, to)
    == open_time(rules, currency, start, from) + if is_open { to - from } else { 0 }
}

proof fn route_stays(route: Route, a: Ledger, b: Ledger, currency: Currency, from: Int, to: Int) {
  require a.is_alike(b, from, to), route_matches_ledger(route, a, currency, from, to)

  claim route_matches_ledger(route, b, currency, from, to)

  first = route.legs[0].pair
  last = route.legs[route.legs.size - 1].pair
  only_mids_matter(a, b, currency, first, last, from, to)
  only_mids_matter(a, b, currency, last, first, from, to)
}

// Totals that hold for one ledger hold for any that's alike.
pub proof fn tallies_stay(tallies: [Tally], a: Ledger, b: Ledger, from: Int, to: Int) {
  require a.is_alike(b, from, to), tallies_match_ledger(tallies, a, from, to)

  claim tallies_match_ledger(tallies, b, from, to)

  prove every i, tally in tallies {
    tally_matches_ledger(tally, b, b.rules.currencies[i], from, to)
  } by {
    if tally.direct is some(route) { route_stays(route, a, b, a.rules.currencies[i], from, to) }

    // The cross stays for the same reason.
    if tally.cross is some(route) { route_stays(route, a, b, a.rules.currencies[i], from, to) }
  }
}

// A total never exceeds the time that it's for, so it can't overflow.
pub proof fn tally_has_room(
  tally: Tally,
  surveys: [Survey],
  ledger: Ledger,
  currency: Currency,
  start: Instant,
  from: Instant,
  to: Instant,
) {
  require start <= from <= to, surveys.size == ledger.rules.pairs.size
  require every pair, survey in surveys { describes(survey, ledger, pair, from, to) }
  require tally_matches_ledger(tally, ledger, currency, start, from),
    tally.is_for(ledger.rules, currency)

  claim tally.has_room(surveys, to - from)
}

// Recording the stretch that comes next extends the totals to its end.
pub proof fn tally_grows(
  before: Tally,
  after: Tally,
  surveys: [Survey],
  ledger: Ledger,
  currency: Currency,
  start: Int,
  from: Instant,
  to: Instant,
) {
  require start <= from <= to,
    every pair, survey in surveys { describes(survey, ledger, pair, from, to) }
  require tally_matches_ledger(before, ledger, currency, start, from),
    after.is_after_recording(before, surveys, from, to)
  require before.is_for(ledger.rules, currency), before.is_steady(from, to)

  claim tally_matches_ledger(after, ledger, currency, start, to)

  // The tally's hours are the rules', so the whole stretch is open or the whole of it is closed.
  tally_keeps_hours(before, ledger.rules, currency, from, to)
  open_time_grows(ledger.rules, currency, before.is_open_at(from), start, from, to)
  if before.direct is some(earlier) and after.direct is some(route) {
    if before.is_open_at(from) {
      route_grows(earlier, route, surveys, ledger, currency, start, from, to)
    } else {
      route_rests(route, ledger, currency, start, from, to)
    }
  }

  if before.cross is some(earlier) and after.cross is some(route) {
    if before.is_open_at(from) {
      route_grows(earlier, route, surveys, ledger, currency, start, from, to)
    } else {
      route_rests(route, ledger, currency, start, from, to)
    }
  }
}

// A booking that shows a whole period's totals is the one that the ledger calls for.
pub proof fn booking_is_right(
  booking: Booking,
  tally: Tally,
  ledger: Ledger,
  currency: Currency,
  min_coverage: Share,
  from: Instant,
  to: Instant,
) {
  require from < to, min_coverage == ledger.rules.min_coverage
  require tally.is_for(ledger.rules, currency),
    tally_matches_ledger(tally, ledger, currency, from, to)
  require tally.is_shown_by(booking, ledger.rules, min_coverage)

  claim is_booking(booking, ledger, currency, from, to)

  if tally.direct is some(route) and booking.direct is some(evidence) {
    evidence_is_right(evidence, route, ledger, currency, from, to)
    exact_rate_is_right(route, tally.format, ledger, currency, from, to)
  }

  if tally.cross is some(route) and booking.cross is some(evidence) {
    evidence_is_right(evidence, route, ledger, currency, from, to)
    exact_rate_is_right(route, tally.format, ledger, currency, from, to)
  }
}

proof fn evidence_is_right(
  evidence: Evidence,
  route: Route,
  ledger: Ledger,
  currency: Currency,
  from: Instant,
  to: Instant,
) {
  require from < to,
    route_matches_ledger(route, ledger, currency, from, to),
    route.is_shown_by(evidence, ledger.rules, open_time(ledger.rules, currency, from, to))

  claim is_evidence(evidence, ledger, currency, route.path(), from, to)
  claim evidence.covered.micros() == time_on(ledger, currency, route.path(), from, to)

  prove every leg in route.legs {
    leg.left_out == times_left_out(ledger, currency, leg.pair, from, to)
  }

  prove evidence.exclusions == exclusions(ledger, currency, route.path(), from, to) by {
    unfold exclusions_of(ledger.rules, route.legs) 3
  }
}

proof fn exact_rate_is_right(
  route: Route,
  format: Format,
  ledger: Ledger,
  currency: Currency,
  from: Instant,
  to: Instant,
) {
  require route_matches_ledger(route, ledger, currency, from, to)
  require format.per == currency.per, format.places == currency.places

  spec factors = route.legs.map(leg => leg.factor)
  claim route.exact_rate(format) == exact_rate(ledger, currency, route.path(), from, to) by {
    unfold numerator(factors) 3
    unfold denominator(factors) 3
    cases route.legs.size == 1
  }
}
