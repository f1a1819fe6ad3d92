// A way from one currency to another, through one pair or two, with its running totals for the
// current period.

import ./path { Step, cross_path, direct_path, step }
import ./report { Evidence, Exclusion }
import ./rules { Rules }
import /pricing/average { Average, shared_time, shared_total, weigh }
import /pricing/market { LeftOut, Survey }
import /pricing/rate { Factor, Format, exact_of }
import /pricing/timeline { fills }
import /pricing/units { Instant, Length, Percent, whole }

// `pair` is a place in the rules' pairs, and `left_out` has an item for each bank.
pub data Leg { pair: Size, factor: Factor, left_out: List<LeftOut> }

pub spec fn Leg.step(self) -> Step { Step { pair: @pair, is_inverted: @factor.is_inverted } }

// Returns the leg that prices `from` in `to`, if the banks quote that pair either way round.
pub fn Leg.find(rules: Rules, from: Str, to: Str) -> Leg? {
  claim step(rules, from, to) == if result is some(leg) { leg.step() } else { none }
  claim if result is some(leg) {
    leg.pair < rules.pairs.size
      and rules.pairs[leg.pair].name
        == if leg.factor.is_inverted { "{to}/{from}" } else { "{from}/{to}" }
  }

  pair = try rules.find_pair(from, to)
  is_inverted = rules.pairs[pair].name != "{from}/{to}"
  Leg.new(pair, is_inverted, rules.banks.size)
}

fn Leg.new(pair: Size, is_inverted: Bool, bank_count: Size) -> Leg {
  Leg {
    pair,
    factor: Factor { average: Average {}, is_inverted },
    left_out: List.filled(bank_count, LeftOut {}),
  }
}

// The survey has the same banks, and adding it overflows no total.
spec fn Leg.has_room(self, survey: Survey, length: Int) -> Bool {
  @factor.average.time + length <= 1 << 60
    and @left_out.size == survey.left_out.size
    and every bank, more in survey.left_out {
      @left_out[bank].stale + more.stale <= 1 << 60
        and @left_out[bank].stray + more.stray <= 1 << 60
    }
}

fn Leg.record(edit self, survey: Survey, partner: Survey, from: Instant, to: Instant) {
  proved require fills(survey.spans, from, to) and fills(partner.spans, from, to)
  proved require @has_room(survey, to - from)

  claim @factor.average.time
    == old @factor.average.time + shared_time(survey.spans, partner.spans, from, to)
  claim @factor.average.total
    == old @factor.average.total + shared_total(survey.spans, partner.spans, from, to)

  claim @pair == old @pair and @factor.is_inverted == old @factor.is_inverted
  claim is_sum(@left_out, old @left_out, survey.left_out)

  @factor.average.add(weigh(survey.spans, partner.spans, from, to))
  for bank, left_out in survey.left_out {
    @left_out[bank].stale += left_out.stale
    @left_out[bank].stray += left_out.stray
  }
}

// Each bank's times have grown by its times in `added`.
spec fn is_sum(left_out: [LeftOut], before: [LeftOut], added: [LeftOut]) -> Bool {
  left_out.size == before.size and added.size <= before.size and every bank, more in added {
    left_out[bank].stale == before[bank].stale + more.stale
      and left_out[bank].stray == before[bank].stray + more.stray
  }
}

// A direct route has one pair, and a cross has two, which meet at the rules' `via`.
pub type RouteKind = direct | cross

pub type Route { pub readonly legs: List<Leg> }
  claim 1 <= @legs.size <= 2
  // Both legs of a cross have the same coverage.
  claim @legs.all(leg => leg.factor.average.time == @legs[0].factor.average.time)

pub spec fn Route.path(self) -> [Step] { @legs.map(leg => leg.step()) }

// The rate by the route so far, as a top and a bottom, in its last decimal place.
pub spec fn Route.exact_rate(self, format: Format) -> (Int, Int) {
  exact_of(@legs.map(leg => leg.factor), format)
}

// There's a route just if there's a path, and the route takes it.
pub spec fn takes(route: Route?, path: [Step]?) -> Bool {
  if route is some(found) { path is some(steps) and found.path() == steps } else { path is none }
}

// Nothing has been added up.
pub spec fn Route.is_blank(self, bank_count: Int) -> Bool {
  every leg in @legs {
    leg.factor.average.time == 0
      and leg.factor.average.total == 0
      and leg.left_out.size == bank_count
      and every left_out in leg.left_out { left_out.stale == 0 and left_out.stray == 0 }
  }
}

// Each leg has gained its own pair's prices while the other leg had one, and its own exclusions.
pub spec fn Route.is_after_recording(
  self,
  before: Route,
  surveys: [Survey],
  from: Instant,
  to: Instant,
) -> Bool {
  opaque
  @legs.size == before.legs.size and every i, leg in @legs {
    earlier = before.legs[i]
    surveys.get(earlier.pair) is some(own)
      and surveys.get(before.legs[@legs.size - 1 - i].pair) is some(other)
      and leg.step() == earlier.step()
      and leg.factor.average.time
        == earlier.factor.average.time + shared_time(own.spans, other.spans, from, to)
      and leg.factor.average.total
        == earlier.factor.average.total + shared_total(own.spans, other.spans, from, to)
      and is_sum(leg.left_out, earlier.left_out, own.left_out)
  }
}

pub fn Route.direct(rules: Rules, currency: Str) -> Route? {
  claim takes(result, direct_path(rules, currency))
  claim if result is some(route) { route.is_blank(rules.banks.size) }

  Route { legs: [try Leg.find(rules, currency, rules.home)] }
}

pub fn Route.cross(rules: Rules, currency: Str) -> Route? {
  claim takes(result, cross_path(rules, currency))
  claim if result is some(route) { route.is_blank(rules.banks.size) }

  Route {
    legs: [try Leg.find(rules, currency, rules.via), try Leg.find(rules, rules.via, rules.home)],
  }
}

pub spec fn Route.has_room(self, surveys: [Survey], length: Int) -> Bool {
  every leg in @legs {
    surveys.get(leg.pair) is some(survey) and leg.has_room(survey, length)
  }
}

// Adds a stretch of time. `surveys` has an item for each of the rules' pairs.
pub fn Route.record(edit self, surveys: [Survey], from: Instant, to: Instant) {
  proved require every survey in surveys { fills(survey.spans, from, to) }
  proved require @has_room(surveys, to - from)

  claim @path() == old @path() and @is_after_recording(old self, surveys, from, to)

  first = surveys[@legs[0].pair]
  last = surveys[@legs[@legs.size - 1].pair]
  @legs[0].record(first, last, from, to)
  if @legs.size == 2 { @legs[1].record(last, first, from, to) }
}

// Clears the totals, for a new period.
pub fn Route.clear(edit self) {
  claim @covered() == 0 and @path() == old @path()

  @legs = @legs.map(leg => Leg.new(leg.pair, leg.factor.is_inverted, leg.left_out.size))
}

// Returns how long every leg had a price at once.
pub fn Route.covered(self) -> Length { @legs[0].factor.average.time }

pub fn Route.factors(self) -> List<Factor> { @legs.map(leg => leg.factor) }

// An exclusion for each bank that was left out of a pair for any time, in the rules' order.
pub spec fn exclusions_on(rules: Rules, pair: Int, left_out: [LeftOut]) -> [Exclusion] {
  last = left_out.last() else return []
  before = exclusions_on(rules, pair, left_out[..left_out.size - 1])
  if last.stale + last.stray > 0
      and rules.banks.get(left_out.size - 1) is some(bank)
      and rules.pairs.get(pair) is some(listed) {
    before
      + [Exclusion { bank, pair: listed.name, stale: last.stale * 1us, stray: last.stray * 1us }]
  } else {
    before
  }
}

pub spec fn exclusions_of(rules: Rules, legs: [Leg]) -> [Exclusion] {
  last = legs.last() else return []
  exclusions_of(rules, legs[..legs.size - 1]) + exclusions_on(rules, last.pair, last.left_out)
}

// The evidence shows the route's pairs and its totals.
pub spec fn Route.is_shown_by(self, evidence: Evidence, rules: Rules, open: Length) -> Bool {
  time = @legs[0].factor.average.time
  open > 0
    and evidence.covered.micros() == time
    and evidence.coverage.units == time * 10_000 / open
    and evidence.pairs.size == @legs.size
    and every i, leg in @legs {
      rules.pairs.get(leg.pair) is some(pair) and evidence.pairs[i] == pair.name
    }
    and evidence.exclusions == exclusions_of(rules, @legs)
}

// The rules have a name for each of the route's pairs and banks.
pub spec fn Route.is_named_in(self, rules: Rules) -> Bool {
  every leg in @legs {
    leg.pair < rules.pairs.size and leg.left_out.size <= rules.banks.size
  }
}

pub fn Route.evidence(self, rules: Rules, open: Length) -> Evidence {
  require open > 0
  proved require @covered() <= open and @is_named_in(rules)

  claim @is_shown_by(result, rules, open)

  var exclusions = List<Exclusion>()
  for i, leg in @legs {
    invariant exclusions == exclusions_of(rules, @legs[..i])

    for bank, left_out in leg.left_out {
      invariant exclusions
        == exclusions_of(rules, @legs[..i]) + exclusions_on(rules, leg.pair, leg.left_out[..bank])

      if left_out == LeftOut {} { continue }
      exclusions.push(Exclusion {
        bank: rules.banks[bank],
        pair: rules.pairs[leg.pair].name,
        stale: left_out.stale * 1us,
        stray: left_out.stray * 1us,
      })
    }
  }

  // So the coverage is at most 100%, and fits.
  prove @covered() * whole / open <= whole

  Evidence {
    pairs: @legs.map(leg => rules.pairs[leg.pair].name),
    covered: @covered() * 1us,
    coverage: Percent.units(Int(i128(@covered()) * whole / open)),
    exclusions,
  }
}
