// Which pairs lead from a currency to the home currency. Only claims use this, and route.stet is
// proved to follow it.

import ./rules { Rules }

// `pair` is a place in the rules' pairs. It's inverted if the banks quote it the other way round.
pub data Step { pair: Size, is_inverted: Bool }

pub spec fn direct_path(rules: Rules, currency: Str) -> [Step]? {
  [try step(rules, currency, rules.home)]
}

pub spec fn cross_path(rules: Rules, currency: Str) -> [Step]? {
  [try step(rules, currency, rules.via), try step(rules, rules.via, rules.home)]
}

// Returns the step that prices `from` in `to`, or none if no pair has those two currencies.
pub spec fn step(rules: Rules, from: Str, to: Str) -> Step? {
  forward = from.bytes + ['/'] + to.bytes
  backward = to.bytes + ['/'] + from.bytes
  pair =
    try rules.pairs.find_where(pair => pair.name.bytes == forward or pair.name.bytes == backward)
  Step { pair, is_inverted: rules.pairs[pair].name.bytes != forward }
}
