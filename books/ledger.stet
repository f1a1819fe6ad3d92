// What the quotes mean, one microsecond at a time. A Ledger keeps every quote and never settles or
// forgets, so it's only for proofs. The builder is proved to give the same answers.

import ./rules { Currency, Rules }
import /pricing/consensus { Quorum, Standing, Verdict, judge }
import /pricing/tape { Tick }
import /pricing/units { Median, Mid }

// A quote that was taken. `pair` and `bank` are places in the rules' lists.
pub data Entry { pair: Size, bank: Size, tick: Tick }

// `entries` is in the order of arrival.
pub spec data Ledger { rules: Rules, entries: List<Entry> }

// The bank's quote with the latest stamp up to `now`. Of two with one stamp, the later entry wins.
pub spec fn latest(entries: [Entry], pair: Int, bank: Int, now: Int) -> Tick? {
  claim if result is some(tick) {
    tick.at <= now
      and entries.any(entry => entry.pair == pair and entry.bank == bank and entry.tick == tick)
  }

  claim every entry in entries {
    if entry.pair == pair and entry.bank == bank and entry.tick.at <= now {
      result is some(tick) and tick.at >= entry.tick.at
    }
  }

  last = try entries.last()
  before = latest(entries[..entries.size - 1], pair, bank, now)
  is_own = last.pair == pair and last.bank == bank and last.tick.at <= now
  if is_own and not (before is some(tick) and tick.at > last.tick.at) { last.tick } else { before }
}

// The bank's one say on a pair, which is none if its latest quote is stale.
pub spec fn Ledger.mid(self, pair: Int, bank: Int, now: Int) -> Mid? {
  max_age = (try @rules.pairs.get(pair)).max_age
  tick = try latest(@entries, pair, bank, now)
  if now - tick.at < max_age.micros() { tick.mid } else { none }
}

pub spec fn Ledger.mids(self, pair: Int, now: Int) -> [Mid?] {
  claim result.size == @rules.banks.size
  claim every bank, mid in result { mid == @mid(pair, bank, now) }

  range_list(0, @rules.banks.size).map(bank => @mid(pair, bank, now))
}

// It's none only for a pair or a limit that no builder has.
pub spec fn Ledger.verdict(self, pair: Int, now: Int) -> Verdict? {
  limits = try @rules.pairs.get(pair)
  if limits.min_banks < 1 or not 0 <= limits.max_deviation <= 100 { return none }
  judge(@mids(pair, now), Quorum {
    min_banks: limits.min_banks,
    max_deviation: limits.max_deviation,
  })
}

pub spec fn Ledger.price(self, pair: Int, now: Int) -> Median? { (try @verdict(pair, now)).price }

pub spec fn Ledger.standing(self, pair: Int, bank: Int, now: Int) -> Standing? {
  (try @verdict(pair, now)).standings.get(bank)
}

// The number of microseconds at which the currency is open.
pub spec fn open_time(rules: Rules, currency: Currency, from: Int, to: Int) -> Int {
  claim 0 <= result <= max(to - from, 0)

  range_list(from, to).count(now => rules.is_open(currency, now))
}

pub proof fn no_time_means_never(rules: Rules, currency: Currency, from: Int, to: Int) {
  decreases to - from

  claim (open_time(rules, currency, from, to) == 0)
    == every now in from..to { not rules.is_open(currency, now) }

  if from < to { no_time_means_never(rules, currency, from, to - 1) }
}

// The currency is open, and both pairs have a price.
pub spec fn Ledger.is_covered(self, currency: Currency, pair: Int, partner: Int, now: Int) -> Bool {
  @rules.is_open(currency, now)
    and @price(pair, now) is not none
    and @price(partner, now) is not none
}

// The number of microseconds at which that's so.
pub spec fn Ledger.covered(
  self,
  currency: Currency,
  pair: Int,
  partner: Int,
  from: Int,
  to: Int,
) -> Int {
  claim 0 <= result <= open_time(@rules, currency, from, to)

  range_list(from, to).count(now => @is_covered(currency, pair, partner, now))
}

// The sum of the pair's price at each of those microseconds.
pub spec fn Ledger.total(
  self,
  currency: Currency,
  pair: Int,
  partner: Int,
  from: Int,
  to: Int,
) -> Int {
  range_list(from, to).sum(now => if @is_covered(currency, pair, partner, now) {
    @price(pair, now) else 0
  } else {
    0
  })
}

// The number of the currency's open microseconds at which a bank has some standing.
pub spec fn Ledger.time_as(
  self,
  currency: Currency,
  standing: Standing,
  pair: Int,
  bank: Int,
  from: Int,
  to: Int,
) -> Int {
  claim 0 <= result <= max(to - from, 0)

  range_list(from, to)
    .count(now => @rules.is_open(currency, now) and @standing(pair, bank, now) == standing)
}

// At each microsecond a bank is counted, stale or a stray, and only one of those. So its times add
// up to the open time, and none of them is lost or doubled.
pub proof fn bank_times_add_up(
  ledger: Ledger,
  currency: Currency,
  pair: Int,
  bank: Int,
  from: Int,
  to: Int,
) {
  require from <= to, 0 <= bank < ledger.rules.banks.size
  require ledger.rules.pairs.get(pair) is some(limits)
    and limits.min_banks >= 1
    and 0 <= limits.max_deviation <= 100
  decreases to - from

  claim ledger.time_as(currency, :counted, pair, bank, from, to)
      + ledger.time_as(currency, :stale, pair, bank, from, to)
      + ledger.time_as(currency, :stray, pair, bank, from, to)
    == open_time(ledger.rules, currency, from, to)

  if from < to {
    bank_times_add_up(ledger, currency, pair, bank, from, to - 1)
  }
}

// Two periods that meet have the same totals between them as one that spans both.
pub proof fn periods_add_up(
  ledger: Ledger,
  currency: Currency,
  pair: Int,
  partner: Int,
  from: Int,
  middle: Int,
  to: Int,
) {
  require from <= middle <= to
  decreases to - middle

  claim open_time(ledger.rules, currency, from, to)
    == open_time(ledger.rules, currency, from, middle)
      + open_time(ledger.rules, currency, middle, to)
  claim ledger.covered(currency, pair, partner, from, to)
    == ledger.covered(currency, pair, partner, from, middle)
      + ledger.covered(currency, pair, partner, middle, to)
  claim ledger.total(currency, pair, partner, from, to)
    == ledger.total(currency, pair, partner, from, middle)
      + ledger.total(currency, pair, partner, middle, to)

  if middle < to {
    periods_add_up(ledger, currency, pair, partner, from, middle, to - 1)
    one_microsecond_more(ledger, currency, pair, partner, from, to - 1)
    one_microsecond_more(ledger, currency, pair, partner, middle, to - 1)
  }
}

// Both ledgers have the same rules, and give each bank the same say throughout that time.
pub spec fn Ledger.is_alike(self, other: Ledger, from: Int, to: Int) -> Bool {
  @rules == other.rules and every pair in 0..@rules.pairs.size {
    every bank in 0..@rules.banks.size {
      every now in from..to { @mid(pair, bank, now) == other.mid(pair, bank, now) }
    }
  }
}

// The ledgers' rules differ at most in their calendars and their lists of currencies. They open
// this currency for the same part of that time, and the ledgers give each bank the same say in that
// part.
pub spec fn Ledger.is_alike_for(
  self,
  other: Ledger,
  currency: Currency,
  from: Int,
  to: Int,
) -> Bool {
  other.rules
      == Rules { ..@rules, calendar: other.rules.calendar, currencies: other.rules.currencies }
    and every now in from..to {
      @rules.is_open(currency, now) == other.rules.is_open(currency, now)
    }
    and every pair in 0..@rules.pairs.size {
      every bank in 0..@rules.banks.size {
        every now in from..to {
          if @rules.is_open(currency, now) { @mid(pair, bank, now) == other.mid(pair, bank, now) }
        }
      }
    }
}

// A ledger's totals depend on nothing else, such as how many quotes it has, or what was quoted
// while the currency was closed.
pub proof fn only_mids_matter(
  a: Ledger,
  b: Ledger,
  currency: Currency,
  pair: Int,
  partner: Int,
  from: Int,
  to: Int,
) {
  require a.is_alike_for(b, currency, from, to)

  claim a.covered(currency, pair, partner, from, to) == b.covered(currency, pair, partner, from, to)
  claim a.total(currency, pair, partner, from, to) == b.total(currency, pair, partner, from, to)
  claim open_time(a.rules, currency, from, to) == open_time(b.rules, currency, from, to)
  claim every bank in 0..a.rules.banks.size {
    a.time_as(currency, :stale, pair, bank, from, to)
        == b.time_as(currency, :stale, pair, bank, from, to)
      and a.time_as(currency, :stray, pair, bank, from, to)
        == b.time_as(currency, :stray, pair, bank, from, to)
  }

  same_verdicts(a, b, currency, pair, from, to)
  same_verdicts(a, b, currency, partner, from, to)
  same_totals(a, b, currency, pair, partner, from, to)
}

proof fn same_verdicts(a: Ledger, b: Ledger, currency: Currency, pair: Int, from: Int, to: Int) {
  require a.is_alike_for(b, currency, from, to)

  claim every now in from..to {
    if a.rules.is_open(currency, now) { a.verdict(pair, now) == b.verdict(pair, now) }
  }
}

proof fn same_totals(
  a: Ledger,
  b: Ledger,
  currency: Currency,
  pair: Int,
  partner: Int,
  from: Int,
  to: Int,
) {
  require every now in from..to {
    a.rules.is_open(currency, now) == b.rules.is_open(currency, now)
  }

  require every now in from..to {
    if a.rules.is_open(currency, now) {
      a.price(pair, now) == b.price(pair, now) and a.price(partner, now) == b.price(partner, now)
    }
  }

  decreases to - from

  claim a.covered(currency, pair, partner, from, to) == b.covered(currency, pair, partner, from, to)
  claim a.total(currency, pair, partner, from, to) == b.total(currency, pair, partner, from, to)

  if from < to {
    same_totals(a, b, currency, pair, partner, from, to - 1)
    one_microsecond_more(a, currency, pair, partner, from, to - 1)
    one_microsecond_more(b, currency, pair, partner, from, to - 1)
  }
}

// The microsecond at `now` adds itself and its price to the totals if it's covered, and otherwise
// adds nothing.
pub proof fn one_microsecond_more(
  ledger: Ledger,
  currency: Currency,
  pair: Int,
  partner: Int,
  from: Int,
  now: Int,
) {
  require from <= now

  spec is_shared = ledger.is_covered(currency, pair, partner, now)
  claim ledger.covered(currency, pair, partner, from, now + 1)
    == ledger.covered(currency, pair, partner, from, now) + Int(is_shared)
  claim ledger.total(currency, pair, partner, from, now + 1)
    == ledger.total(currency, pair, partner, from, now)
      + if is_shared { ledger.price(pair, now) else 0 } else { 0 }
}

// An entry either changes nothing, or takes over from its own bank's quote with no later a stamp.
pub proof fn one_entry_more(entries: [Entry], place: Int, pair: Int, bank: Int, now: Int) {
  require 0 <= place < entries.size
  decreases entries.size

  spec entry = entries[place]
  spec without = latest(entries.without(place), pair, bank, now)
  claim latest(entries, pair, bank, now) == without
    or (entry.pair == pair
      and entry.bank == bank
      and entry.tick.at <= now
      and latest(entries, pair, bank, now) == entry.tick
      and not (without is some(tick) and tick.at > entry.tick.at))

  earlier = entries[..entries.size - 1]
  if place < earlier.size { one_entry_more(earlier, place, pair, bank, now) }
}

// If a bank has no quote after `then` and up to `now`, the same one is its latest at both.
pub proof fn still_latest(entries: [Entry], pair: Int, bank: Int, then: Int, now: Int) {
  decreases entries.size

  claim if then <= now and not (latest(entries, pair, bank, now) is some(tick) and tick.at > then) {
    latest(entries, pair, bank, now) == latest(entries, pair, bank, then)
  }

  if entries.size > 0 {
    still_latest(entries[..entries.size - 1], pair, bank, then, now)
  }
}

pub proof fn none_covered(
  ledger: Ledger,
  currency: Currency,
  pair: Int,
  partner: Int,
  from: Int,
  to: Int,
) {
  require every bank in 0..ledger.rules.banks.size {
    every now in from..to { ledger.mid(pair, bank, now) is none }
  }

  decreases to - from

  claim ledger.covered(currency, pair, partner, from, to) == 0

  if from < to {
    mids = ledger.mids(pair, to - 1)
    prove mids.filter_map(mid => mid).size == 0
    none_covered(ledger, currency, pair, partner, from, to - 1)
  }
}
