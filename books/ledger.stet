// What the quotes mean, one microsecond at a time. A Ledger keeps every quote and never settles or
// forgets, so it's only for proofs. The builder is proved to give the same answers.

import ./rules { Rules }
import /pricing/history { Tick }

// A quote that was taken. `pair` and `bank` are places in the rules' lists.
pub data Entry { pair: Size, bank: Size, tick: Tick }

// `entries` is in the order of arrival.
pub spec data Ledger { rules: Rules, entries: List<Entry> }

// The bank's quote with the latest stamp up to `now`. Of two with one stamp, the later entry wins.
pub spec fn latest(entries: [Entry], pair: Int, bank: Int, now: Int) -> Tick? {
  last = try entries.last()
  before = latest(entries[..entries.size - 1], pair, bank, now)
  is_own = last.pair == pair and last.bank == bank and last.tick.at <= now
  if is_own and not (before is some(tick) and tick.at > last.tick.at) { last.tick } else { before }
}
