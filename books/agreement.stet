// How the builder's parts stand for a Ledger, and the lemmas that keep them so.

import ./ledger { Entry, Ledger, latest }
import /pricing/market { Market }
import /pricing/units { Instant }

// Each market has its pair's limits, and from `since` on, it knows each bank's latest quote.
pub spec fn remembers(markets: [Market], ledger: Ledger, since: Instant) -> Bool {
  markets.size == ledger.rules.pairs.size and every pair, market in markets {
    ledger.rules.has_limits(market, ledger.rules.pairs[pair])
      and every bank, history in market.banks {
        every now: Instant {
          if now >= since {
            history.latest_at(now) == latest(ledger.entries, pair, bank, now)
          }
        }
      }
  }
}
