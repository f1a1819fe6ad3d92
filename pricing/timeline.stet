// What a pair's price was at each instant of some stretch of time.

import ./units { Instant, Median }

// A price, or the lack of one, that stood from `from` until just before `to`.
pub data Span { from: Instant, to: Instant, price: Median? } where from < to

// The spans run from `from` to `to`, with no gap or overlap.
pub spec fn fills(spans: [Span], from: Int, to: Int) -> Bool {
  if spans.size == 0 { return from == to }
  spans[0].from == from
    and spans[spans.size - 1].to == to
    and every i in 1..spans.size { spans[i - 1].to == spans[i].from }
    and every j in 0..spans.size {
      every i in 0..j { spans[i].to <= spans[j].from }
    }
}

pub spec fn price_at(spans: [Span], now: Int) -> Median? {
  if spans.find_where(span => span.from <= now < span.to) is some(i) {
    spans[i].price
  } else {
    none
  }
}
