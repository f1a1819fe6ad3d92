// Weights each price by how long it stood.

import ./timeline { Span, fills, price_at }
import ./units { Instant, Length }

// An exact time-weighted average, kept as a fraction. `total` adds up the Median at each of `time`
// microseconds.
pub data Average { time: Length = 0, total: i128 = 0 }
  where 4 * i128(time) <= total <= 4_000_000_000_000_000_000 * i128(time)

pub fn Average.add(edit self, other: Average) {
  proved require @time + other.time <= 1 << 60

  claim @time == old @time + other.time and @total == old @total + other.total

  self = Average { time: @time + other.time, total: @total + other.total }
}

// Averages the prices in `spans`, over just the time when `partner` has a price too. That's how the
// two legs of a cross are kept to the same time. A pair that's used alone is its own partner.
pub fn weigh(spans: [Span], partner: [Span], from: Instant, to: Instant) -> Average {
  proved require fills(spans, from, to) and fills(partner, from, to)

  claim result.time == shared_time(spans, partner, from, to)
  claim result.total == shared_total(spans, partner, from, to)
  claim terminates

  var average = Average {}, now = from, i = 0, j = 0
  while now < to {
    decreases to - now
    invariant from <= now <= to and 0 <= i and 0 <= j

    // Both spans hold `now`, so each pass moves time on.
    invariant if now < to { i < spans.size and spans[i].from <= now < spans[i].to }
    invariant if now < to { j < partner.size and partner[j].from <= now < partner[j].to }

    // The average so far is exact for the time before `now`.
    invariant average.time == shared_time(spans, partner, from, now)
    invariant average.total == shared_total(spans, partner, from, now)

    change = min(spans[i].to, partner[j].to)
    proof spans_hold(spans, partner, i, j, from, now, change, to)
    if spans[i].price is some(price) and partner[j].price is not none {
      average.add(Average { time: change - now, total: i128(price) * (change - now) })
    }

    if spans[i].to == change { i += 1 }
    if partner[j].to == change { j += 1 }
    now = change
  }

  average
}

// The number of microseconds at which both have a price.
pub spec fn shared_time(spans: [Span], partner: [Span], from: Int, to: Int) -> Int {
  claim 0 <= result <= max(to - from, 0)

  range_list(from, to)
    .count(now => price_at(spans, now) is not none and price_at(partner, now) is not none)
}

// The sum of the prices in `spans` at each of those microseconds.
pub spec fn shared_total(spans: [Span], partner: [Span], from: Int, to: Int) -> Int {
  range_list(from, to)
    .sum(now => if price_at(partner, now) is none { 0 } else { price_at(spans, now) else 0 })
}

proof fn spans_hold(
  spans: [Span],
  partner: [Span],
  i: Int,
  j: Int,
  from: Int,
  now: Int,
  change: Int,
  to: Int,
) {
  require fills(spans, from, to),
    fills(partner, from, to),
    0 <= i < spans.size,
    0 <= j < partner.size
  require from <= now <= change
  require spans[i].from <= now and change <= spans[i].to
  require partner[j].from <= now and change <= partner[j].to
  decreases change - now

  spec length = if spans[i].price is none or partner[j].price is none { 0 } else { change - now }
  claim shared_time(spans, partner, from, change) == shared_time(spans, partner, from, now) + length
  claim shared_total(spans, partner, from, change)
    == shared_total(spans, partner, from, now) + (spans[i].price else 0) * length

  // Going a microsecond at a time is much quicker to prove than the whole stretch at once.
  if now < change {
    last = change - 1
    prove price_at(spans, last) == spans[i].price and price_at(partner, last) == partner[j].price
    spans_hold(spans, partner, i, j, from, now, last, to)
    one_shared_microsecond_more(spans, partner, from, last)
  }
}

// Cutting time into more spans, as more frequent quotes do, doesn't change an average.
pub proof fn only_prices_matter(a: [Span], b: [Span], from: Instant, to: Instant) {
  require fills(a, from, to), fills(b, from, to)
  require every now in from..to { price_at(a, now) == price_at(b, now) }

  claim weigh(a, a, from, to) == weigh(b, b, from, to)
}

// An average is never outside the range of the prices that went into it.
pub proof fn stays_within_prices(
  spans: [Span],
  partner: [Span],
  from: Instant,
  to: Instant,
  low: Int,
  high: Int,
) {
  require fills(spans, from, to), fills(partner, from, to)
  require every span in spans {
    if span.price is some(price) { low <= price <= high }
  }

  spec average = weigh(spans, partner, from, to)
  claim low * average.time <= average.total <= high * average.time

  totals_within(spans, partner, from, to, low, high)
}

proof fn totals_within(spans: [Span], partner: [Span], from: Int, to: Int, low: Int, high: Int) {
  require every span in spans {
    if span.price is some(price) { low <= price <= high }
  }

  decreases to - from

  spec time = shared_time(spans, partner, from, to)
  claim low * time <= shared_total(spans, partner, from, to) <= high * time

  if from < to { totals_within(spans, partner, from, to - 1, low, high) }
}

// The microsecond at `now` adds itself and its price to the totals if both have a price then, and
// otherwise adds nothing.
pub proof fn one_shared_microsecond_more(spans: [Span], partner: [Span], from: Int, now: Int) {
  require from <= now

  spec is_shared = price_at(spans, now) is not none and price_at(partner, now) is not none
  claim shared_time(spans, partner, from, now + 1)
    == shared_time(spans, partner, from, now) + Int(is_shared)
  claim shared_total(spans, partner, from, now + 1)
    == shared_total(spans, partner, from, now)
      + if is_shared { price_at(spans, now) else 0 } else { 0 }
}
