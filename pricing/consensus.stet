// Decides what one pair's price is at one instant, from at most one quote for each bank.

import ./units { Median, Mid, Share, whole }

// What it takes for the banks to agree on a price.
pub data Quorum { min_banks: Int, max_deviation: Share } where min_banks >= 1

pub type Standing = counted | stale | stray

// Each bank's standing, and the price if enough of them were counted.
pub data Verdict { standings: List<Standing>, price: Median? }

// `mids` has an item for each bank, which is none if that bank has no fresh quote.
pub fn judge(mids: [Mid?], quorum: Quorum) -> Verdict {
  spec all_fresh = mids.filter_map(mid => mid)

  claim result.standings.size == mids.size
  claim every bank, mid in mids {
    result.standings[bank]
      == if mid is some(value) {
        if is_stray(value, median(all_fresh), quorum) { Standing.stray } else { Standing.counted }
      } else {
        Standing.stale
      }
  }

  claim result.price
    == if all_fresh.size == 0 { none } else { agreed_price(all_fresh, median(all_fresh), quorum) }

  fresh = mids.filter_map(mid => mid)
  if fresh.is_empty() {
    return Verdict { standings: mids.map(_ => Standing.stale), price: none }
  }

  center = median(fresh)
  Verdict {
    standings: mids.map(mid => standing(mid, center, quorum)),
    price: agreed_price(fresh, center, quorum),
  }
}

fn standing(mid: Mid?, center: Median, quorum: Quorum) -> Standing {
  fresh = mid else return :stale
  if is_stray(fresh, center, quorum) { :stray } else { :counted }
}

// The median is taken again without the strays, so that they don't even shift which quote is in the
// middle.
fn agreed_price(fresh: [Mid], center: Median, quorum: Quorum) -> Median? {
  spec others = fresh.filter(mid => not is_stray(mid, center, quorum))

  claim (result is none) == (others.size < quorum.min_banks)
  claim if result is some(price) { price == median(others) }

  // No price is further from the center than a quote may be.
  claim if result is some(price) {
    (price - center).abs() * 10_000 <= center * quorum.max_deviation.units
  }

  counted = fresh.filter(mid => not is_stray(mid, center, quorum))
  if counted.size < quorum.min_banks { none } else { median(counted) }
}

// A quote that's exactly at the limit isn't a stray.
fn is_stray(mid: Mid, center: Median, quorum: Quorum) -> Bool {
  claim result == ((2 * mid - center).abs() * 10_000 > center * quorum.max_deviation.units)

  i128((2 * mid - center).abs()) * whole > i128(center) * quorum.max_deviation.units
}

fn median(mids: [Mid]) -> Median {
  require not mids.is_empty()

  claim result == mids.sorted()[(mids.size - 1) / 2] + mids.sorted()[mids.size / 2]

  // At least half of the quotes are at or below it, and at least half are at or above it.
  claim 2 * mids.count(mid => 2 * mid <= result) >= mids.size
  claim 2 * mids.count(mid => 2 * mid >= result) >= mids.size

  in_order = mids.sorted()
  in_order[(mids.size - 1) / 2] + in_order[mids.size / 2]
}

// If most of the fresh quotes are in some range, then whatever the others are, the price is within
// the allowed deviation of that range.
pub proof fn minority_cannot_drag_price(mids: [Mid?], quorum: Quorum, low: Mid, high: Mid) {
  spec fresh = mids.filter_map(mid => mid)

  require 2 * fresh.count(mid => low <= mid <= high) > fresh.size

  claim if judge(mids, quorum).price is some(price) {
    price * 10_000 >= 2 * low * (10_000 - quorum.max_deviation.units)
      and price * 10_000 <= 2 * high * (10_000 + quorum.max_deviation.units)
  }

  // The majority overlaps the half at or below the center, and the half at or above it.
  center = median(fresh)
  prove 2 * low <= center <= 2 * high
}
