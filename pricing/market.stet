// All the banks' recent quotes for one pair.

import ./consensus { Quorum, Standing, Verdict, judge }
import ./history { History }
import ./tape { Tick }
import ./timeline { Span, fills, price_at }
import ./units { Instant, Length }

// Banks are numbered by their place in `banks`.
pub type Market { pub readonly quorum: Quorum, pub readonly banks: List<History> }

// How long one bank was left out of the price, for each reason.
pub data LeftOut { stale: Length = 0, stray: Length = 0 }

// What happened in a stretch of time. `left_out` has an item for each bank.
pub data Survey { spans: List<Span>, left_out: List<LeftOut> }

pub fn Market.new(bank_count: Size, max_age: Length, quorum: Quorum) -> Market {
  Market { quorum, banks: List.filled(bank_count, History.new(max_age)) }
}

pub fn Market.add(edit self, bank: Size, tick: Tick) {
  require bank < @banks.size

  claim @quorum == old @quorum and @banks[bank].is_after_adding((old @banks)[bank], tick)

  // A bank's quotes only ever touch its own history.
  claim @banks.size == old @banks.size and @banks[bank].ticks().has(tick)
  claim every other, history in @banks { other == bank or identical(history, (old @banks)[other]) }

  @banks[bank].add(tick)
}

// Each bank has one say, however often it has quoted.
pub fn Market.verdict_at(self, now: Instant) -> Verdict {
  claim result.standings.size == @banks.size
  claim every bank, history in @banks {
    (result.standings[bank] is :stale)
      == not history.ticks().any(tick => tick.at <= now < tick.at + history.max_age)
  }

  judge(@banks.map(history => history.mid_at(now)), @quorum)
}

// Gives the same answer as asking for a verdict at every microsecond from `from` until just before
// `to`, but asks only when something changes.
pub fn Market.survey(self, from: Instant, to: Instant) -> Survey {
  require from <= to

  claim fills(result.spans, from, to)
  claim every now in from..to { price_at(result.spans, now) == @verdict_at(now).price }

  claim result.left_out.size == @banks.size
  claim every bank, left_out in result.left_out {
    left_out.stale == @time_as(:stale, bank, from, to)
      and left_out.stray == @time_as(:stray, bank, from, to)
  }

  var spans = List<Span>(), left_out = List.filled(@banks.size, LeftOut {}), now = from
  while now < to {
    verdict = @verdict_at(now)
    change = @next_change(now, to)
    spans.push(Span { from: now, to: change, price: verdict.price })
    add_left_out(edit left_out, verdict.standings, change - now)
    prove every bank, so_far in left_out {
      so_far.stale == @time_as(:stale, bank, from, change)
        and so_far.stray == @time_as(:stray, bank, from, change)
    } by {
      standing_holds(self, :stale, bank, from, now, change)
      standing_holds(self, :stray, bank, from, now, change)
    }

    now = change
  }

  Survey { spans, left_out }
}

fn add_left_out(edit left_out: [LeftOut], standings: [Standing], length: Length) {
  require left_out.size == standings.size

  claim every bank, standing in standings {
    left_out[bank].stale
        == (old left_out)[bank].stale + (if standing == :stale { length } else { 0 })
      and left_out[bank].stray
        == (old left_out)[bank].stray + (if standing == :stray { length } else { 0 })
  }

  for bank, standing in standings {
    match standing {
      :counted => {}
      :stale => left_out[bank].stale += length
      :stray => left_out[bank].stray += length
    }
  }
}

// Drops the quotes that can't affect `now` or anything after it.
pub fn Market.forget_before(edit self, now: Instant) {
  claim @quorum == old @quorum and @banks.size == old @banks.size
  claim every bank, history in @banks {
    before = (old @banks)[bank]
    history.max_age == before.max_age and every later: Instant {
      if later >= now { history.latest_at(later) == before.latest_at(later) }
    }
  }

  claim every later: Instant {
    if later >= now { @verdict_at(later) == (old self).verdict_at(later) }
  }

  claim every history in @banks {
    every i, tick in history.ticks() { i == 0 or tick.at > now }
  }

  for edit history in @banks { history.forget_before(now) }
}

fn Market.next_change(self, now: Instant, limit: Instant) -> Instant {
  require now < limit

  claim now < result <= limit
  claim every later in now..result { @verdict_at(later) == @verdict_at(now) }

  var change = limit
  for bank, history in @banks {
    invariant every done in @banks[..bank] {
      every later in now..change { done.mid_at(later) == done.mid_at(now) }
    }

    change = history.next_change(now, change)
  }

  change
}

// The number of microseconds at which a bank had some standing.
pub spec fn Market.time_as(self, standing: Standing, bank: Int, from: Instant, to: Instant) -> Int {
  range_list(from, to).count(now => @verdict_at(now).standings.get(bank) == standing)
}

proof fn standing_holds(
  market: Market,
  standing: Standing,
  bank: Int,
  from: Instant,
  now: Instant,
  to: Instant,
) {
  require from <= now <= to, 0 <= bank < market.banks.size
  require every later in now..to { market.verdict_at(later) == market.verdict_at(now) }

  claim market.time_as(standing, bank, from, to)
    == market.time_as(standing, bank, from, now)
      + (if market.verdict_at(now).standings[bank] == standing { to - now } else { 0 })
}
