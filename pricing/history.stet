// One bank's recent quotes for one pair. However many there are, they give at most one mid at each
// instant, which is why quoting more often gains a bank no weight.

import ./units { Instant, Length, Mid }

pub data Tick { at: Instant, mid: Mid }

pub type History { pub readonly max_age: Length, pub readonly ticks: List<Tick> = [] }
  claim every j in 0..@ticks.size {
    every i in 0..j { @ticks[i].at < @ticks[j].at }
  }

pub fn History.new(max_age: Length) -> History { History { max_age } }

// The last quote that's stamped at or before `now`, whether or not it's still fresh.
pub spec fn History.latest_at(self, now: Int) -> Tick? {
  @ticks[try @ticks.find_last_where(tick => tick.at <= now)]
}

// A new quote stands from its stamp until one with a later stamp does, and nothing else changes.
pub spec fn History.is_after_adding(self, before: History, tick: Tick) -> Bool {
  @max_age == before.max_age and every now: Instant {
    standing = before.latest_at(now)
    is_replaced = tick.at <= now and not (standing is some(other) and other.at > tick.at)
    @latest_at(now) == if is_replaced { tick } else { standing }
  }
}

// Quotes may come in any order. One with the same stamp as an earlier one replaces it.
pub fn History.add(edit self, tick: Tick) {
  claim @is_after_adding(old self, tick)
  claim @ticks.has(tick)
  claim every other in old @ticks { other.at == tick.at or @ticks.has(other) }
  claim every other in @ticks { other == tick or (old @ticks).has(other) }

  count = @count_through(tick.at)
  if count > 0 and @ticks[count - 1].at == tick.at {
    @ticks[count - 1] = tick
  } else {
    @ticks.insert(count, tick)
  }
}

// Returns the bank's latest mid as of `now`, if that's still fresh.
pub fn History.mid_at(self, now: Instant) -> Mid? {
  claim (result is not none) == @ticks.any(tick => tick.at <= now < tick.at + @max_age)
  claim every tick in @ticks {
    if tick.at <= now < tick.at + @max_age and not @ticks.any(other => tick.at < other.at <= now) {
      result == tick.mid
    }
  }

  claim result
    == if @latest_at(now) is some(tick) and now - tick.at < @max_age { tick.mid } else { none }

  latest = try @ticks.get(@count_through(now) - 1)
  if now - latest.at < @max_age { latest.mid } else { none }
}

// Returns when the next quote takes over or the current one goes stale, but no later than `limit`.
pub fn History.next_change(self, now: Instant, limit: Instant) -> Instant {
  require now < limit

  claim now < result <= limit
  claim every later in now..result { @mid_at(later) == @mid_at(now) }

  count = @count_through(now)
  var change = limit
  if @ticks.get(count) is some(next) { change = min(change, next.at) }
  if @ticks.get(count - 1) is some(latest) and now - latest.at < @max_age {
    change = min(change, latest.at + @max_age)
  }

  change
}

// Drops the quotes that had been replaced by `now`.
pub fn History.forget_before(edit self, now: Instant) {
  claim @max_age == old @max_age
  claim every later: Instant {
    if later >= now { @mid_at(later) == (old self).mid_at(later) }
  }

  claim every later: Instant {
    if later >= now { @latest_at(later) == (old self).latest_at(later) }
  }

  claim every i, tick in @ticks { i == 0 or tick.at > now }

  count = @count_through(now)
  if count > 1 { @ticks.remove_range(0, count - 1) }
}

// Returns how many quotes are stamped at or before `now`.
fn History.count_through(self, now: Instant) -> Int {
  claim 0 <= result <= @ticks.size
  claim every i, tick in @ticks { (i < result) == (tick.at <= now) }

  @ticks.partition_point(tick => tick.at <= now)
}
