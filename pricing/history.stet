// One bank's recent quotes for one pair. However many there are, they give at most one mid at each
// instant, which is why quoting more often gains a bank no weight.

import ./tape { Tape, Tick }
import ./units { Instant, Length, Mid }

pub type History { pub readonly max_age: Length, pub readonly tape: Tape }
  claim every j in 0..@ticks().size {
    every i in 0..j { @ticks()[i].at < @ticks()[j].at }
  }

pub fn History.new(max_age: Length) -> History { History { max_age, tape: Tape.new() } }

// The quotes, oldest first.
pub spec fn History.ticks(self) -> [Tick] { @tape.ticks() }

// The last quote that's stamped at or before `now`, whether or not it's still fresh.
pub spec fn History.latest_at(self, now: Int) -> Tick? {
  @ticks()[try @ticks().find_last_where(tick => tick.at <= now)]
}

// A new quote stands from its stamp until one with a later stamp does, and nothing else changes.
pub spec fn History.is_after_adding(self, before: History, tick: Tick) -> Bool {
  @max_age == before.max_age and every now: Instant {
    standing = before.latest_at(now)
    is_replaced = tick.at <= now and not (standing is some(other) and other.at > tick.at)
    @latest_at(now) == if is_replaced { tick } else { standing }
  }
}

// Quotes may come in any order. One with the same stamp as an earlier one replaces it.
pub fn History.add(edit self, tick: Tick) {
  claim @is_after_adding(old self, tick)
  claim @ticks().has(tick)
  claim every other in old @ticks() { other.at == tick.at or @ticks().has(other) }
  claim every other in @ticks() { other == tick or (old @ticks()).has(other) }

  @tape.put(tick)
}

// Returns the bank's latest mid as of `now`, if that's still fresh.
pub fn History.mid_at(self, now: Instant) -> Mid? {
  claim (result is not none) == @ticks().any(tick => tick.at <= now < tick.at + @max_age)
  claim every tick in @ticks() {
    if tick.at <= now < tick.at + @max_age
        and not @ticks().any(other => tick.at < other.at <= now) {
      result == tick.mid
    }
  }

  claim result
    == if @latest_at(now) is some(tick) and now - tick.at < @max_age { tick.mid } else { none }

  latest = try @find_latest(now)
  if now - latest.at < @max_age { latest.mid } else { none }
}

// Returns when the next quote takes over or the current one goes stale, but no later than `limit`.
pub fn History.next_change(self, now: Instant, limit: Instant) -> Instant {
  require now < limit

  claim now < result <= limit
  claim every later in now..result { @mid_at(later) == @mid_at(now) }

  var change = limit
  if @tape.next(now) is some(next) { change = min(change, next.at) }
  if @find_latest(now) is some(latest) and now - latest.at < @max_age {
    change = min(change, latest.at + @max_age)
  }

  change
}

// Drops the quotes that had been replaced by `now`.
pub fn History.forget_before(edit self, now: Instant) {
  claim @max_age == old @max_age
  claim every later: Instant {
    if later >= now { @mid_at(later) == (old self).mid_at(later) }
  }

  claim every later: Instant {
    if later >= now { @latest_at(later) == (old self).latest_at(later) }
  }

  claim every i, tick in @ticks() { i == 0 or tick.at > now }

  @tape.drop_replaced(now)
}

fn History.find_latest(self, now: Instant) -> Tick? {
  claim result == @latest_at(now)

  @tape.latest(now)
}
