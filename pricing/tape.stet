// Quotes in the order of their stamps, with at most one for each stamp.
//
// They're kept in short blocks. One list would move all of a backlog for each quote that came out
// of order, and for each period that was closed late. A SortedMap wouldn't, but it counts its
// entries, and panics when that count is full.

import ./units { Instant, Mid }

pub data Tick { at: Instant, mid: Mid }

// A block is split in two when it reaches this size.
const block_size = 512

// `start` saves a search among the blocks from reading each one's quotes.
pub type Block { start: Instant, pub readonly ticks: List<Tick> }
  claim @ticks.size > 0 and @start == @ticks[0].at and is_ascending(@ticks)

pub type Tape { pub readonly blocks: List<Block> }
  claim are_in_order(@blocks)

pub fn Tape.new() -> Tape { Tape { blocks: [] } }

// The quotes, oldest first.
pub spec fn Tape.ticks(self) -> [Tick] {
  claim is_ascending(result)

  joined(@blocks)
}

pub spec fn is_ascending(ticks: [Tick]) -> Bool {
  every j in 0..ticks.size {
    every i in 0..j { ticks[i].at < ticks[j].at }
  }
}

// Each block ends before any later one starts.
spec fn are_in_order(blocks: [Block]) -> Bool {
  every j in 0..blocks.size {
    every i in 0..j {
      every tick in blocks[i].ticks { tick.at < blocks[j].start }
    }
  }
}

spec fn joined(blocks: [Block]) -> [Tick] {
  claim every block in blocks {
    every tick in block.ticks { result.has(tick) }
  }

  claim every tick in result { blocks.any(block => block.ticks.has(tick)) }
  claim if are_in_order(blocks) { is_ascending(result) }

  last = blocks.last() else return []
  joined(blocks[..blocks.size - 1]) + last.ticks
}

// Adds a quote, in place of any with the same stamp.
pub fn Tape.put(edit self, tick: Tick) {
  claim @ticks().has(tick)
  claim every other in old @ticks() { other.at == tick.at or @ticks().has(other) }
  claim every other in @ticks() { other == tick or (old @ticks()).has(other) }

  if @blocks.is_empty() {
    @blocks.push(Block { start: tick.at, ticks: [tick] })
    return
  }

  // A quote that's older than all the others goes in the first block.
  place = max(@blocks_begun_by(tick.at) - 1, 0)
  @blocks[place].put(tick)
  size = @blocks[place].ticks.size
  if size < block_size { return }

  // Quotes that come in order, either way round, leave full blocks behind them.
  is_oldest = place == 0 and @blocks[place].start == tick.at
  is_newest = place == @blocks.size - 1 and @blocks[place].ticks[size - 1].at == tick.at
  @split(place, if is_oldest { 1 } else if is_newest { size - 1 } else { size / 2 })
}

// Leaves `count` quotes in a block, and moves the rest to a new one.
fn Tape.split(edit self, place: Size, count: Size) {
  require place < @blocks.size, 0 < count < @blocks[place].ticks.size

  claim every tick in @ticks() { (old @ticks()).has(tick) }
  claim every tick in old @ticks() { @ticks().has(tick) }

  later = @blocks[place].ticks.split_off(count)
  @blocks.insert(place + 1, Block { start: later[0].at, ticks: later })
}

// Returns the last quote that's stamped at or before `now`.
pub fn Tape.latest(self, now: Instant) -> Tick? {
  claim if result is some(tick) { @ticks().has(tick) and tick.at <= now }
  claim every other in @ticks() {
    if other.at <= now { result is some(tick) and other.at <= tick.at }
  }

  block = try @blocks.get(@blocks_begun_by(now) - 1)
  block.ticks[block.count_through(now) - 1]
}

// Returns the first quote that's stamped after `now`.
pub fn Tape.next(self, now: Instant) -> Tick? {
  claim if result is some(tick) { @ticks().has(tick) and tick.at > now }
  claim every other in @ticks() {
    if other.at > now { result is some(tick) and other.at >= tick.at }
  }

  begun = @blocks_begun_by(now)
  if @blocks.get(begun - 1) is some(block)
      and block.ticks.get(block.count_through(now)) is some(tick) {
    return tick
  }

  (try @blocks.get(begun)).ticks[0]
}

// Drops the quotes that come before the latest one as of `now`.
pub fn Tape.drop_replaced(edit self, now: Instant) {
  claim every tick in @ticks() { (old @ticks()).has(tick) }
  claim every tick in old @ticks() {
    @ticks().has(tick) == not (old @ticks()).any(other => tick.at < other.at <= now)
  }

  claim every i, tick in @ticks() { i == 0 or tick.at > now }

  begun = @blocks_begun_by(now)
  if begun == 0 { return }
  @blocks.remove_range(0, begun - 1)
  @blocks[0].drop_first(@blocks[0].count_through(now) - 1)
}

// Returns how many blocks start at or before `now`.
fn Tape.blocks_begun_by(self, now: Instant) -> Int {
  claim 0 <= result <= @blocks.size
  claim every i, block in @blocks { (i < result) == (block.start <= now) }

  // Quotes mostly come at one end, and are settled at the other, which needs no search.
  if @blocks.last() is some(last) and last.start <= now { return @blocks.size }
  if @blocks.get(1) is some(second) and now < second.start { return Int(@blocks[0].start <= now) }
  @blocks.partition_point(block => block.start <= now)
}

fn Block.put(edit self, tick: Tick) {
  claim @ticks.has(tick)
  claim every other in old @ticks { other.at == tick.at or @ticks.has(other) }
  claim every other in @ticks { other == tick or (old @ticks).has(other) }

  count = @count_through(tick.at)
  if count > 0 and @ticks[count - 1].at == tick.at {
    @ticks[count - 1] = tick
  } else {
    @ticks.insert(count, tick)
  }

  @start = @ticks[0].at
}

fn Block.drop_first(edit self, count: Size) {
  require count < @ticks.size

  @ticks.remove_range(0, count)
  @start = @ticks[0].at
}

// Returns how many quotes are stamped at or before `now`.
fn Block.count_through(self, now: Instant) -> Int {
  claim 0 <= result <= @ticks.size
  claim every i, tick in @ticks { (i < result) == (tick.at <= now) }

  if now < @start { return 0 }
  if @ticks[@ticks.size - 1].at <= now { return @ticks.size }
  @ticks.partition_point(tick => tick.at <= now)
}
