import random

fn Tape.list(self) -> List<Tick> { @blocks.flat_map(block => block.ticks) }

test "an empty tape has no quote on either side of any time" {
  var tape = Tape.new()
  tape.drop_replaced(0)
  expect tape.latest(0) is none and tape.next(0) is none and tape.list().is_empty()
}

test "quotes are found across the ends of blocks, whatever order they came in" {
  count = 2000
  stride = each(1, count - 1, 377)
  var tape = Tape.new()
  for n in 1..=count { tape.put(Tick { at: 2 * (n * stride % count), mid: 7 }) }
  expect tape.blocks.size > 3 and tape.blocks.all(block => block.ticks.size < block_size)
  expect tape.latest(-1) is none and tape.next(2 * count - 2) is none
  for now in 0..2 * count {
    expect tape.latest(now)?.at == now / 2 * 2 and tape.next(now - 2)?.at == now / 2 * 2
  }
}

test "a tape keeps the same quotes as a plain list" (seed: Int) {
  var rng = random.new(seed), tape = Tape.new(), plain = List<Tick>()
  for _ in 0..3 {
    for _ in 0..rng.below(3 * block_size) {
      tick = Tick { at: rng.below(3000), mid: rng.between(2, 99) }
      tape.put(tick)
      plain.retain(other => other.at != tick.at)
      plain.push(tick)
    }

    plain.sort_by(tick => tick.at)
    expect tape.list() == plain

    now = rng.below(3000)
    tape.drop_replaced(now)
    if plain.last_where(tick => tick.at <= now)?.at is some(latest) {
      plain.retain(tick => tick.at >= latest)
    }

    expect tape.list() == plain
  }
}
