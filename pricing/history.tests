// Quotes stay fresh for 10 microseconds. Each pair is a stamp and a mid.
fn history_of(quotes: [(Instant, Mid)]) -> History {
  var history = History.new(10)
  for (at, mid) in quotes { history.add(Tick { at, mid }) }
  history
}

test "a quote is fresh from its stamp until it reaches the maximum age" {
  history = history_of([(100, 7)])
  expect history.mid_at(99) is none and history.mid_at(100) == 7
  expect history.mid_at(109) == 7 and history.mid_at(110) is none
}

test "the latest stamp counts, whatever order the quotes came in" {
  history = history_of([(105, 8), (100, 7), (103, 9)])
  expect history.mid_at(102) == 7 and history.mid_at(104) == 9 and history.mid_at(105) == 8
}

test "of two quotes with one stamp, the last to come counts" {
  history = history_of([(100, 7), (100, 8)])
  expect history.tape.blocks.map(block => block.ticks) == [[Tick { at: 100, mid: 8 }]]
}

test "the next change is a new quote or an expiry" {
  history = history_of([(100, 7), (105, 8)])
  expect history.next_change(0, 999) == 100 and history.next_change(100, 999) == 105
  expect history.next_change(105, 999) == 115 and history.next_change(115, 999) == 999
  expect history.next_change(105, 106) == 106
}

test "only replaced quotes are forgotten" {
  var history = history_of([(100, 7), (103, 9), (105, 8)])
  history.forget_before(104)
  expect history.tape.blocks.flat_map(block => block.ticks.map(tick => tick.at)) == [103, 105]
}
