import ./units { Median }

// Each pair is a length and a price. The first span starts at 0.
fn spans_of(steps: [(Int, Median?)]) -> List<Span> {
  var spans = List<Span>(), now = 0
  for (length, price) in steps {
    spans.push(Span { from: now, to: now + length, price })
    now += length
  }

  spans
}

test "a price counts for as long as it stood, and a gap doesn't count" {
  spans = spans_of([(1, 100), (6, none), (3, 200)])
  expect weigh(spans, spans, 0, 10) == Average { time: 4, total: 700 }
}

test "two legs are averaged over the time that they share" {
  first = spans_of([(4, 100), (4, 200), (2, none)])
  second = spans_of([(3, none), (7, 50)])
  expect weigh(first, second, 0, 10) == Average { time: 5, total: 900 }
  expect weigh(second, first, 0, 10) == Average { time: 5, total: 250 }
}

test "the highest price can stand for all of time" {
  spans = [Span { from: -(1 << 59), to: 1 << 59, price: 4_000_000_000_000_000_000 }]
  expect weigh(spans, spans, -(1 << 59), 1 << 59).time == 1 << 60
}
