// Three banks, of which two have to agree within 1%. Quotes stay fresh for 10 microseconds.
fn market_of(quotes: [(Size, Instant, Int)]) -> Market {
  var market = Market.new(3, 10, Quorum { min_banks: 2, max_deviation: 1 })
  for (bank, at, mid) in quotes { market.add(bank, Tick { at, mid }) }
  market
}

test "a price stands from when enough banks agree until too few are fresh" {
  survey = market_of([(0, 0, 1000), (1, 4, 1002), (1, 6, 1004)]).survey(0, 20)
  expect survey.spans == [
    Span { from: 0, to: 4, price: none },
    Span { from: 4, to: 6, price: 2002 },
    Span { from: 6, to: 10, price: 2004 },
    Span { from: 10, to: 16, price: none },
    Span { from: 16, to: 20, price: none },
  ]

  expect survey.left_out.map(left_out => left_out.stale) == [10, 8, 20]
}

test "a bank is a stray only until it comes back into line" {
  survey = market_of([(0, 0, 1000), (1, 0, 1000), (2, 0, 5000), (2, 3, 1001)]).survey(0, 10)
  expect survey.left_out == [LeftOut {}, LeftOut {}, LeftOut { stray: 3 }]
  expect survey.spans.all(span => span.price == 2000)
}

test "one busy bank can't make a quorum" {
  survey = market_of([(0, 0, 1000), (0, 1, 1000), (0, 2, 1000)]).survey(0, 10)
  expect survey.spans.all(span => span.price is none)
}

test "a quote from before the survey counts while it's fresh, even after forgetting" {
  var market = market_of([(0, 0, 900), (0, 2, 1000), (1, 3, 1002)])
  market.forget_before(8)
  expect market.survey(8, 12).spans == [Span { from: 8, to: 12, price: 2002 }]
  expect market.banks[0].tape.blocks.sum(block => block.ticks.size) == 1
}
