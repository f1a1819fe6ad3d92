const two_within_1_percent = Quorum { min_banks: 2, max_deviation: 1 }

// A price is the sum of two Mids, so three banks at 1000 give 2000.
fn verdict_on(mids: [Mid?]) -> Verdict { judge(mids, two_within_1_percent) }

test "the price is the middle quote, or halfway between the middle two" {
  expect verdict_on([1004, 1000, 1001]).price == 2 * 1001
  expect verdict_on([1004, 1000, 1001, 1002]).price == 1001 + 1002
}

test "a bank with no fresh quote is stale, and too few others give no price" {
  expect verdict_on([1000, none, 1002])
    == Verdict { standings: [:counted, :stale, :counted], price: 2002 }

  expect verdict_on([none, 1000]) == Verdict { standings: [:stale, :counted], price: none }
  expect verdict_on([none, none]) == Verdict { standings: [:stale, :stale], price: none }
}

test "a stray doesn't shift the middle" {
  expect verdict_on([1000, 1002, 1004, 9000])
    == Verdict { standings: [:counted, :counted, :counted, :stray], price: 2 * 1002 }
}

test "a quote may be exactly the limit away, on either side" {
  expect verdict_on([990, 1000, 1010]).standings == [:counted, :counted, :counted]
  expect verdict_on([989, 1000, 1011])
    == Verdict { standings: [:stray, :counted, :stray], price: none }
}

test "an even split gives no price, since nothing says which side is right" {
  expect verdict_on([1000, 1000, 1100, 1100])
    == Verdict { standings: [:stray, :stray, :stray, :stray], price: none }
}

test "the highest and lowest prices can meet" {
  highest = 2_000_000_000_000_000_000
  expect verdict_on([highest, 2, highest]).price == 2 * highest
}
