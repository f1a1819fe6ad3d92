# Notes

## Open questions about the spec
SPEC.md is a brief, so these were decided here. The accountants should confirm them.

- **How old is stale, how far is stray, and how thin is too thin?** The brief gives no numbers, so the caller sets them, and there are no defaults. Age, distance and the number of banks are set for each pair.
- **What is the "middle value"?** The median of the banks' mids, where a mid is halfway between bid and ask. With an even number of banks, it's halfway between the middle two.
- **Is a cross the average of the products, or the product of the averages?** The product of the two legs' exact averages, each taken over just the time when both had a price. In the same way, a pair that's quoted the other way round, such as JPY/KRW, is averaged as quoted and then inverted.
- **May a period mix direct and crossed prices?** No. It takes one route as a whole, so that a rate has one explanation.
- **Should a very wide spread be refused?** Any spread is taken. With `min_banks` of 1, a lone quote of 0.0001 to 150.02 books the dollar at 75.01, and nothing in the report looks wrong. The alternative is a limit on each pair's spread.
- **Should `min_banks` have to be a majority of the banks?** It needn't be. With five banks and `min_banks` of 2, if two are stale and two quote 15, the dollar is booked at 15, and the bank that quotes 150 is the stray. Requiring a majority would give no rate there, and more often elsewhere.
- **Should a `via` that no pair has be refused?** It's accepted if every currency has a direct pair. So "usd" for "USD", or a `via` that's left empty, turns off every cross, and a thin period gets no rate. Refusing it would take away the only way to ask for no crosses.
- **What if the feed's clock is wrong?** It's trusted. One quote whose stamp and `now` are both two hours ahead gets the next two hours of good quotes refused, and the day can still get a rate from the rest. The alternative is a limit on how far `now` may jump, which would have to allow for weekends.
- **Must a replay match even if the clock went back?** It may not: a late quote that was taken live can be refused by a replay that closes the period sooner, which changes the rate. The alternative is to refuse any quote that's more than `max_skew` behind the highest `now` so far, and log only those that are taken. That would refuse more quotes from threads.

## Rules that must always hold
1. A bank gains no extra weight by quoting more often.
2. A stale or stray quote is left out of the price, and the report says whose it was.
3. A minority of the banks that are fresh can't drag the price more than `max_deviation` from the others.
4. Each price counts for exactly as long as it stood in the period.
5. A rate is exact until it's rounded, and it's rounded once.
6. A period with too little fresh coverage has no rate, and the dollar is used only when direct quotes are too thin.
7. A bad quote is refused and changes nothing, and it can't bring the feed program down.

## Other rules
- A period includes its start and not its end. The next may start later, but may not overlap it. For daily and monthly rates, use two builders.
- A quote from before a period counts in it while it's fresh. A rate is never carried over.
- A quote counts from its stamp, and not from when it arrived. Of two from one bank with the same pair and stamp, the last to arrive counts.
- Repeating a price renews it, so a repeat can keep a bank fresh for longer. It adds nothing else.
- If the feed's clock goes back, a quote for time that has already been added up is refused as too late. Any quote that's taken, even a repeat, can cause time to be added up.
- A refused quote leaves the bank's earlier quote standing. A bid above the ask is refused, but any spread is taken.
- Names match byte for byte, and a pair is taken only the way round that the rules list it.
- A quote that's exactly `max_deviation` away isn't a stray, and exactly `min_coverage` is enough. Reported coverage is rounded down.
- If the banks split evenly into two distant camps, all of them are strays.
- A bank that has never quoted a pair is reported as stale. Exclusions cover the whole period, on both routes, whichever was used.
- A rate that rounds to zero or to more than a billion is reported as `out_of_range`, and the other route isn't tried.
- feed.cpp skips, with a warning, a line that's unreadable, refused or has no newline. Such a line doesn't move its time on. It takes the log's end to mean that the banks went silent, and reports on the period that the log ends in.
- Rules are refused if they list the home currency among those to book, or a currency that no pairs lead home from.
