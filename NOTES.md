# Notes

## Open questions about the spec
SPEC.md is a brief, so these were decided here. The accountants should confirm them.

- **How old is stale, how far is stray, and how thin is too thin?** The brief gives no numbers, so the caller sets them, and there are no defaults. Age, distance and the number of banks are set for each pair.
- **What is the "middle value"?** The median of the banks' mids, where a mid is halfway between bid and ask. With an even number of banks, it's halfway between the middle two.
- **Is a cross the average of the products, or the product of the averages?** The product of the two legs' exact averages, each taken over just the time when both had a price. In the same way, a pair that's quoted the other way round, such as JPY/KRW, is averaged as quoted and then inverted.
- **May a period mix direct and crossed prices?** No. It takes one route as a whole, so that a rate has one explanation.

## Rules that must always hold
1. A bank gains no extra weight by quoting more often.
2. A stale or stray quote is left out of the price, and the report says whose it was.
3. A minority of banks can't drag the price away from the others.
4. Each price counts for exactly as long as it stood in the period.
5. A rate is exact until it's rounded, and it's rounded once.
6. A period with too little fresh coverage has no rate, and the dollar is used only when direct quotes are too thin.
7. A bad quote is refused and changes nothing, and it can't bring the feed program down.
