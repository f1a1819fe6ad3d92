# Notes

## Open questions about the spec
None. The owner accepts the gaps that remain in the two reviews of 7 January 2027, in REVIEWS.md.

## Rules that must always hold
1. A bank gains no extra weight by quoting more often.
2. A stale or stray quote is left out of the price, and the report says whose it was.
3. A minority of the banks that are fresh can't drag the price more than `max_deviation` from the others.
4. Each price counts for exactly as long as it stood in the currency's open time, which without a calendar is the whole period.
5. A rate is exact until it's rounded, and it's rounded once. That goes for buying and selling rates too, so a margin is taken on the exact rate, and never on the rounded one.
6. A period with too little fresh coverage of its open time has no rate, and a rate goes through the dollar only when direct quotes are too thin.
7. A bad quote is refused and changes nothing, and it can't bring the feed program down.
8. A quote that's wider than its pair's `max_spread` never counts toward any rate or coverage.
9. `max_spread` refuses nothing else: a quote that isn't wider is taken just as it would be with no limit, after the same quotes were taken.
10. If the rules are accepted and `via` isn't `home`, a pair joins the two, either way round.
11. Time when a currency is closed never counts for or against its rate, its coverage or any bank. Each open microsecond counts once.
12. A calendar never changes which quotes are taken, and one that's always open gives the same reports as none.
13. A booking is `closed` exactly when it has no open time.
14. Buying is never above the rate, and selling is never below it.
15. A margin never changes which quotes are taken, or any booking's outcome, rate, open time or evidence.
16. There's no buying or selling rate without a rate.
17. No rate is booked when both routes have enough coverage and one is more than twice the other.
18. Running out of memory inside a call never ends the feed program, or loses a report without a `Stopped`.
19. Memory doesn't grow with a period's length, so long as periods are closed on time.

## Other rules
- The caller sets the limits, and there are no defaults. Age, distance, spread and the number of banks are set for each pair.
- The middle value is the median of the banks' mids, where a mid is halfway between bid and ask. With an even number of banks, it's halfway between the middle two.
- A cross is the product of its two legs' exact averages, each taken over just the time when both had a price. A pair that's quoted the other way round, such as JPY/KRW, is averaged as quoted and then inverted.
- A period takes one route as a whole, and never mixes direct and crossed prices.
- `min_banks` needn't be a majority of the banks.
- The feed's clock is trusted, however far it jumps forward.
- A replay is only sure to match if `now` never goes back.
- A period includes its start and not its end. The next may start later, but may not overlap it. For daily and monthly rates, use two builders.
- A quote from before a period counts in it while it's fresh. A rate is never carried over.
- A quote counts from its stamp, and not from when it arrived. Of two from one bank with the same pair and stamp, the last to arrive counts.
- Repeating a price renews it, so a repeat can keep a bank fresh for longer. It adds nothing else.
- If the feed's clock goes back, a quote for time that has already been added up is refused as too late. Any quote that's taken, even a repeat, can cause time to be added up. Once one has, no other does until as many have been taken as there are banks times pairs, though a `close` still does. A quote that's refused, even as too wide, has no part in that. So if the clock goes back, a `max_spread` can change which late quotes are taken.
- A refused quote leaves the bank's earlier quote standing until it's stale.
- A quote's spread is its ask less its bid, as a share of its mid. It's compared exactly, and one that's exactly `max_spread` is taken. A pair with no `max_spread` takes any spread.
- A quote with several faults is refused for the first of these: `unknown_bank`, `unknown_pair`, `bad_price`, `bid_above_ask`, `too_wide`, and then `too_late` or `too_early`.
- Names match byte for byte, and a pair is taken only the way round that the rules list it.
- A quote that's exactly `max_deviation` away isn't a stray, and exactly `min_coverage` is enough. Reported coverage is rounded down.
- If the banks split evenly into two distant camps, all of them are strays.
- A bank that has never quoted a pair is reported as stale. Exclusions cover all of the currency's open time, on both routes, whichever was used.
- The routes' exact rates are compared, each over its own covered time, and exactly twice isn't a disagreement. `routes_disagree` comes before `out_of_range`, and affects no other currency, even one that crosses through the same pairs.
- Otherwise, a rate that rounds to zero or to more than a billion is reported as `out_of_range`, and the other route isn't tried.
- Any `Stopped` from `push` or `close` loses that builder, even if the call would only have been refused.
- feed.cpp skips, with a warning, a line that's unreadable, refused or has no newline. Such a line doesn't move its time on. It takes the log's end to mean that the banks went silent, and reports on the period that the log ends in.
- Rules are refused if they list the home currency among those to book, or a currency that no pairs lead home from.
- The message for a space or control character in a pair's name shows the name in double quotes, as it is, except that a zero byte is written `\0`. A space that isn't ASCII, such as a full-width one, is accepted, and so is any space in a bank's name.
- Rules are refused if a `max_spread` isn't from 0 to 100, and the message names the pair.
- Rules are refused if `via` isn't `home` and no pair joins the two, and the message names `via` and its value. A `via` that's `home` means no crosses.
- A session includes its opening and not its closing, and both are exact to the microsecond. Sessions may meet, so one that runs past midnight is given as two. A holiday closes only the part that's on its own date.
- Sessions and holidays may come in any order. A repeated holiday, or one on a day with no session, is harmless. A repeated session is an overlap.
- Sessions run in every week, even before 1970 and after 9999, where there can be no holidays.
- Rules are refused for a `utc_offset` that isn't from -12 to +14 hours, a calendar with no sessions, and sessions that overlap. So they are for a session with no such weekday, with a time that isn't from 0:00 to 24:00, or that doesn't close after it opens. The message names the setting.
- Rules are refused for a holiday that isn't a real date from 1970 to 9999, and for a currency with holidays when there's no calendar. The message names the date, and the currency if the holiday is its own.
- A currency with a `margin` has a buying rate, which is its exact rate less that percentage of it, and a selling rate, which is that much more. They have the rate's `per`, places and way of rounding. A cross uses the booked currency's own margin, and never that of `via`.
- So the figures can differ in the last place from a spreadsheet's that starts from the report. A rate of exactly 150.495 is booked at 150.50, and with a margin of 1% and `half_up`, buying is 148.99 and selling is 152.00, where the spreadsheet has 149.00 and 152.01.
- A buying or selling rate that rounds to zero or to more than a billion is left out, and the rest of the booking stays. An `out_of_range` booking has neither, even if one of them would fit.
- Rules are refused unless each `margin` is at least 0 and below 100, and the message names the setting and the currency.
- A new feature may add a case to the C++ `Outcome`, or a field at the end of a struct. It's accepted that a caller that lists every outcome then gets a warning, and that one that unpacks every field no longer builds.
