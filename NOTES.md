# Notes

## Rules that must always hold
1. A bank gains no extra weight by quoting more often.
2. A stale or stray quote is left out of the price, and the report says whose it was.
3. A minority of the banks that are fresh can't drag the price more than `max_deviation` from the others.
4. Each price counts for exactly as long as it stood in the currency's open time, which without a calendar is the whole period. Closed time never counts for or against a rate, its coverage or any bank, and a booking is `closed` exactly when it has no open time.
5. A rate is exact until it's rounded, and it's rounded once. That goes for buying and selling rates too, so a margin is taken on the exact rate, and never on the rounded one.
6. No rate is booked with too little fresh coverage of the open time, or when both routes have enough and one is more than twice the other.
7. A rate goes through `via` only when direct quotes are too thin. Unless `via` is `home`, rules are accepted only if a pair joins the two, either way round.
8. A bad quote is refused and changes nothing, and it can't bring the feed program down.
9. A quote that's wider than its pair's `max_spread` never counts toward any rate or coverage. Any other is taken just as it would be with no limit, after the same quotes were taken.
10. Neither a calendar nor a margin changes which quotes are taken. A calendar that's always open gives the same reports as none, and a margin changes no booking's outcome, rate, open time or evidence.
11. Buying is never above the rate, selling is never below it, and there's neither without a rate.
12. Running out of memory inside a call never ends the feed program, or loses a report without a `Stopped`.
13. Memory doesn't grow with a period's length, so long as periods are closed on time.

## Other rules

### Quotes
- A quote counts from its stamp, and not from when it arrived. Of two from one bank with the same pair and stamp, the last to arrive counts.
- Names match byte for byte, and a pair is taken only the way round that the rules list it.
- A quote with several faults is refused for the first of these: `unknown_bank`, `unknown_pair`, `bad_price`, `bid_above_ask`, `too_wide`, and then `too_late` or `too_early`.
- Any quote that's taken, even a repeat, can cause time to be added up. Once one has, no other does until as many have been taken as there are banks times pairs, though a `close` still does. A refused quote has no part in that, so if the clock goes back, a `max_spread` can change which late quotes are taken.

### Prices and rates
- With an even number of banks, the median is halfway between the middle two. So if any number of banks split evenly into two distant camps, all of them are strays.
- Limits are compared exactly, and a value that's on one passes. That goes for `max_spread`, `max_deviation`, `min_coverage`, and a route that's exactly twice the other. Reported coverage is rounded down.
- Each of a cross's two averages is taken over just the time when both pairs had a price. Its margin is the booked currency's own, and never that of `via`.
- A period takes one route as a whole, and never mixes direct and crossed prices.
- The two routes are compared each over its own covered time. `routes_disagree` comes before `out_of_range`, and affects no other currency, even one that crosses through the same pairs.
- When a rate is `out_of_range`, the other route isn't tried, and there's no buying or selling rate, even if one of them would fit.
- A bank that has never quoted a pair is reported as stale. Exclusions cover all of the currency's open time, on both routes, whichever was used. A `closed` booking has neither coverage nor exclusions.

### Periods and calendars
- A period includes its start and not its end. The next may start later, but may not overlap it. For daily and monthly rates, use two builders.
- Quotes are taken before a period and while a currency is closed. They age by the clock, and count from the start or the opening for as long as they're fresh. A rate is never carried over.
- A replay takes about as long whatever the order of its quotes, however late its periods are closed, and with a short `max_skew` or many holidays.
- A new builder has no quotes. So to change the rules partway through a period, replay its log from `max_age` and `max_skew` before the period's start.
- All sessions and holidays, even a currency's own, are local by the calendar's one offset. A currency's own holidays close only its own booking, and not another's cross through it.
- A session includes its opening and not its closing, and both are exact to the microsecond. Sessions may meet, so one that runs past midnight is given as two. A holiday closes only the part that's on its own date.
- Sessions and holidays may come in any order. A repeated holiday, or one on a day with no session, is harmless. A repeated session is an overlap.
- Sessions run in every week, even before 1970 and after 9999, where there can be no holidays.

### Refused rules
- The caller sets the limits, and there are no defaults. Age, distance, spread and the number of banks are set for each pair.
- Rules are refused if they list the home currency among those to book, or a currency that no pairs lead home from.
- `max_deviation` and `max_spread` are from 0 to 100%, `min_coverage` is above 0 and at most 100%, and a `margin` is at least 0 and below 100%. `max_age` is above 0, and `max_skew` isn't negative. `min_banks` is from 1 to the number of banks, `per` is at least 1, and `places` is from 0 to 9.
- A calendar has a `utc_offset` from -12 to +14 hours, and at least one session. Each session has a real weekday and times from 0:00 to 24:00, closes after it opens, and overlaps no other. A holiday is a real date from 1970 to 9999, and a currency can have holidays only if there's a calendar.
- Of several faults, the first in this order is reported: names, `via`, the calendar, the period, `min_coverage`, `max_skew`, each pair's limits, and each currency's settings.
- A message names the setting, and the pair or currency that has it. It also gives the value of a bad `via` or holiday.
- The message for a space or control character in a pair's name shows the name in double quotes, as it is, except that a zero byte is written `\0`. A space that isn't ASCII, such as a full-width one, is accepted, and so is any space in a bank's name.

### C++
- Any `Stopped` from `push` or `close` loses that builder, even if the call would only have been refused, and it throws `Stopped` from then on. Other builders carry on, and a `Stopped` from `message`, or from making a builder, loses none.
- A new feature may add a case to `Outcome`, or a field at the end of a struct. A caller that lists every outcome then gets a warning, and one that unpacks every field no longer builds.
- feed.cpp skips, with a warning, a line that's unreadable, refused or has no newline. Such a line doesn't move its time on. It takes the log's end to mean that the banks went silent, and reports on the period that the log ends in.
