# Reviews

## 7 January 2027, at faf4cfb
I found no wrong answer, lost data or crash. There's one bug, of speed.

### Bug: a month with many pairs takes minutes to replay, where seconds would do
- **Input.** Ten banks and 100 pairs: USD/JPY, and the dollar against 99 other currencies. All 100 currencies are booked through USD, with no calendar or margins. `max_age` is 20 minutes, `max_deviation` 0.50%, `min_banks` 6, `min_coverage` 80% and `max_skew` 2 s, as in README.md. The period is the 31 days from 1,798,729,200 s. A quote comes every 0.6 s, from each bank and pair in turn, so each is renewed every ten minutes. Prices are near 150, and `now` is the stamp. That's 4,464,000 quotes, and then one `close`.
- **Right answer.** About 6 s. That's what the same calls take with only `max_skew` changed, to 10 minutes, and they give the same rates, covered times and exclusions. README.md says to replay the log after a restart or a change of holidays, and gives 6 s for 8 million quotes and under a second for a month.
- **What it did.** It took 138 s of processor time, and 178 s when the machine was busy. With 40 pairs it took 46 s in place of 2.3 s. With 5 banks and 30 pairs, each renewed every minute, it took 42 s in place of 6 s. A live feed keeps up easily, so only a replay is hurt.

### For the owner to decide
NOTES.md or README.md allows each of these, but each could hurt. I ran them all.
1. **Buying and selling often differ from the accountants' spreadsheet.** This is the open question in NOTES.md, and it isn't rare. Of 10,000 random rates from 140 to 160, at 2 places with `half_up` and a 1% margin, 4,917 had a figure that isn't the one worked out from the report's rounded rate.
2. **A cross can be a rate that never stood.** USD/JPY is 150 and EUR/USD 1.12 for half of a period, and they're 160 and 1.05 for the rest. So the euro is 168 yen throughout, but it's booked at 168.18, the product of the two averages. Should a cross average the product instead?
3. **A jump of the feed's clock can book a wrong rate.** The dollar is 150 until 22:00 and 156 after, which is 150.50 for the day. At 22:00, one quote is pushed with its stamp and `now` two hours ahead. The day's last 120 quotes are refused, and it books 150.00, with 91.73% covered. In feed.cpp, one such line an hour ahead closed about 60 one-minute periods, and all the rest of sample.log was refused.
4. **A log that's cut short can book a rate, with no warning.** A day at 150 until 20:00 and 156 after gives 151.00. With its log cut at 20:00, at the end of a line, feed.cpp prints 150.00 with 83.35% covered, just as if the banks had gone silent.
5. **A few bad banks can set the rate.** With five banks and `min_banks` of 2, two stale, two at 15 and one at 150, it books 15.00 with 100% covered.
6. **With no `max_spread`, a placeholder is a price.** A lone bank's 0.0001/150.02 books 75.01.
7. **With `max_spread`, a bank's old price outlives its refused one.** It quotes 150, and a second later 155/165, which is too wide. The minute books 150.00 with 100% covered, and the report shows no exclusion.

Also, README.md writes 1% as `Percent{1'00}`, which invites `Percent{0'50}` for half a percent. C++ reads that as octal, so the margin is 0.40%: at 150.495, buying was 149.89 in place of 149.74. Nothing in the project makes that slip.

### What I tried
All of it went through the C++ header, on a library from `stet build --lib c`.
- 4,000 random feeds of three periods each, against my own model in exact fractions, comparing each refusal and each booking's outcome, figures and evidence. They had inverted pairs, crosses, margins, ties in rounding, calendars, holidays, late closes, gaps between periods, and the extremes of price, `per` and time. All agreed.
- `read_price` on 300,000 texts, against exact arithmetic. All agreed.
- Bad and odd rules, such as a Shift-JIS name and the largest integers, also under valgrind. Four threads at once, 100,000 short-lived threads, small stacks, fibers, and running out of memory. All behaved as README.md says.
- Times for up to 200 banks or 150 pairs, 8 million quotes out of order, and a period of 36,000 years with a calendar.
- feed.cpp on a log that's doubled, overlapping or cut short, on CRLF, tabs, a byte order mark and 50 MB of zeros, and on its own output. README.md's C++ examples print what they say.

## 7 January 2027, a second look, at 8f389bf
I found no wrong rate. There's one bug, which needs memory to run out. The slow replay above is still unfixed.

### Bug: when memory runs out, C++ doesn't always get a `Stopped`, and the whole program can abort
- **Input.** The builder from README.md's "Call it", with a quote from each bank. The process has a memory limit (`ulimit -v 200000`), and the caller has used it all up. Then one of these:
  1. Push a quote with a bid and ask of 0, and pass its refusal to `message`, as README.md and feed.cpp do.
  2. Call `close(end, {end, end + 60s})`, which is 2 s too early.
  3. Call `close(end + 2s, {end, end + 60s})`, which is on time.
- **Right answer.** An exception that the caller can catch. README.md says "If memory runs out, C++ gets a `booking::Stopped`", and rule 7 of NOTES.md says that a bad quote can't bring the feed program down.
- **What it did.** In 1 and 2, it printed `booking: Memory` and died of SIGABRT, inside a `try`. That takes every other builder and connection with it. In 3, it threw `std::bad_alloc`, which a handler for `Stopped` misses.
- **A report can be lost that way too.** I made `malloc` fail just once, at each of the 32 allocations of case 3 in turn. The first 30 gave `Stopped`. The last two gave `std::bad_alloc`, with the period already closed, so its rate of 150.26 was gone. Trying again was refused with "the next period starts before this one ends".

All of this needs `malloc` to fail, as it does under such a limit. Without one, Linux is likelier to kill the process first.

### For the owner to decide
README.md or NOTES.md allows each of these or says nothing of it, but each could hurt. I ran them all.
1. **A pair that's quoted per 100 books a rate that's 100 times off.** Pairs have no `per`, and the two routes are never compared. With USD/JPY at 150, USD/KRW at 1368 and JPY/KRW at 912 (won per 100 yen), 100 won is booked at 0.11, direct. Both routes show 100% covered, and the cross would have given 10.96. Should routes that far apart be flagged?
2. **A gap in the middle of a period can still book a rate.** A day at 150, with 156 from 9:00 to 13:00, gives 151.00. With those four hours missing from the log, feed.cpp books 150.00 with 83.35% covered, and blames the banks as stale. A restart with no replay does the same: January over Tokyo hours, begun again on the 6th, books 150.00 in place of 150.86, with 85.71% covered.
3. **Banks whose feeds are frozen outvote a live one.** Two keep repeating 150 with new stamps, while the third quotes 153. It books 150.00 with 100% covered, and names the live bank as the stray.
4. **One bad bank of two leaves no rate,** even with `min_banks` of 1. With quotes of 150 and 15, both are strays. README.md's first example has two banks.
5. **The rate depends on which way round a pair is listed.** JPY/KRW at 8 and then 10, for half a period each, books 100 won at 11.11. The same prices as KRW/JPY, 0.125 and 0.1, book 11.25.
6. **A pair that no route uses is accepted in silence.** With "EUR/JPY " (a trailing space) in both the rules and the feed, its quote of 163 is taken and never counts. The euro is booked at 162.00 by the cross, with no direct evidence.
7. **A `Stopped` builder never gives its memory back.** One that filled the limit above with a backlog still held 189 MB after it was destroyed, and a new one stopped after 256 quotes. So the replay needs a new process, which README.md doesn't say.

### What I tried
The first review used `stet build`. All of this used README.md's `stet release --lib c`, which passed, as did the C++ tests and the sample feed on that build.
- 1,500 large random feeds, with 4.7 million quotes, against my own model in exact fractions, comparing each refusal and each whole report. They had up to 130 banks, Japanese names, backlogs of thousands of quotes from one bank in any order, equal stamps, a clock that goes back, early and late closes, and up to 41 sessions a day. Periods crossed 1970 and the ends of February 2028 and 2100. All agreed.
- Failing each allocation in turn, once and for good, in making a builder, `push`, `close` and `message`, and then a real memory limit. That found the bug.
- A caller in two source files with a global builder, a `fork`, timer signals and a changed floating-point mode. One thread closed periods while two pushed and a fourth gave bad rules. It was clean as C++17, 20 and 23, with link-time optimization, linked statically, and under the thread, address and undefined-behavior sanitizers.
- Two years of one-minute periods, with refused quotes and closes among them. Memory and speed stayed flat.
- feed.cpp with a start before and after its log, with short periods, and with the banks' logs joined end to end. It warned of each line that it refused.
