// Turns several banks' streaming quotes into one booking rate per currency for each period.
//
// The caller keeps the connections and the clock. It pushes each quote as it comes, and closes each
// period when it's over. Time that no quote can still arrive for is *settled*: it's added to the
// period's totals, and its quotes are forgotten.

part promises

import ./books/agreement {
  tallies_match_ledger, booking_is_right, tally_matches_ledger, describes, remembers,
  survey_is_right, tallies_stay, tally_grows, tally_has_room,
}
import ./books/checks {
  BadRules, check_calendar, check_coverage_and_skew, check_currency, check_names, check_pair_limits,
  check_via,
}
import ./books/ledger {
  Entry, Ledger, no_time_means_never, none_covered, one_entry_more, still_latest,
}
import ./books/path { cross_path, direct_path, step }
import ./books/report { Booking, Outcome, Period, Report }
import ./books/rules { Currency, Rules, all_differ, is_visible }
import ./books/statement {
  exact_rate, has_no_figures, is_booking, is_enough, is_report, margin_is_ignored, same_booking,
  same_report,
}
import ./books/tally { Tally, brackets_rate, follows_coverage }
import ./pricing/market { Market }
import ./pricing/rate { moving_keeps_order }
import ./pricing/tape { Tick }
import ./pricing/units { Amount, Instant, Length, Share, max_amount }

// A quote comes from outside, so its fields take any value, and a bad one is refused. Text that
// wasn't UTF-8 or a Moment out of range would stop a call from C.
pub data Quote {
  bank: [u8],
  pair: [u8],
  // For a bank that gives a single price, these are equal.
  bid: Amount,
  ask: Amount,
  // When the bank gave the quote, in microseconds since 1970 began in UTC.
  stamp_micros: Int,
}

pub table Refusal | reason: Str {
  unknown_bank    | "the bank isn't in the rules"
  unknown_pair    | "the pair isn't in the rules"
  bad_price       | "a price has to be above 0 and at most a billion"
  bid_above_ask   | "the bid is above the ask"
  too_late        | "the stamp is too far behind the feed's clock"
  too_early       | "the stamp is too far ahead of the feed's clock"
  // This is checked before the stamp. It's listed last so that the others keep their numbers in C.
  too_wide        | "the spread is too wide"
}

pub table BadPeriod | reason: Str {
  empty             | "a period has to end after it starts"
  overlapping       | "the next period starts before this one ends"
  not_over          | "quotes for this period may still arrive"
}

pub type Builder {
  rules: Rules,
  min_coverage: Share,
  max_skew: Length,
  // One for each of the rules' pairs.
  markets: List<Market>,
  // One for each of the rules' currencies.
  tallies: List<Tally>,
  period: Period,
  // All time before this is settled.
  settled: Instant = -(1 << 59),
  // The count that `settle_if_due` waits for. It's an i128 so that banks times pairs is proved to
  // fit, since the rules limit neither, and `push` mustn't panic.
  quotes_to_wait: i128 = 0,
  // Every quote that was taken. Only proofs have this, so it takes no memory.
  taken: ProofOnly<List<Entry>> = proof_only([]),
}
  where min_coverage > 0
    and period.start < period.end
    and settled <= period.end.micros()
    and quotes_to_wait >= 0
  claim all_differ(@rules.banks) and all_differ(@rules.pairs.map(pair => pair.name))
  claim every pair in @rules.pairs { is_visible(pair.name) }
  claim @rules.via == @rules.home or step(@rules, @rules.via, @rules.home) is not none
  claim every pair in @rules.pairs {
    if pair.max_spread is some(limit) { 0 <= limit <= 100 }
  }
  claim @min_coverage == @rules.min_coverage and @max_skew == @rules.max_skew.micros()
  // The markets stand for the unsettled time, and the tallies for the period's settled time.
  claim remembers(@markets, @ledger(), @settled)
  claim @tallies.size == @rules.currencies.size
    and every i, tally in @tallies { tally.is_for(@rules, @rules.currencies[i]) }
  claim tallies_match_ledger(
    @tallies,
    @ledger(),
    @period.start.micros(),
    max(@settled, @period.start.micros()),
  )
  claim every method { @rules == old @rules and @settled >= old @settled }
  claim every method { (old @taken).is_prefix_of(@taken) }

spec fn Builder.ledger(self) -> Ledger { Ledger { rules: @rules, entries: @taken } }

// The entry has the quote's own bank, pair, stamp and mid.
spec fn is_entry_for(entry: Entry, quote: Quote, rules: Rules) -> Bool {
  entry.bank < rules.banks.size
    and entry.pair < rules.pairs.size
    and rules.banks[entry.bank].bytes == quote.bank
    and rules.pairs[entry.pair].name.bytes == quote.pair
    and entry.tick.at == quote.stamp_micros
    and entry.tick.mid == quote.bid.units + quote.ask.units
}

// The quote's ask less its bid is more than its pair's limit, as a share of its mid.
spec fn is_wider_than_limit(quote: Quote, rules: Rules) -> Bool {
  spread = quote.ask.units - quote.bid.units
  twice_mid = quote.ask.units + quote.bid.units
  any pair in rules.pairs {
    pair.name.bytes == quote.pair
      and pair.max_spread is some(limit)
      and 20_000 * spread > twice_mid * limit.units
  }
}

// Makes a builder for its first period. Quotes may be pushed before that starts.
export fn Builder.new(rules: Rules, period: Period) -> Builder fails BadRules | BadPeriod {
  claim never panics
  claim terminates
  claim if succeeds { result.rules == rules and result.period == period }
  claim if succeeds {
    result.taken.size == 0 and result.settled == -(1 << 59) and result.quotes_to_wait == 0
  }

  claim if succeeds and rules.calendar is some(calendar) { calendar.is_sound() }
  claim if succeeds {
    every currency in rules.currencies { rules.has_sound_hours(currency) }
  }

  claim if succeeds {
    every currency in rules.currencies {
      if currency.margin is some(margin) { 0 <= margin < 100 }
    }
  }

  // Of several faults, the first in this order is the one that's reported.
  check_names(rules)
  check_via(rules)
  if rules.calendar is some(calendar) { check_calendar(calendar) }
  if period.start >= period.end { fail BadPeriod.empty }
  check_coverage_and_skew(rules)
  for pair in rules.pairs { check_pair_limits(rules, pair) }
  for currency in rules.currencies { check_currency(rules, currency) }

  Builder {
    rules,
    min_coverage: rules.min_coverage,
    max_skew: rules.max_skew.micros(),
    markets: rules.pairs.map(pair => rules.new_market(pair)),
    tallies: rules.currencies.map(currency => Tally.new(rules, currency)),
    period,
  }
}

// Takes in a quote. `now` is the time on the feed's own clock. It's needed because a bank's stamp
// can't be trusted to move time on: one in the wrong time zone would end everyone's period.
export fn Builder.push(edit self, quote: Quote, now: Moment) fails Refusal {
  claim never panics
  claim terminates
  claim succeeds
    == old (@rules.banks.any(name => name.bytes == quote.bank)
      and @rules.pairs.any(pair => pair.name.bytes == quote.pair)
      and 0 < quote.bid <= quote.ask <= 1_000_000_000
      and not is_wider_than_limit(quote, @rules)
      and (quote.stamp_micros - now.micros()).abs() <= @max_skew
      and @settled <= quote.stamp_micros <= 1 << 59)

  claim if fails { identical(self, old self) }
  claim @period == old @period
  claim if succeeds {
    @taken.last() is some(entry)
      and @taken == old @taken + [entry]
      and is_entry_for(entry, quote, @rules)
  }

  // Time isn't settled while a timely quote could still arrive for it.
  claim @settled <= max(old @settled, now.micros() - @max_skew)

  // This is the rule of `settle_if_due`. It says exactly when and how far time is settled, which
  // shows that no calendar, holiday or margin has a part in it.
  spec due = old min(now.micros() - @max_skew, @period.end.micros())
  claim if succeeds {
    if old @quotes_to_wait <= 1 and due - old @settled >= max(settling_step.micros(), @max_skew) {
      @settled == due and @quotes_to_wait == @rules.banks.size * @rules.pairs.size
    } else {
      @settled == old @settled and @quotes_to_wait == max(old @quotes_to_wait - 1, 0)
    }
  }

  @store(@checked_entry(quote, now))
  @settle_if_due(now)
}

// Returns the quote in the form that's stored, or fails with its first fault.
fn Builder.checked_entry(self, quote: Quote, now: Moment) -> Entry fails Refusal {
  bank = @rules.banks.find_where(name => name.bytes == quote.bank) else fail Refusal.unknown_bank
  pair =
    @rules.pairs.find_where(pair => pair.name.bytes == quote.pair) else fail Refusal.unknown_pair
  if not (0 < quote.bid <= max_amount and 0 < quote.ask <= max_amount) { fail Refusal.bad_price }
  if quote.bid > quote.ask { fail Refusal.bid_above_ask }
  if @rules.pairs[pair].is_too_wide(quote.bid, quote.ask) { fail Refusal.too_wide }

  // The second test only matters if the feed's clock has gone back.
  earliest = now.micros() - @max_skew
  if quote.stamp_micros < earliest or quote.stamp_micros < @settled { fail Refusal.too_late }
  if quote.stamp_micros > now.micros() + @max_skew { fail Refusal.too_early }
  at = Instant.of(quote.stamp_micros) else fail Refusal.too_early

  Entry { pair, bank, tick: Tick { at, mid: quote.bid.units + quote.ask.units } }
}

fn Builder.store(edit self, entry: Entry) {
  proved require entry.pair < @rules.pairs.size and entry.bank < @rules.banks.size
  proved require entry.tick.at >= @settled

  claim @taken == old @taken + [entry]

  @markets[entry.pair].add(entry.bank, entry.tick)
  @taken = proof_only(@taken + [entry])

  // The quote isn't stamped in settled time, so the totals still hold.
  proof tallies_stay(
    @tallies,
    (old self).ledger(),
    Ledger { rules: @rules, entries: @taken },
    @period.start.micros(),
    max(@settled, @period.start.micros()),
  )
}

const settling_step = 1s

// Counts a quote that was taken, and may settle the period's time up to `max_skew` before `now`.
// Settling visits every route, and each bank on each pair, quoted or not. So it waits for both of
// these:
// - Enough quotes to share that cost. Since a quote last settled time, as many have to have been
//   taken as there are banks times pairs. A new builder doesn't wait for any.
// - Enough time to settle. That's at least `settling_step`, and at least `max_skew`, which usually
//   leaves room for a clock that goes back.
// `close` waits for neither, and leaves the count alone.
fn Builder.settle_if_due(edit self, now: Moment) {
  if @quotes_to_wait > 0 { @quotes_to_wait -= 1 }

  until = min(now.micros() - @max_skew, @period.end.micros())
  if @quotes_to_wait == 0 and until - @settled >= max(settling_step.micros(), @max_skew) {
    @settle(until)
    @quotes_to_wait = i128(@rules.banks.size) * @rules.pairs.size
  }
}

// Reports on the current period, and moves on to `next`, which may start later than this one ends.
// `now` has to be at least `max_skew` past the end. Quotes that were stamped after the end are kept
// for later periods.
export fn Builder.close(edit self, now: Moment, next: Period) -> Report fails BadPeriod {
  spec closed = old @period

  // The big integers that round a rate multiply and divide by recursion.
  claim never panics except ["deep recursion"]
  claim terminates
  claim succeeds
    == (closed.end <= next.start < next.end and now.micros() - closed.end.micros() >= old @max_skew)

  claim if fails { identical(self, old self) }
  claim if succeeds { result.period == closed and @period == next }
  claim if succeeds { is_report(result, old @ledger(), closed) }
  claim @taken == old @taken and @quotes_to_wait == old @quotes_to_wait

  // No quote can be taken for a period once it's closed.
  claim if succeeds { @settled == closed.end.micros() }
  claim if succeeds {
    every booking in result.bookings { follows_coverage(booking, old @min_coverage) }
  }

  claim if succeeds {
    every booking in result.bookings { brackets_rate(booking) }
  }

  if next.start >= next.end { fail BadPeriod.empty }
  if next.start < @period.end { fail BadPeriod.overlapping }
  if (now - @period.end).micros() < @max_skew { fail BadPeriod.not_over }

  @settle(@period.end.micros())
  report = @report()
  spec ledger = @ledger()
  prove every tally in @tallies { tally.has_banks(@rules.banks.size) }
  for edit tally in @tallies { tally.clear() }

  // The next period starts from nothing.
  prove every tally in @tallies { tally.is_blank(@rules.banks.size) }
  prove every i, tally in @tallies {
    tally_matches_ledger(
      tally,
      ledger,
      @rules.currencies[i],
      next.start.micros(),
      next.start.micros(),
    )
  }

  @period = next
  report
}

fn Builder.report(self) -> Report {
  proved require @settled == @period.end.micros()

  claim is_report(result, @ledger(), @period)
  claim every booking in result.bookings { follows_coverage(booking, @min_coverage) }
  claim every booking in result.bookings { brackets_rate(booking) }

  // No microsecond was counted twice.
  prove every tally in @tallies { tally.fits(@rules) }

  bookings = @tallies.map(tally => tally.booking(@rules, @min_coverage))
  prove every i, booking in bookings {
    is_booking(booking, @ledger(), @rules.currencies[i], @period.start.micros(), @settled)
  } by {
    booking_is_right(
      booking,
      @tallies[i],
      @ledger(),
      @rules.currencies[i],
      @min_coverage,
      @period.start.micros(),
      @settled,
    )
  }

  Report { period: @period, bookings }
}

fn Builder.settle(edit self, until: Instant) {
  require @settled <= until <= @period.end.micros()

  claim @settled == until and @period == old @period and @taken == old @taken

  while @settled < until {
    decreases until - @settled

    @settle_stretch(@next_change(until))
  }
}

// Where the time that's still to be counted begins. Time before the period's start isn't counted,
// though a quote from then may still be fresh.
fn Builder.counted_until(self) -> Instant { max(@settled, @period.start.micros()) }

// Returns when some currency may next open or close, but no later than `limit`.
fn Builder.next_change(self, limit: Instant) -> Instant {
  require @settled < limit

  claim @settled < result <= limit
  claim every tally in @tallies { tally.is_steady(@counted_until(), result) }

  from = @counted_until()
  if limit <= from { return limit }

  var change = limit
  for tally in @tallies { change = tally.next_change(from, change) }
  change
}

// Settles a stretch of time inside which no currency opens or closes.
fn Builder.settle_stretch(edit self, until: Instant) {
  require @settled <= until <= @period.end.micros()
  proved require every tally in @tallies { tally.is_steady(@counted_until(), until) }

  claim @settled == until and @period == old @period and @taken == old @taken

  spec ledger = @ledger()

  from = @counted_until()
  if from < until {
    surveys = @markets.map(market => market.survey(from, until))
    prove every pair, survey in surveys { describes(survey, ledger, pair, from, until) } by {
      survey_is_right(@markets, ledger, @settled, pair, from, until)
    }

    prove every i, tally in @tallies { tally.has_room(surveys, until - from) } by {
      tally_has_room(
        tally,
        surveys,
        ledger,
        @rules.currencies[i],
        @period.start.micros(),
        from,
        until,
      )
    }

    for edit tally in @tallies { tally.record(surveys, from, until) }

    prove every i, tally in @tallies {
      tally_matches_ledger(tally, ledger, @rules.currencies[i], @period.start.micros(), until)
    } by {
      tally_grows(
        (old @tallies)[i],
        tally,
        surveys,
        ledger,
        @rules.currencies[i],
        @period.start.micros(),
        from,
        until,
      )
    }
  }

  for edit market in @markets { market.forget_before(until) }
  @settled = until
}

// Reads a price such as "150.125" exactly. It's none if the text isn't a number, is too large to
// hold, or has a digit other than 0 beyond the ninth decimal place.
export fn read_price(text: [u8]) -> Amount? {
  claim never panics

  Amount.read(try text.utf8())
}

// Says why a quote was refused.
export fn Refusal.message(self) -> Text { @reason }

// Says what's wrong with a period.
export fn BadPeriod.message(self) -> Text { @reason }
