// What an accountant relies on, across several calls. Nothing calls these: they're here to be
// proved.

part of booking

// No rate is booked for a period in which no quote was ever fresh.
pub proof fn no_rate_without_quotes(report: Report, ledger: Ledger, period: Period) {
  require is_report(report, ledger, period),
    period.start < period.end,
    ledger.rules.min_coverage > 0
  require every entry in ledger.entries {
    entry.tick.at >= period.end.micros()
      or (ledger.rules.pairs.get(entry.pair) is some(pair)
        and entry.tick.at + pair.max_age.micros() <= period.start.micros())
  }

  claim every booking in report.bookings {
    booking.outcome == if booking.open > 0s { Outcome.too_thin } else { :closed }
  }

  from = period.start.micros()
  to = period.end.micros()
  prove every currency in ledger.rules.currencies {
    every pair in 0..ledger.rules.pairs.size {
      every partner in 0..ledger.rules.pairs.size {
        ledger.covered(currency, pair, partner, from, to) == 0
      }
    }
  } by {
    none_covered(ledger, currency, pair, partner, from, to)
  }
}

// Whichever route a rate is booked by, no route with enough coverage gives more than twice as much
// as another.
pub proof fn no_rate_is_contradicted(report: Report, ledger: Ledger, period: Period, i: Int) {
  require is_report(report, ledger, period), 0 <= i < report.bookings.size

  spec booking = report.bookings[i]
  spec currency = ledger.rules.currencies[i]
  spec from = period.start.micros()
  spec to = period.end.micros()
  claim if (booking.outcome is :direct(_) | :cross(_) or not has_no_figures(booking))
      and direct_path(ledger.rules, currency.code) is some(direct)
      and cross_path(ledger.rules, currency.code) is some(cross)
      and is_enough(ledger, currency, direct, from, to)
      and is_enough(ledger, currency, cross, from, to) {
    (top, bottom) = exact_rate(ledger, currency, direct, from, to)
    (cross_top, cross_bottom) = exact_rate(ledger, currency, cross, from, to)
    top * cross_bottom <= 2 * cross_top * bottom and cross_top * bottom <= 2 * top * cross_bottom
  }
}

// A quote that's wider than its pair's limit leaves no trace on any report, now or later.
pub fn wide_quote_leaves_no_trace(builder: Builder, quote: Quote, now: Moment) -> ProofOnly<Bool> {
  claim if is_wider_than_limit(quote, builder.rules) { result }

  var offered = copy builder
  _ = is_taken(edit offered, quote, now)
  proof_only(identical(offered, builder))
}

// If one side of a quote is a placeholder, the other is the real price. So a quote that's taken has
// its mid within half the limit of each side. Whatever the limit, its bid is at least a third of
// its ask.
pub fn pulled_side_is_refused(take builder: Builder, quote: Quote, now: Moment) -> Bool {
  spec bid = quote.bid.units
  spec ask = quote.ask.units

  claim every pair in old builder.rules.pairs {
    if result and pair.name.bytes == quote.pair and pair.max_spread is some(limit) {
      40_000 * bid >= (bid + ask) * (20_000 - limit.units)
        and 40_000 * ask <= (bid + ask) * (20_000 + limit.units)
        and ask <= 3 * bid
    }
  }

  var offered = builder
  is_taken(edit offered, quote, now)
}

// Unless `via` is `home`, no cross is silently off: each currency that has a pair with `via` has a
// cross in every report in which it has open time.
pub proof fn no_cross_is_off(builder: Builder, report: Report, period: Period) {
  spec rules = builder.rules

  require is_report(report, builder.ledger(), period), rules.via != rules.home

  claim every i, currency in rules.currencies {
    if step(rules, currency.code, rules.via) is not none and report.bookings[i].open > 0s {
      report.bookings[i].cross is not none
    }
  }
}

// `with_repeat` has all of the ledger's quotes and one more, at `place`, which says nothing new.
spec fn has_idle_repeat(with_repeat: Ledger, ledger: Ledger, place: Int, period: Period) -> Bool {
  repeat = with_repeat.entries.get(place) else return false
  pair = ledger.rules.pairs.get(repeat.pair) else return false

  // At its stamp, the bank's quote was still standing, with the same mid.
  is_repeat = ledger.mid(repeat.pair, repeat.bank, repeat.tick.at) == repeat.tick.mid

  // For as much of the period as it's fresh, the bank would have been fresh without it.
  is_idle = every now in period.start.micros()..period.end.micros() {
    if repeat.tick.at <= now < repeat.tick.at + pair.max_age.micros() {
      ledger.mid(repeat.pair, repeat.bank, now) is not none
    }
  }

  with_repeat.rules == ledger.rules
    and with_repeat.entries.without(place) == ledger.entries
    and is_repeat
    and is_idle
}

// Two builders whose quotes differ by such a repeat give the same report, whenever it arrived, and
// however each was settled.
pub fn repeat_changes_no_report(
  take plain: Builder,
  take repeated: Builder,
  place: Int,
  now: Moment,
  next: Period,
) -> ProofOnly<Bool> {
  claim if succeeds { result }

  spec period = plain.period
  spec ledger = plain.ledger()
  spec with_repeat = repeated.ledger()
  spec applies = repeated.period == period and has_idle_repeat(with_repeat, ledger, place, period)

  var first = plain, second = repeated
  report = first.close(now, next)
  other = second.close(now, next)
  prove if applies { report == other } by {
    repeat_is_alike(with_repeat, ledger, place, period)
    same_report(report, other, ledger, with_repeat, period)
  }

  proof_only(if applies { report == other })
}

// Unless the feed's clock goes back, one quote can't get the next refused, or let it in.
pub fn repeat_refuses_no_other(
  builder: Builder,
  repeat: Quote,
  then: Moment,
  quote: Quote,
  now: Moment,
) -> Bool {
  claim if then <= now { result }

  var plain = copy builder, repeated = copy builder
  _ = is_taken(edit repeated, repeat, then)
  is_taken(edit plain, quote, now) == is_taken(edit repeated, quote, now)
}

fn is_taken(edit builder: Builder, quote: Quote, now: Moment) -> Bool {
  builder.push(quote, now) catch _ { return false }
  true
}

proof fn repeat_is_alike(with_repeat: Ledger, ledger: Ledger, place: Int, period: Period) {
  require has_idle_repeat(with_repeat, ledger, place, period)

  claim ledger.is_alike(with_repeat, period.start.micros(), period.end.micros())

  repeat = with_repeat.entries[place]
  prove every pair in 0..ledger.rules.pairs.size {
    every bank in 0..ledger.rules.banks.size {
      every now in period.start.micros()..period.end.micros() {
        ledger.mid(pair, bank, now) == with_repeat.mid(pair, bank, now)
      }
    }
  } by {
    one_entry_more(with_repeat.entries, place, pair, bank, now)
    still_latest(ledger.entries, pair, bank, repeat.tick.at, now)
  }
}

// A booking is closed exactly when its currency was open at no instant of the period. Without a
// calendar, all of the period is open.
pub proof fn closed_means_never_open(report: Report, ledger: Ledger, period: Period, i: Int) {
  require is_report(report, ledger, period),
    period.start < period.end,
    0 <= i < report.bookings.size

  spec booking = report.bookings[i]
  spec currency = ledger.rules.currencies[i]
  claim (booking.outcome is :closed) == every now in period.start.micros()..period.end.micros() {
    not ledger.rules.is_open(currency, now)
  }

  claim (booking.outcome is :closed) == (booking.open == 0s)
  claim if booking.outcome is :closed { booking.direct is none and booking.cross is none }
  claim if ledger.rules.calendar is none { booking.open == period.end - period.start }

  no_time_means_never(ledger.rules, currency, period.start.micros(), period.end.micros())
}

// Whatever the banks say while a currency is closed, or however silent they are, its booking is the
// same.
pub proof fn closed_time_never_counts(
  report: Report,
  other: Report,
  a: Ledger,
  b: Ledger,
  period: Period,
  i: Int,
) {
  require is_report(report, a, period), is_report(other, b, period)
  require a.rules == b.rules, 0 <= i < report.bookings.size
  require every pair in 0..a.rules.pairs.size {
    every bank in 0..a.rules.banks.size {
      every now in period.start.micros()..period.end.micros() {
        if a.rules.is_open(a.rules.currencies[i], now) {
          a.mid(pair, bank, now) == b.mid(pair, bank, now)
        }
      }
    }
  }

  claim report.bookings[i] == other.bookings[i]

  same_booking(
    report.bookings[i],
    other.bookings[i],
    a,
    b,
    a.rules.currencies[i],
    period.start.micros(),
    period.end.micros(),
  )
}

// On the same quotes, a calendar that's open throughout a period gives the same report as none.
pub proof fn always_open_is_no_calendar(
  report: Report,
  other: Report,
  a: Ledger,
  b: Ledger,
  period: Period,
) {
  require is_report(report, a, period), is_report(other, b, period)
  require b.rules == Rules { ..a.rules, calendar: none }, b.entries == a.entries
  require every currency in a.rules.currencies {
    every now in period.start.micros()..period.end.micros() { a.rules.is_open(currency, now) }
  }

  claim report == other

  prove every i, booking in report.bookings { booking == other.bookings[i] } by {
    same_booking(
      booking,
      other.bookings[i],
      a,
      b,
      a.rules.currencies[i],
      period.start.micros(),
      period.end.micros(),
    )
  }
}

// On the same quotes, a currency's booking is the same apart from its buying and selling rates,
// whatever margins it and the other currencies have.
pub proof fn margin_changes_nothing_else(
  report: Report,
  other: Report,
  a: Ledger,
  b: Ledger,
  period: Period,
  i: Int,
) {
  require is_report(report, a, period), is_report(other, b, period)
  require b.rules == Rules { ..a.rules, currencies: b.rules.currencies }, b.entries == a.entries
  require 0 <= i < min(report.bookings.size, other.bookings.size)

  spec plain = Currency { ..a.rules.currencies[i], margin: none }

  require plain == Currency { ..b.rules.currencies[i], margin: none }

  claim without_figures(report.bookings[i]) == without_figures(other.bookings[i])

  from = period.start.micros()
  to = period.end.micros()
  margin_is_ignored(report.bookings[i], a, a.rules.currencies[i], from, to)

  // The other booking is also the one for `plain`, and there's only one such booking.
  margin_is_ignored(other.bookings[i], b, b.rules.currencies[i], from, to)
  same_booking(
    without_figures(report.bookings[i]),
    without_figures(other.bookings[i]),
    a,
    b,
    plain,
    from,
    to,
  )
}

spec fn without_figures(booking: Booking) -> Booking {
  Booking { ..booking, buying: none, selling: none }
}

// With a margin of 0, both figures are the rate, in value and in text.
pub proof fn zero_margin_gives_the_rate(report: Report, ledger: Ledger, period: Period, i: Int) {
  require is_report(report, ledger, period), 0 <= i < report.bookings.size

  spec booking = report.bookings[i]
  spec currency = ledger.rules.currencies[i]
  claim if currency.margin == 0 and booking.outcome is :direct(rate) | :cross(rate) {
    booking.buying == rate and booking.selling == rate
  }

  from = period.start.micros()
  to = period.end.micros()
  if direct_path(ledger.rules, currency.code) is some(path) {
    moving_keeps_order(exact_rate(ledger, currency, path, from, to), 0, ledger.rules.rounding)
  }

  if cross_path(ledger.rules, currency.code) is some(path) {
    moving_keeps_order(exact_rate(ledger, currency, path, from, to), 0, ledger.rules.rounding)
  }
}

// The builders have taken the same quotes and got equally far, under any calendars, holidays and
// margins. Two new ones with the same banks, pairs, `max_skew` and period are in step.
spec fn are_in_step(a: Builder, b: Builder) -> Bool {
  a.rules.banks == b.rules.banks
    and a.rules.pairs == b.rules.pairs
    and a.max_skew == b.max_skew
    and a.period == b.period
    and a.settled == b.settled
    and a.quotes_to_wait == b.quotes_to_wait
    and a.taken == b.taken
}

// A calendar or a margin never changes which quotes are taken: builders that are in step both take
// a quote or both refuse it, and are then still in step.
pub fn calendar_or_margin_refuses_no_quote(
  a: Builder,
  b: Builder,
  quote: Quote,
  now: Moment,
) -> ProofOnly<Bool> {
  claim if are_in_step(a, b) { result }

  var first = copy a, second = copy b
  is_same = is_taken(edit first, quote, now) == is_taken(edit second, quote, now)
  proof_only(is_same and are_in_step(first, second))
}

// Nor does closing a period put them out of step.
pub fn calendar_or_margin_refuses_no_close(
  a: Builder,
  b: Builder,
  now: Moment,
  next: Period,
) -> ProofOnly<Bool> {
  claim if are_in_step(a, b) { result }

  var first = copy a, second = copy b
  is_same = moves_on(edit first, now, next) == moves_on(edit second, now, next)
  proof_only(is_same and are_in_step(first, second))
}

fn moves_on(edit builder: Builder, now: Moment, next: Period) -> Bool {
  _ = builder.close(now, next) catch _ { return false }
  true
}
