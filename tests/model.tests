// Compares the builder with a slow model that's written from the spec and NOTES.md. The model keeps
// every quote, looks at every beat of a period separately, and works in fractions. It calls none of
// the library's code.

import big
import random
import time
import /booking { Builder, Quote }
import /books/calendar { Calendar, Holiday, Session }
import /books/report { Booking, Evidence, Exclusion, Period, Rate }
import /books/rules { Currency, Pair, Rules }
import /pricing/rate { Rounding }
import /pricing/units { Amount, Percent }

// In a run, everything happens on a beat, so nothing changes between two of them. The long beats
// make the builder settle partway through a period, and the odd ones need every microsecond. With
// the last two, a period spans days.
const beat_lengths = [250ms, 250_001us, 333_337us, 1us, 7us, 90m, 6h]

// The bottom is always positive.
data Fraction { top: big.Integer, bottom: big.Integer }

fn ratio(top: Int, bottom: Int) -> Fraction {
  Fraction { top: big.Integer.from_int(top), bottom: big.Integer.from_int(bottom) }
}

fn Fraction.plus(self, other: Fraction) -> Fraction {
  Fraction {
    top: @top.mul(other.bottom).add(other.top.mul(@bottom)),
    bottom: @bottom.mul(other.bottom),
  }
}

fn Fraction.times(self, other: Fraction) -> Fraction {
  Fraction { top: @top.mul(other.top), bottom: @bottom.mul(other.bottom) }
}

fn Fraction.is_below(self, other: Fraction) -> Bool {
  @top.mul(other.bottom).compare(other.top.mul(@bottom)) < 0
}

fn Fraction.rounded(self, rounding: Rounding) -> Int {
  floor = @top.div_rem_floor(@bottom)?.quotient.to_int() else panic("the sample rates are small")
  half = ratio(2 * floor + 1, 2)
  goes_up = match rounding {
    :down => false
    :up => ratio(floor, 1).is_below(self)
    :half_up => not @is_below(half)
    :half_even => half.is_below(self) or (not @is_below(half) and floor % 2 == 1)
  }

  floor + Int(goes_up)
}

fn middle(values: [Fraction]) -> Fraction {
  var sorted = copy values
  sorted.sort_with((a, b) => a.is_below(b))
  half = sorted.size / 2
  if sorted.size % 2 == 1 {
    sorted[half]
  } else {
    sorted[half - 1].plus(sorted[half]).times(ratio(1, 2))
  }
}

// A quote as the feed logs it.
data Logged { bank: Text, pair: Text, bid: Amount, ask: Amount, stamp: Moment }

fn is_too_wide(rules: Rules, quote: Logged) -> Bool {
  limit = rules.pairs.first_where(pair => pair.name == quote.pair)?.max_spread else return false
  mid = ratio(quote.bid.units + quote.ask.units, 2)
  mid.times(ratio(limit.units, 10_000)).is_below(ratio(quote.ask.units - quote.bid.units, 1))
}

// One pair at one beat.
data Snapshot { price: Fraction?, stale: List<Text>, stray: List<Text> }

fn snapshot(rules: Rules, log: [Logged], pair: Pair, now: Moment) -> Snapshot {
  var fresh = Map<Text, Fraction>(), stale = List<Text>(), stray = List<Text>()
  for bank in rules.banks {
    own = log.filter(quote => quote.bank == bank and quote.pair == pair.name and quote.stamp <= now)
    if own.sorted_by(quote => quote.stamp).last() is some(quote)
        and now - quote.stamp < pair.max_age {
      fresh[bank] = ratio(quote.bid.units + quote.ask.units, 2_000_000_000)
    } else {
      stale.push(bank)
    }
  }

  var counted = List<Fraction>()
  for bank, mid in fresh {
    center = middle(fresh.values())
    lowest = center.times(ratio(10_000 - pair.max_deviation.units, 10_000))
    highest = center.times(ratio(10_000 + pair.max_deviation.units, 10_000))
    if mid.is_below(lowest) or highest.is_below(mid) { stray.push(bank) } else { counted.push(mid) }
  }

  Snapshot {
    price: if counted.size >= pair.min_banks { middle(counted) } else { none },
    stale,
    stray,
  }
}

fn is_open(rules: Rules, currency: Currency, now: Moment) -> Bool {
  calendar = rules.calendar else return true
  local = now + calendar.utc_offset
  date = time.date(local)
  clock = local - date.start_of_day()
  today = Holiday { year: date.year, month: date.month, day: date.day }
  calendar.sessions.any(
    session => session.weekday == date.weekday() and session.opens <= clock < session.closes
  )
    and not calendar.holidays.has(today)
    and not currency.holidays.has(today)
}

// `rate` is there if the coverage is enough.
data Attempt { evidence: Evidence, rate: Fraction? }

// Tries the route through the currencies in `path`, over the beats that begin at the times in
// `open`. Returns none if one of its pairs isn't quoted.
fn attempt(rules: Rules, log: [Logged], open: [Moment], beat: Duration, path: [Text]) -> Attempt? {
  beats = open.size
  var pairs = List<Pair>()
  for i in 1..path.size {
    pairs.push(
      try rules.pairs.first_where(
        pair => [path[i - 1], path[i]].all(code => pair.name.contains(code))
      )
    )
  }

  legs = pairs.map(pair => open.map(now => snapshot(rules, log, pair, now)))
  shared = List.filled_by(beats, n => n).filter(n => legs.all(leg => leg[n].price is not none))

  var rate = ratio(1, 1), exclusions = List<Exclusion>()
  for i, leg in legs {
    var mean = ratio(0, 1)
    for price in shared.filter_map(n => leg[n].price) {
      mean = mean.plus(price.times(ratio(1, shared.size)))
    }

    is_as_quoted = pairs[i].name.starts_with(path[i])
    rate =
      rate.times(if is_as_quoted { mean } else { Fraction { top: mean.bottom, bottom: mean.top } })

    for bank in rules.banks {
      stale = beat * leg.count(each_beat => each_beat.stale.has(bank))
      stray = beat * leg.count(each_beat => each_beat.stray.has(bank))
      if stale + stray > 0s {
        exclusions.push(Exclusion { bank, pair: pairs[i].name, stale, stray })
      }
    }
  }

  is_thin = ratio(shared.size, beats).is_below(ratio(rules.min_coverage.units, 10_000))
  Attempt {
    evidence: Evidence {
      pairs: pairs.map(pair => pair.name),
      covered: beat * shared.size,
      coverage: Percent.units(10_000 * shared.size / beats),
      exclusions,
    },
    rate: if is_thin { none } else { rate },
  }
}

fn written(digits: Int, places: Int) -> Text {
  if places == 0 { return "{digits}" }
  "{digits / 10.pow(places)}.{(digits % 10.pow(places)).zero_pad(places)}"
}

// The buying or selling rate, which is that many ten-thousandths of the exact rate.
fn figure(exact: Fraction, share: Int, currency: Currency, rounding: Rounding) -> Rate? {
  moved = exact.times(ratio(share, 10_000))
  digits = moved.times(ratio(currency.per * 10.pow(currency.places), 1)).rounded(rounding)
  if digits == 0 or digits > 10.pow(9 + currency.places) { return none }
  Rate {
    value: Amount.units(digits * 10.pow(9 - currency.places)),
    text: written(digits, currency.places),
  }
}

fn expect_as_modeled(
  booking: Booking,
  rules: Rules,
  log: [Logged],
  period: Period,
  beat: Duration,
  currency: Currency,
) {
  open = List
    .filled_by((period.end - period.start) / beat, n => period.start + beat * n)
    .filter(now => is_open(rules, currency, now))
  expect booking.currency == currency.code and booking.per == currency.per
  expect booking.open == beat * open.size
  if open.is_empty() {
    expect booking.outcome == :closed and booking.direct is none and booking.cross is none
    expect booking.buying is none and booking.selling is none
    return
  }

  direct = attempt(rules, log, open, beat, [currency.code, rules.home])
  cross = if currency.code == rules.via or rules.via == rules.home {
    none
  } else {
    attempt(rules, log, open, beat, [currency.code, rules.via, rules.home])
  }

  expect booking.direct == direct?.evidence and booking.cross == cross?.evidence

  if direct?.rate is some(one)
      and cross?.rate is some(other)
      and (one.plus(one).is_below(other) or other.plus(other).is_below(one)) {
    expect booking.outcome == :routes_disagree
    expect booking.buying is none and booking.selling is none
    return
  }

  exact = direct?.rate else cross?.rate
  if exact is some(rate) {
    digits = rate.times(ratio(currency.per * 10.pow(currency.places), 1)).rounded(rules.rounding)
    if digits == 0 {
      expect booking.outcome == :out_of_range
    } else {
      expect booking.outcome is :direct(booked) | :cross(booked)
        and booked.value.units == digits * 10.pow(9 - currency.places)
        and booked.text == written(digits, currency.places)

      expect (booking.outcome is :direct(_)) == (direct?.rate is not none)
    }
  } else {
    expect booking.outcome == :too_thin
  }

  if exact is some(rate) and booking.outcome != :out_of_range and currency.margin is some(margin) {
    expect booking.buying == figure(rate, 10_000 - margin.units, currency, rules.rounding)
    expect booking.selling == figure(rate, 10_000 + margin.units, currency, rules.rounding)
  } else {
    expect booking.buying is none and booking.selling is none
  }
}

const usual_prices: List<(Text, Amount)> = [
  ("USD/JPY", 150),
  ("EUR/JPY", 163),
  ("EUR/USD", 1.08),
  ("JPY/KRW", 9.1),
  ("USD/KRW", 1370),
]

// One pair is quoted in the wrong unit. Twice and half the price are on the edge of disagreeing.
fn prices_with_wrong_unit(edit rng: random.Rng) -> List<(Text, Amount)> {
  var prices = copy usual_prices
  edit wrong = prices[rng.below(prices.size)]
  wrong.1 = Amount.units(wrong.1.units * [1, 50, 200, 10_000][rng.below(4)] / 100)
  prices
}

// Each is a home currency, and one to go through. The last asks for no crosses.
const houses: List<(Text, Text)> = [
  ("JPY", "USD"),
  ("JPY", "EUR"),
  ("USD", "JPY"),
  ("EUR", "JPY"),
  ("KRW", "USD"),
  ("JPY", "JPY"),
]

fn random_margin(edit rng: random.Rng) -> Percent? {
  match rng.below(5) {
    0 => none
    1 => Percent.units(0)
    2 => Percent.units(9999)
    else => Percent.units(rng.below(10_000))
  }
}

fn random_rules(edit rng: random.Rng, beat: Duration) -> Rules {
  bank_count = rng.between(1, 7)
  (home, via) = houses[rng.below(houses.size)]
  Rules {
    home,
    via,
    banks: List.filled_by(bank_count, n => "bank {n}"),
    pairs: usual_prices.map(((name, _)) => Pair {
      name,
      max_age: beat * rng.between(1, 16),
      max_deviation: Percent.units(10 * rng.below(8)),
      min_banks: rng.between(1, if rng.chance(0.7) { min(bank_count, 3) } else { bank_count }),
      max_spread: if rng.chance(0.5) { none } else { Percent.units(10 * rng.below(20)) },
    }),
    currencies: ["USD", "EUR", "KRW", "JPY"].filter(code => code != home).map(code => Currency {
      code: Text(code),
      per: if rng.chance(0.5) { 1 } else { 100 },
      places: rng.below(10),
      margin: random_margin(edit rng),
    }),
    min_coverage: if rng.chance(0.5) {
      Percent(10 * rng.between(1, 10))
    } else {
      Percent.units(rng.between(1, 10_000))
    },
    rounding: Rounding.all[rng.below(4)],
    max_skew: beat * rng.below(6),
  }
}

// Gives the rules a calendar whose sessions open and close on beats, and returns a local midnight
// for the run to be around.
fn add_calendar(edit rules: Rules, edit rng: random.Rng, beat: Duration) -> Moment {
  date = time.Date.from_day_number(if rng.chance(0.2) { 0 } else { rng.below(2_900_000) })
  utc_offset = 15m * rng.between(-48, 56)

  // Each beat from the run's start may be in a session, for up to a week.
  var sessions = List<Session>(), was_open = false
  for n in -20..min(120, 168h / beat - 20) {
    local = date.start_of_day() + beat * n
    today = time.date(local)
    opens = local - today.start_of_day()
    is_in_session = rng.chance(if was_open { 0.85 } else { 0.3 })
    if is_in_session and was_open and opens > 0s and rng.chance(0.8) {
      sessions[sessions.size - 1].closes += beat
    } else if is_in_session {
      sessions.push(Session { weekday: today.weekday(), opens, closes: opens + beat })
    }

    was_open = is_in_session
  }

  rng.shuffle(edit sessions)
  if not sessions.is_empty() {
    rules.calendar = Calendar { utc_offset, sessions, holidays: random_holidays(edit rng, date) }
    for edit currency in rules.currencies { currency.holidays = random_holidays(edit rng, date) }
  }

  date.start_of_day() - utc_offset
}

fn random_holidays(edit rng: random.Rng, near: time.Date) -> List<Holiday> {
  List
    .filled_by(rng.below(4), _ => near.plus_days(rng.between(-5, 10)))
    .filter_map(date => date)
    .filter(date => date.year >= 1970)
    .map(date => Holiday { year: date.year, month: date.month, day: date.day })
}

// Prices are mostly on a coarse grid, so that there are ties. Some spreads are near the limits, and
// some stamps are too far from `now`.
fn random_quote(
  edit rng: random.Rng,
  rules: Rules,
  prices: [(Text, Amount)],
  now: Moment,
  beat: Duration,
) -> Logged {
  (pair, usual) = prices[rng.below(prices.size)]
  bid = Amount.units(
    usual.units / 1000 * if rng.chance(0.1) { 1100 } else { rng.between(997, 1003) }
  )
  widest = if rng.chance(0.2) { usual.units / 50 } else { 100_000 }
  spread = Amount.units(if rng.chance(0.5) { 0 } else { rng.below(widest) })
  reach = rules.max_skew / beat + 1
  stamp = now + beat * rng.between(-reach, reach)
  Logged { bank: rules.banks[rng.below(rules.banks.size)], pair, bid, ask: bid + spread, stamp }
}

fn random_period(edit rng: random.Rng, after: Moment, beat: Duration) -> Period {
  start = after + beat * if rng.chance(0.5) { 0 } else { rng.below(12) }
  Period { start, end: start + beat * rng.between(1, 24) }
}

// Runs three periods, and returns their bookings.
fn run_against_model(
  seed: Int,
  has_calendar: Bool = false,
  has_wrong_unit: Bool = false,
) -> List<Booking> {
  var rng = random.new(seed)
  beat = beat_lengths[rng.below(beat_lengths.size)]
  var rules = random_rules(edit rng, beat)
  origin = if has_calendar { add_calendar(edit rules, edit rng, beat) } else { Moment.epoch() }
  prices = if has_wrong_unit { prices_with_wrong_unit(edit rng) } else { usual_prices }
  var now = origin - beat * 20, period = random_period(edit rng, now, beat)
  var builder = Builder.new(rules, period), log = List<Logged>(), bookings = List<Booking>()
  for _ in 0..3 {
    closing_time = period.end + rules.max_skew + beat * rng.below(6)
    while now < closing_time {
      for _ in 0..rng.below(3 * rules.banks.size) {
        quote = random_quote(edit rng, rules, prices, now, beat)
        is_taken = push(edit builder, quote, now)
        is_timely = (quote.stamp - now).abs() <= rules.max_skew
        expect is_taken == (is_timely and not is_too_wide(rules, quote))
        if is_taken { log.push(quote) }
      }

      now += beat
    }

    next = random_period(edit rng, period.end, beat)
    report = builder.close(now, next)
    expect report.period == period and report.bookings.size == rules.currencies.size
    for i, booking in report.bookings {
      expect_as_modeled(booking, rules, log, period, beat, rules.currencies[i])
      bookings.push(booking)
    }

    period = next
  }

  bookings
}

fn push(edit builder: Builder, logged: Logged, now: Moment) -> Bool {
  quote = Quote {
    bank: logged.bank.bytes,
    pair: logged.pair.bytes,
    bid: logged.bid,
    ask: logged.ask,
    stamp_micros: logged.stamp.micros(),
  }

  builder.push(quote, now) catch _ { return false }
  true
}

test "every report agrees with the model" (seed: Int) {
  set_time_limit(120s)
  _ = run_against_model(seed)
}

test "every report agrees with the model, under a calendar" (seed: Int) {
  set_time_limit(120s)
  _ = run_against_model(seed, has_calendar: true)
}

test "every report agrees with the model, when a pair has the wrong unit" (
  seed: Int,
  has_calendar: Bool,
) {
  set_time_limit(120s)
  _ = run_against_model(seed, has_calendar, has_wrong_unit: true)
}

test "the random runs with a wrong unit often have routes that disagree" {
  set_time_limit(120s)
  outcomes = List
    .filled_by(80, seed => run_against_model(seed, has_wrong_unit: true))
    .flat_map(run => run.map(booking => booking.outcome))
  expect outcomes.count(outcome => outcome is :routes_disagree) >= 10
}

test "the random runs reach every other outcome, with and without each figure" {
  set_time_limit(120s)
  bookings = List.filled_by(40, seed => run_against_model(seed)).flat_map(run => run)
  outcomes = bookings.map(booking => booking.outcome)
  expect outcomes.count(outcome => outcome is :direct(_)) >= 50
  expect outcomes.count(outcome => outcome is :cross(_)) >= 10
  expect outcomes.count(outcome => outcome is :too_thin) >= 50
  expect outcomes.has(:out_of_range)
  expect bookings.count(booking => booking.outcome is :direct(_) and booking.buying is not none)
    >= 30
  expect bookings.count(booking => booking.outcome is :cross(_) and booking.buying is not none) >= 5
  expect bookings.any(booking => booking.outcome is :direct(_) and booking.selling is none)
  expect bookings.any(booking => booking.buying is none and booking.selling is not none)
}

test "the random runs under a calendar are often open, and often closed" {
  set_time_limit(120s)
  outcomes = List
    .filled_by(40, seed => run_against_model(seed, has_calendar: true))
    .flat_map(run => run.map(booking => booking.outcome))
  expect outcomes.count(outcome => outcome is :direct(_)) >= 50
  expect outcomes.count(outcome => outcome is :cross(_)) >= 10
  expect outcomes.count(outcome => outcome is :too_thin) >= 50
  expect outcomes.count(outcome => outcome is :closed) >= 30
}
