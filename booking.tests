import random
import ./books/report { Exclusion, Outcome }
import ./books/samples { tokyo_rules }
import ./tests/house { rate }

// The rules have quotes go stale after 60 seconds, and need two banks for 80% of a period.

fn at(second: Int) -> Moment { Moment.from_seconds(1_800_000_000 + second) }
fn seconds(start: Int, end: Int) -> Period { Period { start: at(start), end: at(end) } }
fn first_minute() -> Builder { Builder.new(tokyo_rules(), seconds(0, 60)) }

fn quote_of(bank: Str, pair: Str, price: Amount, second: Int) -> Quote {
  Quote {
    bank: bank.bytes,
    pair: pair.bytes,
    bid: price,
    ask: price,
    stamp_micros: at(second).micros(),
  }
}

fn Builder.quote(edit self, bank: Str, pair: Str, price: Amount, second: Int) {
  @push(quote_of(bank, pair, price, second), at(second))
}

fn Builder.all_quote(edit self, pair: Str, price: Amount, second: Int) {
  for bank in ["Aoba", "Botan", "Chidori"] { @quote(bank, pair, price, second) }
}

// Closes the period, and moves on to the minute after it.
fn Builder.finish(edit self) -> Report {
  end = @period.end
  @close(end + 2s, Period { start: end, end: end + 60s })
}

fn direct(text: Str) -> Outcome { :direct(rate(text)) }

test "each currency is booked by its own route" {
  var builder = first_minute()
  builder.all_quote("USD/JPY", 150, 0)
  builder.all_quote("EUR/USD", 1.1, 0)
  builder.all_quote("USD/THB", 36, 0)
  builder.all_quote("JPY/KRW", 9.1234, 0)
  builder.all_quote("EUR/JPY", 170, 30)
  builder.all_quote("USD/JPY", 154, 45)
  expect builder.finish().bookings.map(booking => booking.outcome)
    == [direct("151.00"), :cross(rate("166.10")), :cross(rate("4.1944")), direct("10.96")]
}

test "a mid keeps the half that's beyond the ninth place" {
  var rules = tokyo_rules()
  rules.currencies[0].per = 100
  rules.currencies[0].places = 9
  var builder = Builder.new(rules, seconds(0, 60))
  builder.push(Quote { ..quote_of("Aoba", "USD/JPY", 150, 0), ask: 150.000000001 }, at(0))
  builder.quote("Botan", "USD/JPY", 150, 0)
  expect builder.finish().bookings[0].outcome == direct("15000.000000025")
}

test "stamps and ages count to the microsecond" {
  var rules = tokyo_rules()
  rules.pairs[0].max_age = 50s + 999us
  var builder = Builder.new(rules, seconds(0, 60))
  for (bank, delay) in [("Aoba", 1), ("Botan", 8)] {
    quote = Quote { ..quote_of(bank, "USD/JPY", 150, 0), stamp_micros: at(0).micros() + delay }
    builder.push(quote, at(0))
  }

  // There's a price from Botan's stamp until Aoba's quote goes stale.
  expect builder.finish().bookings[0].direct?.covered == 50s + 992us
}

test "a pair that needs five banks has no price until the fifth has quoted" {
  var rules = Rules { ..tokyo_rules(), banks: ["Aoba", "Botan", "Chidori", "Daiko", "Ebisu"] }
  rules.pairs[0].min_banks = 5
  var builder = Builder.new(rules, seconds(0, 60))
  for second, bank in rules.banks { builder.quote(bank, "USD/JPY", 150, second) }
  expect builder.finish().bookings[0].direct?.covered == 56s
}

test "a bank gains nothing by quoting more often" {
  var builder = first_minute()
  builder.all_quote("USD/JPY", 150, 0)
  for second in 0..60 { builder.quote("Chidori", "USD/JPY", 151, second) }
  expect builder.finish().bookings[0].outcome == direct("150.00")
}

data Arrival { now: Moment, bank: Text, price: Amount, stamp: Moment, is_repeat: Bool }

// Each bank quotes the dollar for two minutes, with some strays and some gaps. Wherever its next
// quote comes before the last goes stale, it repeats the last in between. All arrive a little late.
fn arrivals_with_repeats(seed: Int, max_age: Duration) -> List<Arrival> {
  var rng = random.new(seed), arrivals = List<Arrival>()
  for bank in tokyo_rules().banks {
    var stamp = at(-5)
    while stamp < at(120) {
      price = Amount.units(rng.between(148_000_000_000, 151_000_000_000))
      gap = 1us * rng.between(1, max_age.micros() * 5 / 4)
      for n in 0..=if gap <= max_age { rng.below(4) } else { 0 } {
        stamped = if n == 0 { stamp } else { stamp + 1us * rng.below(gap.micros()) }
        now = stamped + 1us * rng.below(2_000_000)
        arrivals.push(Arrival { now, bank, price, stamp: stamped, is_repeat: n > 0 })
      }

      stamp += gap
    }
  }

  arrivals.sorted_by(arrival => arrival.now)
}

fn reports_on(arrivals: [Arrival], max_age: Duration) -> List<Report> {
  var rules = Rules { ..tokyo_rules(), min_coverage: 50 }
  rules.pairs[0].max_age = max_age
  rules.currencies[0].places = 9
  var builder = Builder.new(rules, seconds(0, 60))
  for arrival in arrivals {
    quote = quote_of(arrival.bank, "USD/JPY", arrival.price, 0)
    builder.push(Quote { ..quote, stamp_micros: arrival.stamp.micros() }, arrival.now)
  }

  [builder.finish(), builder.finish()]
}

test "repeats that keep no quote fresh for longer change no report" (seed: Int) {
  arrivals = arrivals_with_repeats(seed, 3s)
  reports = reports_on(arrivals, 3s)
  expect arrivals.any(arrival => arrival.is_repeat) and reports[0].bookings[0].outcome is :direct(_)
  expect reports == reports_on(arrivals.filter(arrival => not arrival.is_repeat), 3s)
}

test "a repeat that does keep a quote fresh for longer adds just that time" {
  var builder = first_minute()
  builder.all_quote("USD/JPY", 150, -20)
  builder.all_quote("USD/JPY", 150, -15)
  expect builder.finish().bookings[0].direct?.covered == 45s
}

test "the report names the stale and the stray" {
  var builder = first_minute()
  builder.quote("Aoba", "USD/JPY", 150, -10)
  builder.quote("Botan", "USD/JPY", 150, 0)
  builder.quote("Chidori", "USD/JPY", 1500, 0)
  builder.quote("Chidori", "USD/JPY", 150, 20)
  dollar = builder.finish().bookings[0]
  expect dollar.outcome == direct("150.00") and dollar.direct?.coverage == 100
  expect dollar.direct?.exclusions == [
    Exclusion { bank: "Aoba", pair: "USD/JPY", stale: 10s, stray: 0s },
    Exclusion { bank: "Chidori", pair: "USD/JPY", stale: 0s, stray: 20s },
  ]
}

test "a rate isn't carried into a period with too few fresh quotes" {
  var builder = first_minute()
  builder.all_quote("USD/JPY", 150, 6)
  expect builder.finish().bookings[0].outcome == direct("150.00")
  dollar = builder.finish().bookings[0]
  expect dollar.outcome == :too_thin and dollar.direct?.covered == 6s
}

test "periods can be closed late, and the time between them doesn't count" {
  var builder = first_minute()
  for (price, second) in [(150, 0), (160, 60), (170, 120), (180, 180)] {
    builder.all_quote("USD/JPY", Amount(price), second)
  }

  expect builder.close(at(200), seconds(120, 180)).bookings[0].outcome == direct("150.00")
  expect builder.finish().bookings[0].outcome == direct("170.00")
}

test "each kind of bad quote is refused" {
  good = quote_of("Aoba", "USD/JPY", 150, 10)
  (bad, refusal) = each(
    (Quote { ..good, bank: "aoba".bytes }, Refusal.unknown_bank),
    (Quote { ..good, pair: "JPY/USD".bytes }, Refusal.unknown_pair),
    (Quote { ..good, bid: 0 }, Refusal.bad_price),
    (Quote { ..good, ask: 1_000_000_000.000000001 }, Refusal.bad_price),
    (Quote { ..good, bid: 150.01 }, Refusal.bid_above_ask),
    (Quote { ..good, stamp_micros: at(8).micros() - 1 }, Refusal.too_late),
    (Quote { ..good, stamp_micros: Int.min_value() }, Refusal.too_late),
    (Quote { ..good, stamp_micros: at(12).micros() + 1 }, Refusal.too_early),
    (Quote { ..good, stamp_micros: Int.max_value() }, Refusal.too_early),
  )

  var builder = first_minute()
  var refused: Refusal? = none
  builder.push(bad, at(10)) catch e { refused = e }
  expect refused == refusal
}

test "a period can't be empty, overlap the last, or close while quotes may still arrive" {
  expect Builder.new(tokyo_rules(), seconds(5, 5)) fails BadPeriod.empty
  var builder = first_minute()
  expect builder.close(at(62), seconds(60, 60)) fails :empty
  expect builder.close(at(62), seconds(59, 120)) fails :overlapping
  expect builder.close(at(62) - 1us, seconds(60, 120)) fails :not_over
  expect builder.close(at(62), seconds(60, 120)).period == seconds(0, 60)
}

fn lone_bank_rules() -> Rules {
  var rules = Rules { ..tokyo_rules(), banks: ["Aoba"] }
  rules.pairs.truncate(1)
  rules.pairs[0].min_banks = 1
  rules.currencies.truncate(1)
  rules
}

test "old quotes are forgotten, before a period and during it" {
  rules = each(tokyo_rules(), lone_bank_rules())
  var builder = Builder.new(rules, seconds(500, 1000))
  for second in 0..1000 {
    builder.quote("Aoba", "USD/JPY", 150, second)
    expect builder.markets[0].banks[0].tape.blocks.sum(block => block.ticks.size)
      <= 4 + rules.banks.size * rules.pairs.size
  }
}

test "a price is read exactly or not at all" {
  expect read_price("150.125") == 150.125 and read_price("0.0000000010") == 0.000000001
  expect read_price("0.0000000015") is none
    and read_price("") is none
    and read_price([0xff]) is none
}

test "the highest price can stand for the longest period, through a cross" {
  dawn = Moment.checked_from_micros(-(1 << 59)) else panic("that's the first Moment")
  dusk = Moment.checked_from_micros(1 << 59) else panic("that's the last Moment")
  var rules = Rules { ..tokyo_rules(), max_skew: 0s }
  for edit pair in rules.pairs { pair.max_age = dusk - dawn }
  var builder = Builder.new(rules, Period { start: dawn, end: dusk - 1us })
  for bank in rules.banks {
    for pair in ["USD/JPY", "USD/THB"] {
      builder.push(
        Quote { ..quote_of(bank, pair, max_amount, 0), stamp_micros: dawn.micros() },
        dawn,
      )
    }
  }

  report = builder.close(dusk, Period { start: dusk - 1us, end: dusk })
  expect report.bookings[0].outcome == direct("1000000000.00")
  expect report.bookings[2].outcome == :cross(rate("1.0000"))
}
