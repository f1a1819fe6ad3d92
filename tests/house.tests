// A house with one bank, and the helpers that the builder's tests share. Each time is a Duration
// since 1970 began in UTC.

import /booking { Builder, Quote, Refusal }
import /books/calendar { Calendar, Holiday, Session }
import /books/report { Booking, Period, Rate }
import /books/rules { Currency, Pair, Rules }
import /pricing/units { Amount, Percent }

pub fn pair(name: Str, max_spread: Percent? = 1) -> Pair {
  Pair { name, max_age: 120s, max_deviation: 0.5, min_banks: 1, max_spread }
}

pub fn house_rules(pairs: [Pair], currency: Str = "USD") -> Rules {
  Rules {
    home: "JPY",
    via: "USD",
    banks: ["Aoba"],
    pairs,
    currencies: [Currency { code: currency, per: 1, places: 2 }],
    min_coverage: 80,
    rounding: :half_up,
    max_skew: 2s,
  }
}

// These rules take any spread.
pub fn dollar_rules(calendar: Calendar? = none, margin: Percent? = none) -> Rules {
  var rules = Rules { ..house_rules([pair("USD/JPY", none)]), calendar }
  rules.currencies[0].margin = margin
  rules
}

pub fn euro_rules(pairs: [Str] = ["USD/JPY", "EUR/JPY", "EUR/USD"], via: Str = "USD") -> Rules {
  Rules { ..house_rules(pairs.map(name => pair(name)), "EUR"), via }
}

// When a day of January 2027 begins in Tokyo.
pub fn day(date: Int) -> Duration { 1_798_988_400s + 24h * (date - 4) }

pub fn january(date: Int) -> Holiday { Holiday { year: 2027, month: 1, day: date } }

pub fn tokyo() -> Calendar {
  Calendar {
    utc_offset: 9h,
    sessions: List.filled_by(5, n => Session { weekday: n + 1, opens: 9h, closes: 17h }),
    holidays: [january(1), january(11)],
  }
}

pub fn period(start: Duration, end: Duration) -> Period {
  Period { start: Moment.epoch() + start, end: Moment.epoch() + end }
}

pub const first_minute = period(0s, 60s)

pub fn start(rules: Rules, first: Period = first_minute) -> Builder { Builder.new(rules, first) }

// Pushes a quote, at its stamp unless `now` is given. Returns why it was refused, if it was.
pub fn offer(
  edit builder: Builder,
  bid: Amount,
  ask: Amount,
  stamp: Duration = 0s,
  now: Duration? = none,
  bank: Str = "Aoba",
  pair: Str = "USD/JPY",
) -> Refusal? {
  quote = Quote { bank: bank.bytes, pair: pair.bytes, bid, ask, stamp_micros: stamp.micros() }
  builder.push(quote, Moment.epoch() + (now else stamp)) catch refusal { return refusal }
  none
}

// Closes the builder's period, which is `closing`, and moves on to one that's as long.
pub fn close(edit builder: Builder, closing: Period = first_minute) -> List<Booking> {
  next = Period { start: closing.end, end: closing.end + (closing.end - closing.start) }
  builder.close(closing.end + 2s, next).bookings
}

// Books one period from Aoba's quotes, each of which is a pair, its price and its stamp.
pub fn book(
  rules: Rules,
  quotes: [(Str, Amount, Duration)],
  during: Period = first_minute,
) -> List<Booking> {
  var builder = start(rules, during)
  for (name, price, stamp) in quotes.sorted_by(quote => quote.2) {
    expect offer(edit builder, price, price, stamp, pair: name) is none
  }

  close(edit builder, during)
}

pub fn rate(text: Str) -> Rate {
  Rate { value: Amount.read(text) else panic("not a rate"), text }
}
