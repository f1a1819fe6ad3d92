// A house with one bank, for the tests in this folder.

import /booking { Builder, Quote, Refusal }
import /books/report { Booking, Period, Rate }
import /books/rules { Currency, Pair, Rules }
import /pricing/units { Amount, Percent }

pub fn pair(name: Str, max_spread: Percent? = 1) -> Pair {
  Pair { name, max_age: 120s, max_deviation: 0.5, min_banks: 1, max_spread }
}

pub fn house_rules(pairs: [Pair], currency: Str = "USD") -> Rules {
  Rules {
    home: "JPY",
    via: "USD",
    banks: ["Aoba"],
    pairs,
    currencies: [Currency { code: currency, per: 1, places: 2 }],
    min_coverage: 80,
    rounding: :half_up,
    max_skew: 2s,
  }
}

pub fn start(rules: Rules, length: Duration = 60s) -> Builder {
  Builder.new(rules, Period { start: Moment.epoch(), end: Moment.epoch() + length })
}

// Pushes a quote, at its stamp unless `now` is given. Returns why it was refused, if it was.
pub fn offer(
  edit builder: Builder,
  bid: Amount,
  ask: Amount,
  stamp: Duration = 0s,
  now: Duration? = none,
  bank: Str = "Aoba",
  pair: Str = "USD/JPY",
) -> Refusal? {
  quote = Quote { bank: bank.bytes, pair: pair.bytes, bid, ask, stamp_micros: stamp.micros() }
  builder.push(quote, Moment.epoch() + (now else stamp)) catch refusal { return refusal }
  none
}

// Closes a period of up to a day, and returns its one booking.
pub fn finish(edit builder: Builder) -> Booking {
  later = Moment.epoch() + 25h
  builder.close(later, Period { start: later, end: later + 60s }).bookings[0]
}

pub fn rate(text: Str) -> Rate {
  Rate { value: Amount.read(text) else panic("not a rate"), text }
}
