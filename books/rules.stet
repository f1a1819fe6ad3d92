// The accountants' policy, which the caller gives once. No field has a range in its type, because a
// value out of range would stop a call from C, where a failure can say what to mend. The checks
// are in checks.stet.

import ./calendar { Calendar, Holiday }
import ./path { step }
import /pricing/consensus { Quorum }
import /pricing/market { Market }
import /pricing/rate { Rounding }
import /pricing/units { Amount, Percent, max_amount, whole }

pub data Rules {
  // The currency that the books are kept in, such as "JPY".
  home: Text,
  // The currency to go through when direct quotes are too thin, such as "USD". A pair has to join
  // it to `home`. For no crosses, set it to `home`.
  via: Text,
  banks: List<Text>,
  pairs: List<Pair>,
  // The currencies to report a rate for, in order.
  currencies: List<Currency>,
  // How much of a currency's open time needs a price for it to have a rate. It's above 0, and at
  // most 100.
  min_coverage: Percent,
  rounding: Rounding,
  // How far a quote's stamp may be from the feed's clock when it's pushed, either way.
  max_skew: Duration,
  // The business hours. With none, all of a period is open time.
  calendar: Calendar? = none,
}

// A pair that the banks quote.
pub data Pair {
  // "USD/JPY" is the price of one dollar in yen.
  name: Text,
  // A quote is stale from this age on.
  max_age: Duration,
  // A quote is a stray if it's further than this from the median of the fresh ones.
  max_deviation: Percent,
  // The pair has a price only while this many banks are neither stale nor stray.
  min_banks: Int,
  // A quote is refused if its ask less its bid is more than this share of its mid. With none, any
  // spread is taken.
  max_spread: Percent? = none,
}

// A spread that's exactly the limit isn't too wide.
pub fn Pair.is_too_wide(self, bid: Amount, ask: Amount) -> Bool {
  require 0 < bid <= ask <= max_amount

  limit = @max_spread else return false

  // The spread is doubled, since the sum of the two sides is twice the mid.
  i128(2 * (ask.units - bid.units)) * whole > i128(bid.units + ask.units) * limit.units
}

// A currency's rate is the price of `per` units of it, to `places` decimal places.
pub data Currency {
  code: Text,
  per: Int,
  places: Int,
  // These are in the calendar's local time. They close only this currency's booking, and not
  // another's cross through it.
  holidays: List<Holiday> = [],
  // The buying rate is this share below the rate, and the selling rate this share above it. It's at
  // least 0, and below 100. With none, there's neither.
  margin: Percent? = none,
}

// Its rate, and its buying and selling rates, can be worked out and written.
pub spec fn Currency.has_sound_figures(self) -> Bool {
  @per >= 1 and 0 <= @places <= 9 and (if @margin is some(margin) { 0 <= margin < 100 })
}

// Returns the place of the pair that has those two currencies, either way round.
pub fn Rules.find_pair(self, from: Str, to: Str) -> Size? {
  claim result == step(self, from, to)?.pair

  forward = "{from}/{to}"
  backward = "{to}/{from}"
  @pairs.find_where(pair => pair.name == forward or pair.name == backward)
}

pub spec fn Rules.is_open(self, currency: Currency, now: Int) -> Bool {
  calendar = @calendar else return true
  calendar.is_open(currency.holidays, now)
}

pub spec fn Rules.has_sound_hours(self, currency: Currency) -> Bool {
  calendar = @calendar else return currency.holidays.size == 0
  calendar.is_sound() and every holiday in currency.holidays { holiday.is_real() }
}

pub spec fn Rules.has_sound_limits(self, pair: Pair) -> Bool {
  pair.max_age > 0s
    and 0 <= pair.max_deviation <= 100
    and 1 <= pair.min_banks <= @banks.size
    and (if pair.max_spread is some(limit) { 0 <= limit <= 100 })
}

// The name has no ASCII space or control character.
pub spec fn is_visible(name: Str) -> Bool {
  every byte in name.bytes { '!' <= byte <= '~' or byte >= 128 }
}

pub spec fn all_differ(names: [Text]) -> Bool {
  every j in 0..names.size {
    every i in 0..j { names[i] != names[j] }
  }
}

pub fn Rules.new_market(self, pair: Pair) -> Market {
  proved require @has_sound_limits(pair)

  claim @has_limits(result, pair)
  claim result.banks.all(history => history.ticks().is_empty())

  quorum = Quorum { min_banks: pair.min_banks, max_deviation: pair.max_deviation }
  Market.new(@banks.size, pair.max_age.micros(), quorum)
}

// The market has a history for each bank, and exactly the limits that the rules give its pair.
pub spec fn Rules.has_limits(self, market: Market, pair: Pair) -> Bool {
  market.quorum.min_banks == pair.min_banks
    and market.quorum.max_deviation == pair.max_deviation
    and market.banks.size == @banks.size
    and every history in market.banks { history.max_age == pair.max_age.micros() }
}
