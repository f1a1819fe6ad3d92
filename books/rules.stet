// The accountants' policy, which the caller gives once. No field has a range in its type, because a
// value out of range would stop a call from C, where a failure can say what to mend.

import ./calendar { Calendar, Holiday }
import ./path { step }
import /pricing/consensus { Quorum }
import /pricing/market { Market }
import /pricing/rate { Format, Rounding }
import /pricing/units { Amount, Length, Margin, Percent, Share, max_amount, whole }

pub data Rules {
  // The currency that the books are kept in, such as "JPY".
  home: Text,
  // The currency to go through when direct quotes are too thin, such as "USD". A pair has to join
  // it to `home`. For no crosses, set it to `home`.
  via: Text,
  banks: List<Text>,
  pairs: List<Pair>,
  // The currencies to report a rate for, in order.
  currencies: List<Currency>,
  // How much of a currency's open time needs a price for it to have a rate. It's above 0, and at
  // most 100.
  min_coverage: Percent,
  rounding: Rounding,
  // How far a quote's stamp may be from the feed's clock when it's pushed, either way.
  max_skew: Duration,
  // The business hours. With none, all of a period is open time.
  calendar: Calendar? = none,
}

// A pair that the banks quote.
pub data Pair {
  // "USD/JPY" is the price of one dollar in yen.
  name: Text,
  // A quote is stale from this age on.
  max_age: Duration,
  // A quote is a stray if it's further than this from the median of the fresh ones.
  max_deviation: Percent,
  // The pair has a price only while this many banks are neither stale nor stray.
  min_banks: Int,
  // A quote is refused if its ask less its bid is more than this share of its mid. With none, any
  // spread is taken.
  max_spread: Percent? = none,
}

// A spread that's exactly the limit isn't too wide.
pub fn Pair.is_too_wide(self, bid: Amount, ask: Amount) -> Bool {
  require 0 < bid <= ask <= max_amount

  limit = @max_spread else return false

  // The spread is doubled, since the sum of the two sides is twice the mid.
  i128(2 * (ask.units - bid.units)) * whole > i128(bid.units + ask.units) * limit.units
}

// A currency's rate is the price of `per` units of it, to `places` decimal places.
pub data Currency {
  code: Text,
  per: Int,
  places: Int,
  // These are in the calendar's local time. They close only this currency's booking, and not
  // another's cross through it.
  holidays: List<Holiday> = [],
  // The buying rate is this share below the rate, and the selling rate this share above it. It's at
  // least 0, and below 100. With none, there's neither.
  margin: Percent? = none,
}

pub fn Currency.checked_margin(self) -> Margin? fails BadRules {
  claim succeeds == (if @margin is some(margin) { 0 <= margin < 100 })
  claim if succeeds { result == @margin }

  margin = @margin else return none
  if not 0 <= margin < 100 { reject("{@code} needs a margin of at least 0 and below 100") }
  margin
}

pub spec fn Rules.is_open(self, currency: Currency, now: Int) -> Bool {
  calendar = @calendar else return true
  calendar.is_open(currency.holidays, now)
}

pub spec fn Rules.has_sound_hours(self, currency: Currency) -> Bool {
  calendar = @calendar else return currency.holidays.size == 0
  calendar.is_sound() and every holiday in currency.holidays { holiday.is_real() }
}

pub data BadRules { message: Text }

pub fn reject(take message: Text) -> never fails BadRules { fail BadRules { message } }

// With a stray space in its name, a pair would take quotes that no route uses.
pub fn Rules.check_characters(self) fails BadRules {
  claim succeeds == every pair in @pairs { is_visible(pair.name) }

  for pair in @pairs {
    if pair.name.bytes.any(byte => byte <= ' ' or byte == 127) {
      // A zero byte would end the message in C++.
      shown = pair.name.replace("\0", `\0`)
      reject("a pair's name can't have a space or a control character, as \"{shown}\" does")
    }
  }
}

// A bank that was listed twice would count twice, and a pair would have two prices.
pub fn Rules.check_names(self) fails BadRules {
  claim if succeeds {
    all_differ(@banks) and all_differ(@pairs.map(pair => pair.name))
  }

  if find_repeat(@banks) is some(bank) { reject("the bank {bank} is listed twice") }
  if find_repeat(@currencies.map(currency => currency.code)) is some(code) {
    reject("the currency {code} is listed twice")
  }

  var both_ways = List<Text>()
  for i, pair in @pairs {
    invariant both_ways.size == 2 * i and every j in 0..i { both_ways[2 * j] == @pairs[j].name }

    [base, quote] = pair.name.split('/').list() else reject_name(pair)
    if base.is_empty() or quote.is_empty() or base == quote { reject_name(pair) }
    both_ways.push(pair.name)
    both_ways.push("{quote}/{base}")
  }

  if find_repeat(both_ways) is some(name) { reject("the pair {name} is listed twice") }
}

fn reject_name(pair: Pair) -> never fails BadRules {
  reject("the pair {pair.name} needs a name like USD/JPY")
}

// The name has no ASCII space or control character.
pub spec fn is_visible(name: Str) -> Bool {
  every byte in name.bytes { '!' <= byte <= '~' or byte >= 128 }
}

pub spec fn all_differ(names: [Text]) -> Bool {
  every j in 0..names.size {
    every i in 0..j { names[i] != names[j] }
  }
}

fn find_repeat(names: [Text]) -> Text? {
  claim if result is none { all_differ(names) }

  for i, name in names {
    if names[..i].has(name) { return name }
  }

  none
}

// Every cross ends with the pair that joins `via` and `home`, so without it they'd all be off.
pub fn Rules.check_via(self) fails BadRules {
  claim succeeds == (@via == @home or step(self, @via, @home) is not none)

  is_joined = @pairs.any(pair => pair.name == "{@via}/{@home}" or pair.name == "{@home}/{@via}")
  if @via != @home and not is_joined {
    reject("via is \"{@via}\", but no pair joins that to {@home}")
  }
}

pub fn Rules.checked_coverage(self) -> Share fails BadRules {
  claim succeeds == (0 < @min_coverage <= 100)
  claim if succeeds { result == @min_coverage and result > 0 }

  if not 0 < @min_coverage <= 100 { reject("min_coverage has to be above 0 and at most 100") }
  @min_coverage
}

pub fn Rules.checked_skew(self) -> Length fails BadRules {
  claim succeeds == (@max_skew >= 0s)
  claim if succeeds { result == @max_skew.micros() }

  if @max_skew < 0s { reject("max_skew can't be negative") }
  @max_skew.micros()
}

pub fn Rules.new_market(self, pair: Pair) -> Market fails BadRules {
  claim succeeds
    == (pair.max_age > 0s
      and 0 <= pair.max_deviation <= 100
      and 1 <= pair.min_banks <= @banks.size
      and (if pair.max_spread is some(limit) { 0 <= limit <= 100 }))

  claim if succeeds { @has_limits(result, pair) }
  claim if succeeds { result.banks.all(history => history.ticks().is_empty()) }

  if pair.max_age <= 0s { reject("{pair.name} needs a max_age above 0") }
  if not 0 <= pair.max_deviation <= 100 {
    reject("{pair.name} needs a max_deviation from 0 to 100")
  }

  if not 1 <= pair.min_banks <= @banks.size {
    reject("{pair.name} needs a min_banks from 1 to the number of banks")
  }

  if pair.max_spread is some(limit) and not 0 <= limit <= 100 {
    reject("{pair.name} needs a max_spread from 0 to 100")
  }

  quorum = Quorum { min_banks: pair.min_banks, max_deviation: pair.max_deviation }
  Market.new(@banks.size, pair.max_age.micros(), quorum)
}

// The market has a history for each bank, and exactly the limits that the rules give its pair.
pub spec fn Rules.has_limits(self, market: Market, pair: Pair) -> Bool {
  market.quorum.min_banks == pair.min_banks
    and market.quorum.max_deviation == pair.max_deviation
    and market.banks.size == @banks.size
    and every history in market.banks { history.max_age == pair.max_age.micros() }
}

pub fn Rules.format_of(self, currency: Currency) -> Format fails BadRules {
  claim succeeds == (currency.per >= 1 and 0 <= currency.places <= 9)
  claim if succeeds {
    result.per == currency.per and result.places == currency.places and result.rounding == @rounding
  }

  if currency.per < 1 { reject("{currency.code} needs a per of at least 1") }
  if not 0 <= currency.places <= 9 { reject("{currency.code} needs from 0 to 9 places") }
  Format { per: currency.per, places: currency.places, rounding: @rounding }
}
