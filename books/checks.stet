// Every reason to refuse a set of rules. Only the first fault is reported, and `Builder.new` calls
// the public checks in the order that they have here. What it builds afterward can't fail.

import time
import ./calendar { Calendar, Holiday, Session }
import ./path { cross_path, direct_path, step }
import ./rules { Currency, Pair, Rules, all_differ, is_visible }

pub data BadRules { message: Text }

fn reject(take message: Text) -> never fails BadRules { fail BadRules { message } }

// Each kind of fault is looked for in all the names before the next kind is.
pub fn check_names(rules: Rules) fails BadRules {
  spec pair_names = rules.pairs.map(pair => pair.name)
  claim if succeeds { all_differ(rules.banks) and all_differ(pair_names) }
  claim if succeeds {
    every pair in rules.pairs { is_visible(pair.name) }
  }

  check_pair_characters(rules.pairs)

  // A bank that was listed twice would count twice.
  check_listed_once("bank", rules.banks)
  check_listed_once("currency", rules.currencies.map(currency => currency.code))
  for pair in rules.pairs { check_pair_form(pair.name) }
  check_pairs_listed_once(rules.pairs)
}

fn check_listed_once(kind: Str, names: [Text]) fails BadRules {
  claim if succeeds { all_differ(names) }

  for i, name in names {
    if names[..i].has(name) { reject("the {kind} {name} is listed twice") }
  }
}

// With a stray space in its name, a pair would take quotes that no route uses.
fn check_pair_characters(pairs: [Pair]) fails BadRules {
  claim succeeds == every pair in pairs { is_visible(pair.name) }

  for pair in pairs {
    if pair.name.bytes.any(byte => byte <= ' ' or byte == 127) {
      // A zero byte would end the message in C++.
      shown = pair.name.replace("\0", `\0`)
      reject("a pair's name can't have a space or a control character, as \"{shown}\" does")
    }
  }
}

// The name has two different currencies, with one slash between them.
fn check_pair_form(name: Str) fails BadRules {
  (base, quote) = sides_of(name)
  if base.is_empty() or quote.is_empty() or quote.has('/') or base == quote {
    reject("the pair {name} needs a name like USD/JPY")
  }
}

// JPY/USD repeats USD/JPY too, since either way two currencies would have two prices.
fn check_pairs_listed_once(pairs: [Pair]) fails BadRules {
  claim if succeeds { all_differ(pairs.map(pair => pair.name)) }

  for i, pair in pairs {
    (base, quote) = sides_of(pair.name)
    reversed = "{quote}/{base}"
    if pairs[..i].any(other => other.name == pair.name or other.name == reversed) {
      reject("the pair {pair.name} is listed twice")
    }
  }
}

// Returns what's before a pair's first slash and what's after it, which is empty if it has none.
fn sides_of(name: Str) -> (Str, Str) {
  (base, quote) = name.cut('/')
  (base, quote else "")
}

// Every cross ends with the pair that joins `via` and `home`, so without it they'd all be off.
pub fn check_via(rules: Rules) fails BadRules {
  claim succeeds == (rules.via == rules.home or step(rules, rules.via, rules.home) is not none)

  if rules.via != rules.home and not are_joined(rules, rules.via, rules.home) {
    reject("via is \"{rules.via}\", but no pair joins that to {rules.home}")
  }
}

fn are_joined(rules: Rules, from: Str, to: Str) -> Bool { rules.find_pair(from, to) is not none }

pub fn check_calendar(calendar: Calendar) fails BadRules {
  claim succeeds == calendar.is_sound()

  if not -12h <= calendar.utc_offset <= 14h {
    reject("the calendar needs a utc_offset from -12 to +14 hours")
  }

  if calendar.sessions.is_empty() { reject("the calendar has no sessions") }
  for session in calendar.sessions { check_session(session) }
  for weekday in 1..=7 { check_no_overlap(weekday, calendar.sessions) }
  check_holidays(calendar.holidays, "the calendar")
}

const weekday_names: [Str; 7] = [
  "Monday", "Tuesday", "Wednesday", "Thursday", "Friday", "Saturday", "Sunday",
]

fn check_session(session: Session) fails BadRules {
  if not 1 <= session.weekday <= 7 {
    reject("sessions need a weekday from 1 for Monday to 7 for Sunday, and not {session.weekday}")
  }

  name = weekday_names[session.weekday - 1]
  if not (0s <= session.opens <= 24h and 0s <= session.closes <= 24h) {
    reject("sessions on {name} have to open and close from 0:00 to 24:00")
  }

  if session.closes <= session.opens { reject("sessions on {name} have to close after they open") }
}

fn check_no_overlap(weekday: Int, all: [Session]) fails BadRules {
  require 1 <= weekday <= 7
  proved require every session in all { 0s <= session.opens < session.closes <= 24h }

  claim succeeds == every j in 0..all.size {
    every i in 0..j { not (all[i].weekday == weekday and all[i].overlaps(all[j])) }
  }

  sessions = all.filter(session => session.weekday == weekday).sorted_by(session => session.opens)
  for i in 1..sessions.size {
    if sessions[i].opens < sessions[i - 1].closes {
      reject("sessions on {weekday_names[weekday - 1]} overlap")
    }
  }
}

fn check_holidays(holidays: [Holiday], owner: Str) fails BadRules {
  claim succeeds == holidays.all(holiday => holiday.is_real())

  for holiday in holidays {
    if holiday.year < 1970 or time.Date.of(holiday.year, holiday.month, holiday.day) is none {
      reject("{owner}'s holidays have {holiday}, which isn't a date from 1970 to 9999")
    }
  }
}

pub fn check_coverage_and_skew(rules: Rules) fails BadRules {
  claim succeeds == (0 < rules.min_coverage <= 100 and rules.max_skew >= 0s)

  if not 0 < rules.min_coverage <= 100 { reject("min_coverage has to be above 0 and at most 100") }
  if rules.max_skew < 0s { reject("max_skew can't be negative") }
}

pub fn check_pair_limits(rules: Rules, pair: Pair) fails BadRules {
  claim succeeds == rules.has_sound_limits(pair)

  if pair.max_age <= 0s { reject("{pair.name} needs a max_age above 0") }
  if not 0 <= pair.max_deviation <= 100 {
    reject("{pair.name} needs a max_deviation from 0 to 100")
  }

  if not 1 <= pair.min_banks <= rules.banks.size {
    reject("{pair.name} needs a min_banks from 1 to the number of banks")
  }

  if pair.max_spread is some(limit) and not 0 <= limit <= 100 {
    reject("{pair.name} needs a max_spread from 0 to 100")
  }
}

pub fn check_currency(rules: Rules, currency: Currency) fails BadRules {
  proved require if rules.calendar is some(calendar) { calendar.is_sound() }

  claim succeeds
    == (currency.code != rules.home
      and (direct_path(rules, currency.code) is not none
        or cross_path(rules, currency.code) is not none)
      and currency.has_sound_figures()
      and rules.has_sound_hours(currency))

  code = currency.code
  if code == rules.home { reject("{code} is the home currency") }
  if not leads_home(rules, code) { reject("no pairs lead from {code} to {rules.home}") }
  if currency.per < 1 { reject("{code} needs a per of at least 1") }
  if not 0 <= currency.places <= 9 { reject("{code} needs from 0 to 9 places") }
  if currency.margin is some(margin) and not 0 <= margin < 100 {
    reject("{code} needs a margin of at least 0 and below 100")
  }

  if rules.calendar is none and currency.holidays.first() is some(holiday) {
    reject("{code}'s holidays have {holiday}, but there's no calendar")
  }

  check_holidays(currency.holidays, code)
}

fn leads_home(rules: Rules, code: Str) -> Bool {
  are_joined(rules, code, rules.home)
    or (are_joined(rules, code, rules.via) and are_joined(rules, rules.via, rules.home))
}
