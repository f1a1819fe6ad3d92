// When a currency is open. The sessions and holidays have been checked, and sorted so that a long
// list is as quick to consult as a short one.

import time
import ./calendar { Calendar, Holiday, Session }
import ./rules { Currency, Rules }
import /pricing/units { Instant }

const day_length = 86_400_000_000

// The microseconds by which local time is ahead of UTC.
type Offset = Int where -day_length <= it <= day_length

pub type Hours {
  offset: Offset,
  // Each weekday's sessions, from Monday's on.
  week: List<List<Session>>,
  // Each holiday, as a count of days from 1 January 1970.
  days_off: List<Int>,
}
  claim @week.size == 7 and every sessions in @week { are_in_order(sessions) }
  claim is_ascending(@days_off)

// Each session is inside the day, and closes by the time that any later one opens.
spec fn are_in_order(sessions: [Session]) -> Bool {
  sessions.all(session => 0s <= session.opens < session.closes <= 24h)
    and every j in 0..sessions.size {
      every i in 0..j { sessions[i].closes <= sessions[j].opens }
    }
}

spec fn is_ascending(days: [Int]) -> Bool {
  every j in 0..days.size {
    every i in 0..j { days[i] <= days[j] }
  }
}

// The hours have just the calendar's offset and sessions, and just its holidays and those others.
pub spec fn Hours.is_for(self, calendar: Calendar, own_holidays: [Holiday]) -> Bool {
  opaque
  @offset == calendar.utc_offset.micros()
    and every n, sessions in @week { are_those_on(sessions, n + 1, calendar.sessions) }
    and every day: Int {
      @days_off.has(day)
        == (calendar.holidays.any(holiday => holiday.falls_on(day))
          or own_holidays.any(holiday => holiday.falls_on(day)))
    }
}

spec fn are_those_on(sessions: [Session], weekday: Int, all: [Session]) -> Bool {
  every session in sessions { session.weekday == weekday and all.has(session) }
    and every session in all {
      if session.weekday == weekday { sessions.has(session) }
    }
}

pub spec fn are_hours_of(hours: Hours?, rules: Rules, currency: Currency) -> Bool {
  calendar = rules.calendar else return hours is none
  hours is some(found) and found.is_for(calendar, currency.holidays)
}

pub fn Hours.new(calendar: Calendar, own_holidays: [Holiday] = []) -> Hours {
  proved require calendar.is_sound() and every holiday in own_holidays { holiday.is_real() }

  claim result.is_for(calendar, own_holidays)

  Hours {
    offset: calendar.utc_offset.micros(),
    week: List.filled_by(7, n => sessions_on(n + 1, calendar)),
    days_off: days_of(calendar.holidays + own_holidays),
  }
}

fn sessions_on(weekday: Int, calendar: Calendar) -> List<Session> {
  proved require calendar.is_sound()

  claim are_in_order(result) and are_those_on(result, weekday, calendar.sessions)

  calendar.sessions
    .filter(session => session.weekday == weekday)
    .sorted_by(session => session.opens)
}

fn days_of(holidays: [Holiday]) -> List<Int> {
  proved require every holiday in holidays { holiday.is_real() }

  claim is_ascending(result)
  claim every day: Int {
    result.has(day) == holidays.any(holiday => holiday.falls_on(day))
  }

  holidays.map(holiday => day_of(holiday)).sorted()
}

fn day_of(holiday: Holiday) -> Int {
  proved require holiday.is_real()

  time.Date { year: holiday.year, month: holiday.month, day: holiday.day }.day_number()
}

pub spec fn Hours.is_open(self, now: Int) -> Bool {
  local = now + @offset
  day = local.floor_div(day_length)
  not @days_off.has(day)
    and @week[(day + 3).floor_mod(7)].any(session => session.holds(local.floor_mod(day_length)))
}

// Sorting a calendar doesn't change what it means.
pub proof fn hours_are_right(hours: Hours, calendar: Calendar, own_holidays: [Holiday], now: Int) {
  require hours.is_for(calendar, own_holidays)

  claim hours.is_open(now) == calendar.is_open(own_holidays, now)
}

// A time throughout which it's open, or throughout which it's closed. It ends just before `until`.
pub data Spell { is_open: Bool, until: Int }

// Returns whether it's open at `now`, and the next opening, closing or midnight.
pub fn Hours.spell_at(self, now: Instant) -> Spell {
  claim now < result.until
  claim every later in now..result.until { @is_open(later) == result.is_open }

  local = now + @offset
  day = local.floor_div(day_length)
  since_midnight = local.floor_mod(day_length)
  midnight = now - since_midnight
  rest_of_day = Spell { is_open: false, until: midnight + day_length }
  if @is_day_off(day) { return rest_of_day }

  // Day 0 was a Thursday.
  sessions = @week[(day + 3).floor_mod(7)]
  over = sessions.partition_point(session => session.closes.micros() <= since_midnight)
  session = sessions.get(over) else return rest_of_day
  is_open = session.opens.micros() <= since_midnight
  Spell {
    is_open,
    until: midnight + (if is_open { session.closes } else { session.opens }).micros(),
  }
}

fn Hours.is_day_off(self, day: Int) -> Bool {
  claim result == @days_off.has(day)

  @days_off.get(@days_off.partition_point(other => other < day)) == day
}
