// The business hours, as the caller gives them, and what they mean at each microsecond.

import time

// Its days and times are local.
pub data Calendar {
  // How far local time is ahead of UTC, from -12 to +14 hours. There's no daylight saving.
  utc_offset: Duration,
  // The week's sessions, in any order. They may meet, but not overlap.
  sessions: List<Session>,
  holidays: List<Holiday> = [],
}

// The time from `opens` until just before `closes`, on one day of each week.
pub data Session {
  // From 1 for Monday to 7 for Sunday.
  weekday: Int,
  // These count from midnight, and are from 0 to 24 hours.
  opens: Duration,
  closes: Duration,
}

// A date from 1970 to 9999 that's closed from midnight to midnight.
pub data Holiday { year: Int, month: Int, day: Int }

Holiday is Shown {
  fn text(self) -> Text {
    "{@year.zero_pad(4)}-{@month.zero_pad(2)}-{@day.zero_pad(2)}"
  }
}

// The instant is in a session, and on neither the calendar's holidays nor those in `own_holidays`.
pub spec fn Calendar.is_open(self, own_holidays: [Holiday], now: Int) -> Bool {
  opaque
  local = now + @utc_offset.micros()
  day = local.floor_div(86_400_000_000)
  since_midnight = local.floor_mod(86_400_000_000)

  // Day 0 is 1 January 1970, which was a Thursday.
  weekday = (day + 3).floor_mod(7) + 1
  @sessions.any(session => session.weekday == weekday and session.holds(since_midnight))
    and not @holidays.any(holiday => holiday.falls_on(day))
    and not own_holidays.any(holiday => holiday.falls_on(day))
}

pub spec fn Session.holds(self, since_midnight: Int) -> Bool {
  @opens.micros() <= since_midnight < @closes.micros()
}

pub spec fn Holiday.falls_on(self, day: Int) -> Bool {
  time.Date.of(@year, @month, @day) is some(date) and date.day_number() == day
}

// The calendar is one that has to be accepted.
pub spec fn Calendar.is_sound(self) -> Bool {
  -12h <= @utc_offset <= 14h
    and @sessions.size > 0
    and every session in @sessions {
      1 <= session.weekday <= 7 and 0s <= session.opens < session.closes <= 24h
    }
    and every j in 0..@sessions.size {
      every i in 0..j { not @sessions[i].overlaps(@sessions[j]) }
    }
    and every holiday in @holidays { holiday.is_real() }
}

pub spec fn Session.overlaps(self, other: Session) -> Bool {
  @weekday == other.weekday and @opens < other.closes and other.opens < @closes
}

pub spec fn Holiday.is_real(self) -> Bool {
  1970 <= @year <= 9999 and time.Date.of(@year, @month, @day) is not none
}
