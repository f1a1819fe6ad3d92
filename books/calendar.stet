// The business hours, as the caller gives them.

// Its days and times are local.
pub data Calendar {
  // How far local time is ahead of UTC, from -12 to +14 hours. There's no daylight saving.
  utc_offset: Duration,
  // The week's sessions, in any order. They may meet, but not overlap.
  sessions: List<Session>,
  holidays: List<Holiday> = [],
}

// The time from `opens` until just before `closes`, on one day of each week.
pub data Session {
  // From 1 for Monday to 7 for Sunday.
  weekday: Int,
  // These count from midnight, and are from 0 to 24 hours.
  opens: Duration,
  closes: Duration,
}

// A date from 1970 to 9999 that's closed from midnight to midnight.
pub data Holiday { year: Int, month: Int, day: Int }

Holiday is Shown {
  fn text(self) -> Text {
    "{@year.zero_pad(4)}-{@month.zero_pad(2)}-{@day.zero_pad(2)}"
  }
}
