// Samples that several modules' tests share.

import ./calendar { Calendar, Session }
import ./rules { Currency, Pair, Rules }
import /pricing/market { LeftOut, Survey }
import /pricing/timeline { Span }
import /pricing/units { Amount, Instant }

pub fn pair(name: Str) -> Pair { Pair { name, max_age: 60s, max_deviation: 1, min_banks: 2 } }

// The euro has both routes, the baht has only a cross, and the won is quoted the other way round.
pub fn tokyo_rules() -> Rules {
  Rules {
    home: "JPY",
    via: "USD",
    banks: ["Aoba", "Botan", "Chidori"],
    pairs: ["USD/JPY", "EUR/JPY", "EUR/USD", "USD/THB", "JPY/KRW"].map(name => pair(name)),
    currencies: [
      Currency { code: "USD", per: 1, places: 2 },
      Currency { code: "EUR", per: 1, places: 2 },
      Currency { code: "THB", per: 1, places: 4 },
      Currency { code: "KRW", per: 100, places: 2 },
    ],
    min_coverage: 80,
    rounding: :half_up,
    max_skew: 2s,
  }
}

// For each of those pairs, a survey of the first 100 microseconds in which it has a price from the
// start until some time, and none after that. No bank is left out.
pub fn surveys_of(prices: [(Amount, Instant)]) -> List<Survey> {
  prices.map(((price, until)) => {
    var spans = List<Span>()
    if until > 0 {
      spans.push(Span { from: 0, to: until, price: price.units * 4 })
    }

    if until < 100 { spans.push(Span { from: until, to: 100, price: none }) }
    Survey { spans, left_out: List.filled(3, LeftOut {}) }
  })
}

pub fn session(weekday: Int, opens: Duration, closes: Duration) -> Session {
  Session { weekday, opens, closes }
}

pub fn calendar_of(sessions: [Session], utc_offset: Duration = 0s) -> Calendar {
  Calendar { utc_offset, sessions }
}
