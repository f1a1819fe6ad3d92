// Rules that several modules' tests share.

import ./rules { Currency, Pair, Rules }

pub fn pair(name: Str) -> Pair { Pair { name, max_age: 60s, max_deviation: 1, min_banks: 2 } }

// The euro has both routes, the baht has only a cross, and the won is quoted the other way round.
pub fn tokyo_rules() -> Rules {
  Rules {
    home: "JPY",
    via: "USD",
    banks: ["Aoba", "Botan", "Chidori"],
    pairs: ["USD/JPY", "EUR/JPY", "EUR/USD", "USD/THB", "JPY/KRW"].map(name => pair(name)),
    currencies: [
      Currency { code: "USD", per: 1, places: 2 },
      Currency { code: "EUR", per: 1, places: 2 },
      Currency { code: "THB", per: 1, places: 4 },
      Currency { code: "KRW", per: 100, places: 2 },
    ],
    min_coverage: 80,
    rounding: :half_up,
    max_skew: 2s,
  }
}
