// Tests that a month over Tokyo hours takes about as long with a long list of holidays as with none.
// A quote comes each second, and each one settles time, so the calendar is consulted at every push.
#include <cstdio>

#include "booking.hpp"
#include "support.hpp"

using namespace booking;
using namespace std::chrono_literals;

struct Run { bool is_right; double cpu_seconds; };

// Books January 2027. The calendar and the dollar both list 22 holidays a year, newest first, for
// that many years from 2022 on. None of them is in a January.
static Run run(int years) {
  const Stopwatch watch;
  Rules rules{"JPY", "USD", {"Aoba"}, {{"USD/JPY", 120s, Percent{50}, 1}}, {{"USD", 1, 2}},
              Percent{100'00}, Rounding::half_up, 0s, Calendar{9h, {}}};
  for (int weekday = 1; weekday <= 5; weekday++) rules.calendar->sessions.push_back({Weekday{weekday}, 9h, 17h});
  for (int year = 2021 + years; year >= 2022; year--) {
    for (int month = 12; month >= 2; month--) {
      for (const int day : {23, 3}) {
        rules.calendar->holidays.push_back({year, month, day});
        rules.currencies[0].holidays.push_back({year, month, day + 1});
      }
    }
  }

  const Time start{1'798'729'200s}, end = start + 31 * 24h;
  Builder builder(rules, {start, end});
  for (Time now = start; now < end; now += 1s) {
    const Duration clock = (now - start) % 24h;
    const Amount price{9h <= clock && clock < 17h ? 150'000'000'000 : 15'000'000'000};
    give(builder, {"Aoba", "USD/JPY", price, price, now}, now);
  }

  const Booking dollar = builder.close(end, {end, end + 24h}).bookings.at(0);
  return {dollar.rate && dollar.rate->text == "150.00" && dollar.open == 21 * 8h, watch.cpu_seconds()};
}

int main() {
  const Run none = run(0);

  // A scan of ten years' holidays could hide in a busy machine's noise, but not one of a thousand's.
  for (const int years : {10, 1000}) {
    const Run listed = run(years);
    std::printf("A month took %.2f s with %d years of holidays, and %.2f s with none.\n", listed.cpu_seconds,
                years, none.cpu_seconds);
    if (!none.is_right || !listed.is_right) {
      std::puts("The booking is wrong.");
      return 1;
    }
    if (listed.cpu_seconds > 4 * none.cpu_seconds) return 1;
  }
}
