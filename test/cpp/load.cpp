// Pushes a busy day through the library: 8 banks quote 12 pairs once a second, each on its own
// beat. That's 8 million quotes.
#include <cstdio>

#include "booking.hpp"
#include "support.hpp"

using namespace booking;
using namespace std::chrono_literals;

int main() {
  Rules rules{"JPY", "USD", {}, {}, {{"USD", 1, 4}}, Percent{99'99}, Rounding::half_up, 5s};
  for (int bank = 0; bank < 8; bank++) rules.banks.push_back("bank " + std::to_string(bank));
  rules.pairs.push_back({"USD/JPY", 30s, Percent{50}, 3});
  for (std::string code : {"AUD", "BRL", "CAD", "CHF", "CNY", "HKD", "INR", "MXN", "SGD", "THB", "TWD"}) {
    rules.pairs.push_back({"USD/" + code, 30s, Percent{50}, 3});
    rules.currencies.push_back({code, 1, 4});
  }

  const Time start{1'800'000'000s}, end = start + 24h;
  Builder builder(rules, {start, end});
  const Stopwatch watch;
  long pushed = 0;
  for (Time now = start - 1s; now < end; now += 1s) {
    for (int bank = 0; bank < 8; bank++) {
      for (std::size_t pair = 0; pair < rules.pairs.size(); pair++) {
        // Seven banks are spread evenly around the middle, and the last is always 1% too high.
        const std::int64_t middle = pair == 0 ? 150'000'000'000 : 7'000'000'000;
        const std::int64_t mid = bank == 7 ? middle / 100 * 101 : middle + (bank - 3) * 1'000'000;
        const std::int64_t half_spread = pushed % 1000;
        const Quote quote{rules.banks[bank], rules.pairs[pair].name, {mid - half_spread},
                          {mid + half_spread}, now + (7 - bank) * 100ms + pair * 1ms};
        give(builder, quote, now);
        pushed++;
      }
    }
  }

  const Report report = builder.close(end + 5s, {end, end + 24h});
  std::printf("%ld quotes took %.1f s.\n", pushed, watch.cpu_seconds());

  for (const Booking &item : report.bookings) {
    const bool is_dollar = item.currency == "USD";
    const Evidence &evidence = *(is_dollar ? item.direct : item.cross);
    const bool is_right = item.rate && item.rate->text == (is_dollar ? "150.0000" : "21.4286") &&
                          evidence.covered == 24h && evidence.exclusions.size() == evidence.pairs.size() &&
                          evidence.exclusions[0].bank == "bank 7" && evidence.exclusions[0].stray == 24h;
    if (!is_right) {
      std::printf("The booking for %s is wrong.\n", item.currency.c_str());
      return 1;
    }
  }
}
