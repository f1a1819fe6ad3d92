// Tests that a short `max_skew` gives the same report as a long one, in about the same time.
#include <cstdio>
#include <ctime>

#include "booking.hpp"

using namespace booking;
using namespace std::chrono_literals;

static const Time start{1'798'729'200s};

// A quote comes on each beat, from each bank in turn, and then on the next pair. The first pair is
// USD/JPY, and each of the others has a currency that's booked through it.
struct Feed { int banks, pairs; Duration beat, length; };

struct Run { Report report; double cpu_seconds; };

static Run run(const Feed &feed, Duration max_skew) {
  Rules rules{"JPY", "USD", {}, {}, {}, Percent{80'00}, Rounding::half_up, max_skew};
  for (int bank = 0; bank < feed.banks; bank++) rules.banks.push_back("bank " + std::to_string(bank));
  for (int pair = 0; pair < feed.pairs; pair++) {
    const std::string code = "C" + std::to_string(pair);
    rules.pairs.push_back({pair == 0 ? "USD/JPY" : "USD/" + code, 20min, Percent{50}, feed.banks / 2 + 1});
    rules.currencies.push_back({pair == 0 ? "USD" : code, 1, pair == 0 ? 2 : 4});
  }

  const std::clock_t began = std::clock();
  const Time end = start + feed.length;
  Builder builder(rules, {start, end});
  for (long n = 0; n < feed.length / feed.beat; n++) {
    const long bank = n % feed.banks, pair = n / feed.banks % feed.pairs;
    const Amount price{150'000'000'000 + bank * 10'000'000};
    const Time now = start + n * feed.beat;
    if (auto refusal = builder.push({rules.banks[bank], rules.pairs[pair].name, price, price, now}, now)) {
      throw std::logic_error(message(*refusal));
    }
  }

  const Report report = builder.close(end + max_skew, {end, end + 24h});
  return {report, static_cast<double>(std::clock() - began) / CLOCKS_PER_SEC};
}

static std::string text_of(const Report &report) {
  std::string text;
  for (const Booking &item : report.bookings) {
    const Evidence &evidence = item.outcome == Outcome::direct ? item.direct.value() : item.cross.value();
    text += " " + item.rate.value().text + " " + std::to_string(evidence.covered.count());
    for (const Exclusion &out : evidence.exclusions) {
      text += " " + out.bank + out.pair + std::to_string(out.stale.count()) + " " + std::to_string(out.stray.count());
    }
  }
  return text;
}

static int failures = 0;

static Report replay_both_ways(const Feed &feed) {
  const Run tight = run(feed, 2s), loose = run(feed, 10min);
  const bool is_same = text_of(tight.report) == text_of(loose.report);
  std::printf("%d banks and %d pairs: %s report in %.2f s with a max_skew of 2 s, and %.2f s with 10 minutes.\n",
              feed.banks, feed.pairs, is_same ? "the same" : "a different", tight.cpu_seconds, loose.cpu_seconds);
  failures += !is_same || tight.cpu_seconds > 3 * loose.cpu_seconds;
  return tight.report;
}

static void test_a_month_of_forty_pairs() {
  const Duration month = 31 * 24h;
  const Report report = replay_both_ways({10, 40, 1500ms, month});
  const Booking &dollar = report.bookings.at(0), &last = report.bookings.at(39);
  const bool is_right = dollar.outcome == Outcome::direct && dollar.rate->text == "150.04" &&
                        dollar.direct->covered == month - 7500ms && last.outcome == Outcome::cross &&
                        last.rate->text == "1.0000" && last.cross->covered == month - 592'500ms;
  if (!is_right) std::puts("The month's bookings are wrong.");
  failures += !is_right;
}

int main() {
  test_a_month_of_forty_pairs();
  return failures > 0;
}
