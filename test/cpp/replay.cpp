// Tests that a short `max_skew` gives the same report as a long one, in about the same time.
#include <cstdio>

#include "booking.hpp"
#include "support.hpp"

using namespace booking;
using namespace std::chrono_literals;

static const Time start{1'798'729'200s};

// A quote comes on each beat, from each bank in turn, and then on the next pair. The first pair is
// USD/JPY, and each of the others has a currency that's booked through it. The last
// `idle_pairs` are never quoted.
struct Feed { int banks, pairs; Duration beat, length; int idle_pairs = 0; };

struct Run { Report report; double cpu_seconds; };

static Run run(const Feed &feed, Duration max_skew) {
  Rules rules{"JPY", "USD", {}, {}, {}, Percent{80'00}, Rounding::half_up, max_skew};
  for (int bank = 0; bank < feed.banks; bank++) rules.banks.push_back("bank " + std::to_string(bank));
  for (int pair = 0; pair < feed.pairs; pair++) {
    const std::string code = "C" + std::to_string(pair);
    rules.pairs.push_back({pair == 0 ? "USD/JPY" : "USD/" + code, 20min, Percent{50}, feed.banks / 2 + 1});
    rules.currencies.push_back({pair == 0 ? "USD" : code, 1, pair == 0 ? 2 : 4});
  }

  const Stopwatch watch;
  const Time end = start + feed.length;
  Builder builder(rules, {start, end});
  for (long n = 0; n < feed.length / feed.beat; n++) {
    const long bank = n % feed.banks, pair = n / feed.banks % (feed.pairs - feed.idle_pairs);
    const Amount price{150'000'000'000 + bank * 10'000'000};
    const Time now = start + n * feed.beat;
    give(builder, {rules.banks[bank], rules.pairs[pair].name, price, price, now}, now);
  }

  const Report report = builder.close(end + max_skew, {end, end + 24h});
  return {report, watch.cpu_seconds()};
}

static int failures = 0;

static Report replay_both_ways(const Feed &feed) {
  const Run tight = run(feed, 2s), loose = run(feed, 10min);
  const bool is_same = text_of(tight.report) == text_of(loose.report);
  std::printf("%d banks, %d pairs, %d idle, a quote each %Lg s: %s report in %.2f s, against %.2f s with a long skew.\n",
              feed.banks, feed.pairs, feed.idle_pairs, feed.beat / 1.0s, is_same ? "the same" : "a different",
              tight.cpu_seconds, loose.cpu_seconds);
  failures += !is_same || tight.cpu_seconds > 3 * loose.cpu_seconds;
  return tight.report;
}

static void test_a_month_of_forty_pairs() {
  const Duration month = 31 * 24h;
  const Report report = replay_both_ways({10, 40, 1500ms, month});
  const Booking &dollar = report.bookings.at(0), &last = report.bookings.at(39);
  const bool is_right = dollar.outcome == Outcome::direct && dollar.rate->text == "150.04" &&
                        dollar.direct->covered == month - 7500ms && last.outcome == Outcome::cross &&
                        last.rate->text == "1.0000" && last.cross->covered == month - 592'500ms;
  if (!is_right) std::puts("The month's bookings are wrong.");
  failures += !is_right;
}

// The banks or the pairs may be many, the quotes slow or quick, and all of them on one pair.
static void test_feeds_of_every_shape() {
  for (const auto &[banks, pairs] : {std::pair{1, 100}, {3, 30}, {10, 100}, {40, 4}}) {
    for (const Duration beat : {100ms, 3'000ms}) {
      for (const int idle_pairs : {0, pairs - 1}) replay_both_ways({banks, pairs, beat, 200'000 * beat, idle_pairs});
    }
  }
}

int main() {
  test_a_month_of_forty_pairs();
  test_feeds_of_every_shape();
  return failures > 0;
}
