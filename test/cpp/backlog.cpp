// Tests that the same quotes give the same rates as a live feed, in about the same time, however
// they're batched and ordered, and whenever the periods are closed.
#include <algorithm>
#include <cstdio>
#include <numeric>
#include <random>

#include "booking.hpp"
#include "support.hpp"

using namespace booking;
using namespace std::chrono_literals;

// One bank quotes five times a second for half a day.
static const Time start{1'800'000'000s};
static const Duration beat = 200ms, half_day = 12h;

enum class Order { oldest_first, newest_first, shuffled };

// The quotes for each `batch` of time arrive together at its end. If `closes_late`, no period is
// closed until all the quotes are in.
struct Delivery { Duration batch; Order order; bool closes_late; };

struct Run { std::vector<std::int64_t> rates; double cpu_seconds; };

static Run run(Duration period_length, Delivery delivery) {
  const Stopwatch watch;
  const Rules rules{"JPY", "USD", {"Aoba"}, {{"USD/JPY", 30s, Percent{50}, 1}}, {{"USD", 1, 9}},
                    Percent{100'00}, Rounding::half_up, delivery.batch};
  Period period{start, start + period_length};
  Builder builder(rules, period);
  std::vector<std::int64_t> rates;
  const auto close_what_is_over = [&](Time now) {
    while (now >= period.end + rules.max_skew) {
      period = {period.end, period.end + period_length};
      rates.push_back(builder.close(now, period).bookings.at(0).rate.value().value.billionths);
    }
  };

  std::mt19937 rng(1);
  std::vector<std::int64_t> beats(delivery.batch / beat);
  for (Time now = start + delivery.batch; now <= start + half_day; now += delivery.batch) {
    std::iota(beats.begin(), beats.end(), (now - delivery.batch - start) / beat);
    if (delivery.order == Order::newest_first) std::reverse(beats.begin(), beats.end());
    if (delivery.order == Order::shuffled) std::shuffle(beats.begin(), beats.end(), rng);
    for (const std::int64_t n : beats) {
      const Amount price{150'000'000'000 + n * n % 1'000'003};
      give(builder, {"Aoba", "USD/JPY", price, price, start + n * beat}, now);
    }
    if (!delivery.closes_late) close_what_is_over(now);
  }

  close_what_is_over(start + half_day + rules.max_skew);
  return {rates, watch.cpu_seconds()};
}

// Work that grows with the square of the backlog takes far more than ten times as long here.
static bool keeps_up(const Run &live, Duration period_length, Delivery delivery) {
  const Run backlog = run(period_length, delivery);
  const bool is_same = backlog.rates == live.rates;
  if (is_same && backlog.cpu_seconds <= 10 * live.cpu_seconds) return true;

  std::printf("Periods of %Lg s, batches of %Lg s in order %d, closed %s: %s rates in %.2f s, against %.2f s live.\n",
              period_length / 1.0s, delivery.batch / 1.0s, static_cast<int>(delivery.order),
              delivery.closes_late ? "late" : "on time", is_same ? "the same" : "different",
              backlog.cpu_seconds, live.cpu_seconds);
  return false;
}

int main() {
  int failures = 0;
  for (const Duration period_length : {Duration{1s}, half_day}) {
    const Run live = run(period_length, {beat, Order::oldest_first, false});
    for (const Duration batch : {beat, Duration{1min}, half_day}) {
      for (const Order order : {Order::oldest_first, Order::newest_first, Order::shuffled}) {
        for (const bool closes_late : {false, true}) {
          failures += !keeps_up(live, period_length, {batch, order, closes_late});
        }
      }
    }
  }

  if (failures > 0) return 1;
  std::puts("Every backlog kept up.");
}
