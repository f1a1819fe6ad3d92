// Tests that each call gives its usual answer or `Stopped` when memory runs short, and that a
// builder gives its memory back.
#include <sys/wait.h>
#include <unistd.h>

#include <algorithm>
#include <cstdio>
#include <functional>
#include <memory>
#include <thread>

#include "booking.hpp"
#include "scarce.hpp"
#include "support.hpp"

using namespace booking;
using namespace std::chrono_literals;

static int failures = 0;

// Runs a test in a process of its own, since it may abort.
static void passes(const std::string &name, const std::function<bool()> &test) {
  std::fflush(stdout);
  const pid_t child = fork();
  if (child == 0) _exit(test() ? 0 : 1);

  int status = 0;
  if (waitpid(child, &status, 0) == child && status == 0) return;
  std::printf("memory.cpp: %s: %s\n", WIFSIGNALED(status) ? "died" : "failed", name.c_str());
  failures++;
}

static const Time start{1'799'283'300s}, end = start + 60s;
static const Period first{start, end}, next{end, end + 60s};

static Rules dollar_rules() {
  return {"JPY", "USD", {"Aoba", "Botan"}, {{"USD/JPY", 60s, Percent{50}, 2, Percent{1'00}}}, {{"USD", 1, 2}},
          Percent{80'00}, Rounding::half_up, 2s};
}

static Quote dollar(std::string_view bank, Time stamp) {
  return {bank, "USD/JPY", read_price("150.24").value(), read_price("150.27").value(), stamp};
}

static std::unique_ptr<Builder> quoted_builder() {
  auto builder = std::make_unique<Builder>(dollar_rules(), first);
  for (const char *bank : {"Aoba", "Botan"}) give(*builder, dollar(bank, start), start);
  return builder;
}

static bool closes_with_its_rate(Builder &builder) {
  return builder.close(end + 2s, next).bookings.at(0).rate.value().text == "150.26";
}

static void test_calls_with_no_memory_left() {
  Rules bad_rules = dollar_rules();
  bad_rules.via = "usd";
  const auto try_call = [](const char *name, const std::function<bool(Builder &)> &is_usual) {
    passes(name, [&] {
      const auto builder = quoted_builder();
      scarce::limit = scarce::used.load();
      try {
        return is_usual(*builder);
      } catch (const Stopped &) {
        return true;
      }
    });
  };

  try_call("a refusal's message", [](Builder &builder) {
    const Refusal refusal = builder.push({"Aoba", "USD/JPY", {0}, {0}, start}, start).value();
    return message(refusal) == "a price has to be above 0 and at most a billion";
  });
  try_call("closing too early", [](Builder &builder) {
    return complaint([&] { (void)builder.close(end, next); }) == "quotes for this period may still arrive";
  });
  try_call("closing on time", closes_with_its_rate);
  try_call("bad rules", [&](Builder &) {
    return complaint([&] { Builder(bad_rules, first); }) == "via is \"usd\", but no pair joins that to JPY";
  });
}

static void test_one_failed_allocation_loses_no_report() {
  const auto counted = quoted_builder();
  scarce::is_counting = true;
  failures += !closes_with_its_rate(*counted);
  scarce::is_counting = false;

  const long allocations = scarce::count.exchange(0);
  failures += allocations == 0;
  for (long n = 0; n < allocations; n++) {
    passes("allocation " + std::to_string(n) + " of a close", [&] {
      const auto builder = quoted_builder();
      scarce::first_to_fail = scarce::last_to_fail = n;
      scarce::is_counting = true;
      for (int tries = 0; tries < 2; tries++) {
        try {
          return closes_with_its_rate(*builder);
        } catch (const Stopped &) {
        }
      }
      return true;
    });
  }
}

// Gives a builder a quote each millisecond from its period's end on. Returns how many it took.
static long pile_up(Builder &builder, long most) {
  long taken = 0;
  try {
    while (taken < most && !builder.push(dollar("Aoba", end + taken * 1ms), end + taken * 1ms)) taken++;
  } catch (const Stopped &) {
  }
  return taken;
}

static void test_a_stopped_builder_makes_room_for_the_next() {
  passes("a builder after one that filled the memory", [] {
    scarce::limit = 200'000 * 1024;
    const auto bystander = quoted_builder();
    auto builder = quoted_builder();
    if (pile_up(*builder, LONG_MAX) < 1'000'000) return false;

    builder.reset();
    builder = quoted_builder();
    return pile_up(*builder, 1'000'000) == 1'000'000 && closes_with_its_rate(*bystander);
  });
}

static std::string text_of(const std::string &text) { return text; }
static std::string text_of(std::optional<Refusal> refusal) { return refusal ? message(*refusal) : "taken"; }
static std::string text_of(std::optional<Amount> price) { return price ? std::to_string(price->billionths) : "none"; }

// Makes a call, and counts only the allocations inside it. Any other exception ends the process.
template <class Call> static std::string answer_to(Call call) {
  try {
    scarce::is_counting = true;
    const auto result = call();
    scarce::is_counting = false;
    return text_of(result);
  } catch (const std::invalid_argument &error) {
    scarce::is_counting = false;
    return error.what();
  } catch (const Stopped &) {
    scarce::is_counting = false;
    return "stopped";
  }
}

// Makes every kind of call, with every kind of answer, and returns the answers. A call that stops is
// tried once more. With `has_threads`, each call is its thread's first.
static std::vector<std::string> session(bool has_threads) {
  std::vector<std::string> answers;
  const auto ask = [&](auto call) {
    std::string answer = "stopped";
    for (int tries = 0; tries < 2 && answer == "stopped"; tries++) {
      const auto run = [&] { answer = answer_to(call); };
      has_threads ? std::thread(run).join() : run();
    }
    answers.push_back(answer);
  };

  // The long name doesn't fit inside a std::string.
  Rules rules = dollar_rules();
  rules.banks.push_back("a bank that never quotes");
  for (const char *name : {"EUR/JPY", "EUR/USD"}) rules.pairs.push_back({name, 60s, Percent{50}, 1});
  rules.currencies.push_back({"EUR", 1'000, 9, {{2027, 1, 4}}, Percent{1'00}});
  rules.calendar = Calendar{9h, {{Weekday::thursday, 9h, 17h}}, {{2027, 1, 1}}};
  Rules bad_via = rules, not_utf8 = rules;
  bad_via.via = "usd";
  not_utf8.home = "\xff";

  std::optional<Builder> builder;
  const auto make = [&](const Rules &given, Period period) {
    ask([&] { return builder.emplace(given, period), std::string("made"); });
  };
  make(bad_via, first);
  make(not_utf8, first);
  make(rules, {start, start});
  make(rules, {start, Time::max()});
  make(rules, first);
  if (!builder) return answers;

  const auto push = [&](Quote quote, Time now) { ask([&] { return builder->push(quote, now); }); };
  const auto close = [&](Time now, Period then) { ask([&] { return builder->close(now, then); }); };
  for (const Time now : {start, start + 30s, end + 1s}) {
    for (const char *bank : {"Aoba", "Botan", "Daiko"}) push(dollar(bank, now), now);
    push({"Aoba", "EUR/USD", {1'080'000'000}, {1'080'000'000}, now}, now);
    push({"Aoba", "EUR/JPY", {163'000'000'000}, {163'000'000'000}, now}, now);
  }
  push(dollar("Aoba", end), Time::max());
  close(end, next);
  close(Time::max(), next);
  close(end + 2s, first);
  close(end + 2s, next);
  close(next.end + 2s, {next.end, next.end + 60s});

  for (int n = 0; n <= static_cast<int>(Refusal::too_wide); n++) ask([&] { return message(static_cast<Refusal>(n)); });
  for (const char *text : {"150.125", "NaN"}) ask([&] { return read_price(text); });
  ask([&] { return builder.reset(), std::string("destroyed"); });
  return answers;
}

static bool are_usual_or_stopped(const std::vector<std::string> &answers, const std::vector<std::string> &usual) {
  return std::equal(answers.begin(), answers.end(), usual.begin(), [](const auto &given, const auto &right) {
    return given == right || given == "stopped";
  });
}

// A quote or a report that was lost with no `Stopped` shows as a later answer that's changed. And
// wherever a session stopped, it has to leave no byte in use.
static void test_every_failed_allocation(bool has_threads) {
  const std::vector<std::string> usual = session(has_threads);
  const long allocations = scarce::count.exchange(0);
  failures += allocations == 0 || std::count(usual.begin(), usual.end(), "stopped") > 0;
  for (long n = 0; n < allocations; n++) {
    for (const long last : {n, n + 1, LONG_MAX}) {
      passes("allocations " + std::to_string(n) + " to " + std::to_string(last) + " of a session", [&] {
        scarce::first_to_fail = n;
        scarce::last_to_fail = last;
        const long used_before = scarce::used;
        const bool is_right = are_usual_or_stopped(session(has_threads), usual);
        return is_right && scarce::used == used_before;
      });
    }
  }
}

int main() {
  test_calls_with_no_memory_left();
  test_one_failed_allocation_loses_no_report();
  test_a_stopped_builder_makes_room_for_the_next();
  for (const bool has_threads : {false, true}) test_every_failed_allocation(has_threads);
  if (failures > 0) return 1;
  std::puts("The memory tests passed.");
}
