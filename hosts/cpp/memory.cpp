// Tests that each call gives its usual answer or `Stopped` when memory runs short.
#include <sys/wait.h>
#include <unistd.h>

#include <cstdio>
#include <functional>

#include "booking.hpp"
#include "scarce.hpp"

using namespace booking;
using namespace std::chrono_literals;

static int failures = 0;

// Runs a test in a process of its own, since it may abort.
static void passes(const std::string &name, const std::function<bool()> &test) {
  std::fflush(stdout);
  const pid_t child = fork();
  if (child == 0) _exit(test() ? 0 : 1);

  int status = 0;
  if (waitpid(child, &status, 0) == child && status == 0) return;
  std::printf("memory.cpp: %s: %s\n", WIFSIGNALED(status) ? "died" : "failed", name.c_str());
  failures++;
}

// These are from README.md's "Call it".
static const Time start{1'799'283'300s}, end = start + 60s;
static const Period first{start, end}, next{end, end + 60s};

static Rules readme_rules() {
  return {"JPY", "USD", {"Aoba", "Botan"}, {{"USD/JPY", 60s, Percent{50}, 2, Percent{1'00}}}, {{"USD", 1, 2}},
          Percent{80'00}, Rounding::half_up, 2s};
}

static Quote dollar(std::string_view bank, Time stamp) {
  return {bank, "USD/JPY", read_price("150.24").value(), read_price("150.27").value(), stamp};
}

static std::unique_ptr<Builder> readme_builder() {
  auto builder = std::make_unique<Builder>(readme_rules(), first);
  for (const char *bank : {"Aoba", "Botan"}) {
    if (auto refusal = builder->push(dollar(bank, start), start)) throw std::logic_error(message(*refusal));
  }
  return builder;
}

static bool closes_with_its_rate(Builder &builder) {
  return builder.close(end + 2s, next).bookings.at(0).rate.value().text == "150.26";
}

static bool complains(std::string_view complaint, const std::function<void()> &call) {
  try {
    call();
  } catch (const std::invalid_argument &error) {
    return error.what() == complaint;
  }
  return false;
}

static void test_calls_with_no_memory_left() {
  Rules bad_rules = readme_rules();
  bad_rules.via = "usd";
  const auto try_call = [](const char *name, const std::function<bool(Builder &)> &is_usual) {
    passes(name, [&] {
      const auto builder = readme_builder();
      scarce::limit = scarce::used.load();
      try {
        return is_usual(*builder);
      } catch (const Stopped &) {
        return true;
      }
    });
  };

  try_call("a refusal's message", [](Builder &builder) {
    const Refusal refusal = builder.push({"Aoba", "USD/JPY", {0}, {0}, start}, start).value();
    return message(refusal) == "a price has to be above 0 and at most a billion";
  });
  try_call("closing too early", [](Builder &builder) {
    return complains("quotes for this period may still arrive", [&] { (void)builder.close(end, next); });
  });
  try_call("closing on time", closes_with_its_rate);
  try_call("bad rules", [&](Builder &) {
    return complains("via is \"usd\", but no pair joins that to JPY", [&] { Builder(bad_rules, first); });
  });
}

static void test_one_failed_allocation_loses_no_report() {
  const auto counted = readme_builder();
  scarce::is_counting = true;
  failures += !closes_with_its_rate(*counted);
  scarce::is_counting = false;

  const long allocations = scarce::count.exchange(0);
  failures += allocations == 0;
  for (long n = 0; n < allocations; n++) {
    passes("allocation " + std::to_string(n) + " of a close", [&] {
      const auto builder = readme_builder();
      scarce::first_to_fail = scarce::last_to_fail = n;
      scarce::is_counting = true;
      for (int tries = 0; tries < 2; tries++) {
        try {
          return closes_with_its_rate(*builder);
        } catch (const Stopped &) {
        }
      }
      return true;
    });
  }
}

int main() {
  test_calls_with_no_memory_left();
  test_one_failed_allocation_loses_no_report();
  if (failures > 0) return 1;
  std::puts("The memory tests passed.");
}
