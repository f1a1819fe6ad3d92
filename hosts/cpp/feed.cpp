// A small feed program, with a log on standard input in place of the banks' connections.
//
//     feed START_SECONDS PERIOD_SECONDS < LOG
//
// Each line is `RECEIVED_MS STAMP_MS BANK PAIR BID ASK`, and times count from 1970 in UTC. It prints
// a report for each period, up to the one in which the last good quote was received. It
// exits with 1 if it can't read the log or write a report.
#include <algorithm>
#include <cstdio>
#include <iostream>
#include <sstream>

#include "booking.hpp"

using namespace booking;
using namespace std::chrono_literals;

static Rules house_rules() {
  Rules rules{};
  rules.home = "JPY";
  rules.via = "USD";
  rules.banks = {"Aoba", "Botan", "Chidori"};
  for (const char *name : {"USD/JPY", "EUR/JPY", "EUR/USD", "USD/THB", "JPY/KRW"}) {
    // Stale after 30 seconds, a stray beyond 0.5%, two banks have to agree, and no spread above 1%.
    rules.pairs.push_back({name, 30s, Percent{50}, 2, Percent{100}});
  }
  rules.currencies = {{"USD", 1, 2}, {"EUR", 1, 2}, {"THB", 1, 4}, {"KRW", 100, 2}};
  rules.min_coverage = Percent{8000};
  rules.rounding = Rounding::half_up;
  rules.max_skew = 2s;
  return rules;
}

static std::string seconds(Duration length) {
  std::string text = std::to_string(length / 1s);
  if (length % 1s != 0s) {
    text += "." + std::to_string((length % 1s + 1s).count()).substr(1);
    text.erase(text.find_last_not_of('0') + 1);
  }
  return text + "s";
}

static void print(const char *route, const std::optional<Evidence> &evidence) {
  if (!evidence) return;
  const int coverage = static_cast<int>(evidence->coverage.hundredths);
  std::printf("  %s", route);
  for (const std::string &pair : evidence->pairs) std::printf(" %s", pair.c_str());
  std::printf(": %d.%02d%% covered\n", coverage / 100, coverage % 100);
  for (const Exclusion &item : evidence->exclusions) {
    std::printf("    without %s on %s: stale %s, stray %s\n", item.bank.c_str(), item.pair.c_str(),
                seconds(item.stale).c_str(), seconds(item.stray).c_str());
  }
}

static void print(const Report &report, const Rules &rules) {
  std::printf("From %s to %s\n", seconds(report.period.start.time_since_epoch()).c_str(),
              seconds(report.period.end.time_since_epoch()).c_str());
  for (const Booking &item : report.bookings) {
    std::string answer;
    switch (item.outcome) {
      case Outcome::direct: answer = " = " + item.rate->text + " " + rules.home; break;
      case Outcome::cross: answer = " = " + item.rate->text + " " + rules.home + " through " + rules.via; break;
      case Outcome::too_thin: answer = " has no rate: too little coverage"; break;
      case Outcome::out_of_range: answer = " has no rate: it doesn't fit its unit and places"; break;
      case Outcome::closed: answer = " has no rate: it's closed"; break;
      case Outcome::routes_disagree: answer = " has no rate: its routes disagree"; break;
    }
    std::printf("%s %s%s\n", std::to_string(item.per).c_str(), item.currency.c_str(), answer.c_str());
    print("direct", item.direct);
    print("cross", item.cross);
  }
}

// Reads a count of `unit`. Up to the year 9999, nothing that's done with it here can overflow.
static std::optional<Duration> read_duration(const std::string &text, Duration unit) {
  std::istringstream in(text);
  std::int64_t count;
  if (!(in >> count) || !in.eof() || count < 0 || count > 253'402'300'800s / unit) return std::nullopt;
  return count * unit;
}

static void replay(Time start, Duration length) {
  const Rules rules = house_rules();
  Period period{start, start + length};
  Builder builder(rules, period);
  const auto close = [&] {
    const Period next{period.end, period.end + length};
    print(builder.close(period.end + rules.max_skew, next), rules);
    if (std::fflush(stdout) != 0 || std::ferror(stdout)) throw std::runtime_error("can't write a report");
    period = next;
  };

  long line_number = 0;
  const auto skip = [&](const std::string &why) {
    std::fprintf(stderr, "line %ld: %s\n", line_number, why.c_str());
  };

  Time latest = start;
  for (std::string line; std::getline(std::cin, line);) {
    line_number++;

    // A crash may have taken the last digits of the price along with the newline.
    if (std::cin.eof()) {
      skip("the line is cut short");
      break;
    }

    std::string received_ms, stamp_ms, bank, pair, bid_text, ask_text, extra;
    std::istringstream(line) >> received_ms >> stamp_ms >> bank >> pair >> bid_text >> ask_text >> extra;
    const auto received = read_duration(received_ms, 1ms), stamp = read_duration(stamp_ms, 1ms);
    const auto bid = read_price(bid_text), ask = read_price(ask_text);
    if (!received || !stamp || !bid || !ask || !extra.empty()) {
      skip("that isn't a quote");
      continue;
    }

    const Time now{*received};
    if (auto refusal = builder.push({bank, pair, *bid, *ask, Time{*stamp}}, now)) {
      skip(message(*refusal));
      continue;
    }

    // Closing can't be undone, so time moves on only for a line whose stamp bears it out.
    latest = std::max(latest, now);
    while (now >= period.end + rules.max_skew) close();
  }

  if (std::cin.bad() || std::ferror(stdin)) throw std::runtime_error("can't read the log");
  while (period.start <= latest) close();
}

int main(int argc, char **argv) {
  const auto start = argc == 3 ? read_duration(argv[1], 1s) : std::nullopt;
  const auto length = argc == 3 ? read_duration(argv[2], 1s) : std::nullopt;
  if (!start || !length || *length == 0s) {
    std::fputs("usage: feed START_SECONDS PERIOD_SECONDS < LOG\n", stderr);
    return 2;
  }

  try {
    replay(Time{*start}, *length);
  } catch (const std::exception &error) {
    std::fprintf(stderr, "feed: %s\n", error.what());
    return 1;
  }
}
