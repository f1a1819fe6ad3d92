// Tests what crosses between C++ and the library. The rules themselves are tested in Stet. Each
// limit is tried from both sides, so that the header can't pass one that's even a unit off.
#include <atomic>
#include <cstdio>
#include <cstdlib>
#include <thread>

#include "booking.hpp"
#include "support.hpp"

using namespace booking;
using namespace std::chrono_literals;

#define EXPECT(condition) expect(condition, #condition, __LINE__)

static void expect(bool is_true, const char *condition, int line) {
  if (is_true) return;
  std::printf("header.cpp:%d: failed: %s\n", line, condition);
  std::exit(1);
}

static const Time start{1'800'000'000s};
static const Period first_minute{start, start + 60s}, second_minute{start + 60s, start + 120s};

static Rules sample_rules() {
  Rules rules{"JPY", "USD", {"Aoba", "Botan", "千鳥"}, {}, {}, Percent{80'00}, Rounding::half_up, 2s};
  for (const char *name : {"USD/JPY", "EUR/JPY", "EUR/USD", "GBP/JPY", "JPY/VND"}) {
    rules.pairs.push_back({name, 60s, Percent{1'00}, 2});
  }
  rules.currencies = {{"USD", 100, 0}, {"EUR", 1, 3}, {"GBP", 1, 2}, {"VND", 1, 1}};
  return rules;
}

static Quote quote(std::string_view bank, std::string_view pair, std::string_view price, Time stamp) {
  return {bank, pair, read_price(price).value(), read_price(price).value(), stamp};
}

static void test_every_outcome_arrives_with_its_evidence() {
  Builder builder(sample_rules(), first_minute);
  for (const char *bank : {"Aoba", "Botan"}) {
    EXPECT(!builder.push(quote(bank, "USD/JPY", "150.25", start), start));
    EXPECT(!builder.push(quote(bank, "JPY/VND", "170", start), start));
    EXPECT(!builder.push(quote(bank, "EUR/USD", "1.1", start + 1s), start));
  }
  EXPECT(!builder.push(quote("千鳥", "USD/JPY", "15.025", start + 45s), start + 45s));

  const Report report = builder.close(start + 62s, second_minute);
  EXPECT(report.period.start == start && report.period.end == start + 60s);
  EXPECT(report.bookings.size() == 4);

  const Booking &dollar = report.bookings[0], &euro = report.bookings[1];
  EXPECT(dollar.currency == "USD" && dollar.per == 100 && dollar.outcome == Outcome::direct);
  EXPECT(dollar.open == 60s);
  EXPECT(dollar.rate->text == "15025" && !dollar.cross && dollar.direct->exclusions.size() == 1);
  const Exclusion &excluded = dollar.direct->exclusions[0];
  EXPECT(excluded.bank == "千鳥" && excluded.pair == "USD/JPY");
  EXPECT(excluded.stale == 45s && excluded.stray == 15s);

  EXPECT(euro.outcome == Outcome::cross && euro.rate->value.billionths == 165'275'000'000);
  EXPECT(euro.cross->pairs == (std::vector<std::string>{"EUR/USD", "USD/JPY"}));
  EXPECT(euro.cross->covered == 59s && euro.cross->coverage.hundredths == 98'33);
  EXPECT(euro.direct->covered == 0s);

  EXPECT(report.bookings[2].outcome == Outcome::too_thin && !report.bookings[2].rate);
  EXPECT(report.bookings[3].outcome == Outcome::out_of_range && !report.bookings[3].rate);
}

// Books the first minute, when the first `bank_count` banks give one quote each at its start.
static Booking book(const Rules &rules, std::string_view price, std::size_t bank_count = 2) {
  Builder builder(rules, first_minute);
  for (std::size_t i = 0; i < bank_count; i++) {
    EXPECT(!builder.push(quote(rules.banks[i], "USD/JPY", price, start), start));
  }
  return builder.close(start + 62s, second_minute).bookings.at(0);
}

static void test_each_rounding_arrives() {
  const auto rates = [](Rounding rounding) {
    Rules rules = sample_rules();
    rules.currencies = {{"USD", 1, 2}};
    rules.rounding = rounding;
    std::string texts;
    for (const char *price : {"150.121", "150.125", "150.129"}) texts += book(rules, price).rate.value().text + " ";
    return texts;
  };
  EXPECT(rates(Rounding::half_up) == "150.12 150.13 150.13 ");
  EXPECT(rates(Rounding::half_even) == "150.12 150.12 150.13 ");
  EXPECT(rates(Rounding::down) == "150.12 150.12 150.12 ");
  EXPECT(rates(Rounding::up) == "150.13 150.13 150.13 ");
}

static void test_min_coverage_and_max_age_arrive() {
  for (const std::int64_t hundredths : {1, 33'33, 80'01, 100'00}) {
    Rules rules = sample_rules();
    rules.min_coverage = Percent{hundredths};
    const Duration enough = hundredths * 6ms;  // A hundredth of a percent of a minute is 6 ms.
    rules.pairs[0].max_age = enough;
    EXPECT(book(rules, "150").outcome == Outcome::direct);
    rules.pairs[0].max_age = enough - 1us;
    const Booking thin = book(rules, "150");
    EXPECT(thin.outcome == Outcome::too_thin && thin.direct->covered == enough - 1us);
    EXPECT(thin.direct->coverage.hundredths == hundredths - 1);
  }
}

static void test_min_banks_arrives() {
  Rules rules = sample_rules();
  rules.banks = {"A", "B", "C", "D", "E", "F", "G"};
  for (const int min_banks : {1, 4, 7}) {
    rules.pairs[0].min_banks = min_banks;
    EXPECT(book(rules, "150", min_banks).outcome == Outcome::direct);
    EXPECT(book(rules, "150", min_banks - 1).outcome == Outcome::too_thin);
  }
}

static void test_each_pairs_max_deviation_arrives() {
  Rules rules = sample_rules();
  rules.pairs[0].max_deviation = Percent{37};
  rules.pairs[1].max_deviation = Percent{12'01};
  Builder builder(rules, first_minute);
  for (const auto &[pair, at_limit] : {std::pair{"USD/JPY", "100.37"}, {"EUR/JPY", "112.01"}}) {
    for (const char *bank : {"Aoba", "Botan"}) EXPECT(!builder.push(quote(bank, pair, "100", start), start));
    Quote third = quote("千鳥", pair, at_limit, start);
    EXPECT(!builder.push(third, start));
    third.ask.billionths++;
    third.stamp += 7us;
    EXPECT(!builder.push(third, start));
  }

  const Report report = builder.close(start + 62s, second_minute);
  for (const int i : {0, 1}) EXPECT(report.bookings[i].direct->exclusions.at(0).stray == 60s - 7us);
}

static void test_each_pairs_max_spread_arrives() {
  Rules rules = sample_rules();
  rules.pairs[0].max_spread = Percent{37};
  rules.pairs[1].max_spread = Percent{0};
  rules.pairs[2].max_spread = Percent{100'00};
  Builder builder(rules, first_minute);
  const auto push = [&](const char *pair, const char *bid, const char *ask) {
    return builder.push({"Aoba", pair, read_price(bid).value(), read_price(ask).value(), start}, start);
  };
  EXPECT(!push("USD/JPY", "199.63", "200.37") && push("USD/JPY", "199.63", "200.370000001") == Refusal::too_wide);
  EXPECT(!push("EUR/JPY", "150", "150") && push("EUR/JPY", "150", "150.000000001") == Refusal::too_wide);
  EXPECT(!push("EUR/USD", "1", "3") && push("EUR/USD", "1", "3.000000001") == Refusal::too_wide);
  EXPECT(!push("GBP/JPY", "0.000000001", "1000000000"));
  EXPECT(message(Refusal::too_wide) == "the spread is too wide");

  for (const std::int64_t hundredths : {INT64_MIN, INT64_C(-1), INT64_C(10001), INT64_MAX}) {
    rules.pairs[3].max_spread = Percent{hundredths};
    EXPECT(complaint([&] { Builder(rules, first_minute); }) == "GBP/JPY needs a max_spread from 0 to 100");
  }
}

// A caller may have logged a refusal by its number.
static_assert(static_cast<int>(Refusal::too_late) == 4 && static_cast<int>(Refusal::too_early) == 5);
static_assert(static_cast<int>(Refusal::too_wide) == 6);

static void test_max_skew_and_the_clock_arrive() {
  Rules rules = sample_rules();
  const Duration skew = rules.max_skew = 3'000'007us;
  const Period first{start + 3us, start + 60s + 5us}, next{start + 61s + 9us, start + 120s + 1us};
  Builder builder(rules, first);
  const Time now = start + 11us;
  const auto push_at = [&](Time stamp) { return builder.push(quote("Aoba", "USD/JPY", "150", stamp), now); };
  EXPECT(!push_at(now + skew) && push_at(now + skew + 1us) == Refusal::too_early);
  EXPECT(!push_at(now - skew) && push_at(now - skew - 1us) == Refusal::too_late);

  EXPECT(complaint([&] { (void)builder.close(first.end + skew - 1us, next); }) != "");
  const Report report = builder.close(first.end + skew, next);
  EXPECT(report.period.start == first.start && report.period.end == first.end);
  EXPECT(report.bookings[0].direct->exclusions.at(1).stale == first.end - first.start);
  const Period second = builder.close(next.end + skew, {next.end, next.end + 1s}).period;
  EXPECT(second.start == next.start && second.end == next.end);
}

// A house that keeps its books in euros, and goes through the yen, to the last place of a mid.
static void test_currencies_and_prices_arrive() {
  Rules rules = sample_rules();
  rules.home = "EUR";
  rules.via = "JPY";
  rules.currencies = {{"VND", 10'000'000'000, 9}};
  Builder builder(rules, first_minute);
  for (const char *bank : {"Aoba", "Botan"}) {
    EXPECT(!builder.push(quote(bank, "JPY/VND", "170", start), start));
    EXPECT(!builder.push({bank, "EUR/JPY", Amount{159'000'000'001}, Amount{161'000'000'002}, start}, start));
  }

  // That's 10,000,000,000 / 170 / 160.0000000015.
  const Booking dong = builder.close(start + 62s, second_minute).bookings.at(0);
  EXPECT(dong.per == 10'000'000'000 && dong.outcome == Outcome::cross && !dong.direct);
  EXPECT(dong.cross->pairs == (std::vector<std::string>{"JPY/VND", "EUR/JPY"}));
  EXPECT(dong.rate->text == "367647.058820083" && dong.rate->value.billionths == 367'647'058'820'083);
}

// Monday 4 January 2027 begins at this time in UTC.
static const Time monday{1'799'020'800s};

static std::vector<Booking> book_silence(const Rules &rules, Period period) {
  return Builder(rules, period).close(period.end + 2s, {period.end, period.end + 1s}).bookings;
}

static void test_the_offset_and_each_weekdays_sessions_arrive() {
  const Weekday week[] = {Weekday::monday, Weekday::tuesday,  Weekday::wednesday, Weekday::thursday,
                          Weekday::friday, Weekday::saturday, Weekday::sunday};
  Rules rules = sample_rules();
  for (const Duration offset : {Duration{-12h}, Duration{5h + 45min}, Duration{14h}}) {
    for (int day = 0; day < 7; day++) {
      rules.calendar = Calendar{offset, {{week[day], 13h, 24h}, {week[day], 9h + 1us, 12h + 7us}}};
      const Time midnight = monday + day * 24h - offset, opens = midnight + 9h + 1us;
      EXPECT(book_silence(rules, {midnight - 24h, opens})[0].outcome == Outcome::closed);
      EXPECT(book_silence(rules, {midnight - 24h, opens + 1us})[0].open == 1us);
      EXPECT(book_silence(rules, {midnight, midnight + 168h})[0].open == 14h + 6us);
    }
  }
}

static void test_everyones_holidays_arrive() {
  Rules rules = sample_rules();
  rules.calendar = Calendar{9h, {{Weekday::monday, 9h, 10h}, {Weekday::tuesday, 9h, 11h}, {Weekday::friday, 9h, 13h}}};
  rules.calendar->holidays = {{2028, 2, 29}, {2027, 1, 8}};
  rules.currencies[0].holidays = {{2027, 1, 4}};
  rules.currencies[1].holidays = {{2027, 1, 5}, {2027, 1, 4}};
  rules.currencies[3].holidays = {{2027, 1, 5}};
  const std::vector<Booking> bookings = book_silence(rules, {monday - 9h, monday + 159h});
  EXPECT(bookings[0].open == 2h && bookings[2].open == 3h && bookings[3].open == 1h);
  EXPECT(bookings[0].outcome == Outcome::too_thin && bookings[0].direct->exclusions.at(0).stale == 2h);

  const Booking &euro = bookings[1];
  EXPECT(euro.outcome == Outcome::closed && euro.open == 0s && !euro.rate && !euro.direct && !euro.cross);
}

// A caller may have logged an outcome by its number.
static_assert(static_cast<int>(Outcome::too_thin) == 0 && static_cast<int>(Outcome::cross) == 3);
static_assert(static_cast<int>(Outcome::closed) == 4 && static_cast<int>(Outcome::routes_disagree) == 5);

static void test_routes_that_disagree_arrive_with_no_figures() {
  Rules rules = sample_rules();
  rules.currencies = {{"EUR", 1, 2, {}, Percent{1'00}}};
  Builder builder(rules, first_minute);
  for (const char *bank : {"Aoba", "Botan"}) {
    for (const auto &[pair, price] : {std::pair{"USD/JPY", "150"}, {"EUR/USD", "1.08"}, {"EUR/JPY", "16200"}}) {
      EXPECT(!builder.push(quote(bank, pair, price, start), start));
    }
  }

  const Booking euro = builder.close(start + 62s, second_minute).bookings.at(0);
  EXPECT(euro.outcome == Outcome::routes_disagree && !euro.rate && !euro.buying && !euro.selling);
  EXPECT(euro.open == 60s && euro.direct.value().covered == 60s && euro.cross.value().covered == 60s);
}

static void test_a_bad_calendar_throws() {
  Rules rules = sample_rules();
  const auto refusal = [&](const std::optional<Calendar> &calendar) {
    rules.calendar = calendar;
    return complaint([&] { Builder(rules, first_minute); });
  };
  const Calendar::Session session{Weekday::monday, 0h, 24h};
  for (const Duration offset : {14h + 1us, -12h - 1us}) {
    EXPECT(refusal(Calendar{offset, {session}}) == "the calendar needs a utc_offset from -12 to +14 hours");
  }
  EXPECT(refusal(Calendar{}) == "the calendar has no sessions");
  EXPECT(refusal(Calendar{9h, {session, session}}) == "sessions on Monday overlap");
  EXPECT(refusal(Calendar{9h, {{Weekday{}, 9h, 17h}}}) ==
         "sessions need a weekday from 1 for Monday to 7 for Sunday, and not 0");
  EXPECT(refusal(Calendar{9h, {{Weekday::friday, 9h, 24h + 1us}}}) ==
         "sessions on Friday have to open and close from 0:00 to 24:00");
  EXPECT(refusal(Calendar{Duration::max(), {session}}) != "");
  EXPECT(refusal(Calendar{9h, {session}, {{INT32_MIN, INT32_MAX, -1}}}) ==
         "the calendar's holidays have -2147483648-2147483647--1, which isn't a date from 1970 to 9999");

  rules.currencies[1].holidays = {{2027, 4, 31}};
  EXPECT(refusal(Calendar{9h, {session}}) == "EUR's holidays have 2027-04-31, which isn't a date from 1970 to 9999");
  rules.currencies[1].holidays = {{2027, 1, 4}};
  EXPECT(refusal(std::nullopt) == "EUR's holidays have 2027-01-04, but there's no calendar");
}

static void test_each_currencys_margin_and_figures_arrive() {
  Rules rules = sample_rules();
  rules.currencies = {{"USD", 1, 9, {}, Percent{1'01}}, {"EUR", 1, 3, {}, Percent{0}}, {"GBP", 1, 2},
                      {"VND", 1, 1, {}, Percent{99'99}}};
  Builder builder(rules, first_minute);
  for (const char *bank : {"Aoba", "Botan"}) {
    for (const auto &[pair, price] : {std::pair{"USD/JPY", "150.00001"}, {"EUR/USD", "1.1"}, {"GBP/JPY", "190"},
                                      {"JPY/VND", "20.1"}}) {
      EXPECT(!builder.push(quote(bank, pair, price, start), start));
    }
  }

  const Report report = builder.close(start + 62s, second_minute);
  const Booking &dollar = report.bookings[0], &euro = report.bookings[1];
  EXPECT(dollar.buying.value().text == "148.485009899" && dollar.buying->value.billionths == 148'485'009'899);
  EXPECT(dollar.selling.value().text == "151.515010101" && dollar.selling->value.billionths == 151'515'010'101);
  EXPECT(euro.outcome == Outcome::cross && euro.buying.value().text == "165.000" && euro.selling.value().text == "165.000");

  const Booking &pound = report.bookings[2], &dong = report.bookings[3];
  EXPECT(pound.rate && !pound.buying && !pound.selling);
  EXPECT(dong.outcome == Outcome::out_of_range && !dong.buying && !dong.selling);

  // Either figure can be left out alone.
  rules.currencies = {{"USD", 1, 2, {}, Percent{60'00}}};
  const Booking lowest = book(rules, "0.01"), highest = book(rules, "1000000000");
  EXPECT(lowest.rate && !lowest.buying && lowest.selling.value().text == "0.02");
  EXPECT(highest.rate && highest.buying.value().text == "400000000.00" && !highest.selling);
}

static void test_a_bad_margin_throws() {
  Rules rules = sample_rules();
  const auto refusal = [&](std::int64_t hundredths) {
    rules.currencies[1].margin = Percent{hundredths};
    return complaint([&] { Builder(rules, first_minute); });
  };
  EXPECT(refusal(0) == "" && refusal(99'99) == "");
  for (const std::int64_t hundredths : {INT64_MIN, INT64_C(-1), INT64_C(10000), INT64_MAX}) {
    EXPECT(refusal(hundredths) == "EUR needs a margin of at least 0 and below 100");
  }
}

static void test_garbage_from_a_bank_is_refused() {
  Builder builder(sample_rules(), first_minute);
  const Amount one{1}, two{2}, lowest{INT64_MIN}, highest{INT64_MAX};
  EXPECT(builder.push({"\xff\xfe", "USD/JPY", one, one, start}, start) == Refusal::unknown_bank);
  EXPECT(builder.push({"Aoba", {}, one, one, start}, start) == Refusal::unknown_pair);
  EXPECT(builder.push({"Aoba", "USD/JPY", lowest, highest, start}, start) == Refusal::bad_price);
  EXPECT(builder.push({"Aoba", "USD/JPY", two, one, start}, start) == Refusal::bid_above_ask);
  EXPECT(builder.push({"Aoba", "USD/JPY", one, one, Time::min()}, start) == Refusal::too_late);
  EXPECT(builder.push({"Aoba", "USD/JPY", one, one, Time::max()}, start) == Refusal::too_early);
  EXPECT(message(Refusal::bid_above_ask) == "the bid is above the ask");
  EXPECT(!read_price("NaN") && !read_price("\xff") && !read_price({}));
}

static void test_a_refusals_message_arrives() {
  Builder builder(sample_rules(), first_minute);
  const auto reason = [&](const char *bank, const char *pair, Time now) {
    return message(builder.push(quote(bank, pair, "150", start), now).value());
  };
  EXPECT(reason("Daiko", "USD/JPY", start) == "the bank isn't in the rules");
  EXPECT(reason("Aoba", "JPY/USD", start) == "the pair isn't in the rules");
  EXPECT(reason("Aoba", "USD/JPY", start + 3s) == "the stamp is too far behind the feed's clock");
}

static void test_a_callers_mistake_throws() {
  Rules rules = sample_rules();
  EXPECT(complaint([&] { Builder(rules, {start, start}); }) == "a period has to end after it starts");
  rules.via = "";
  EXPECT(complaint([&] { Builder(rules, first_minute); }) == "via is \"\", but no pair joins that to JPY");
  rules.via = "JPY";
  EXPECT(complaint([&] { Builder(rules, first_minute); }) == "");
  rules.pairs.push_back({std::string("GBP/CHF \0", 9), 60s, Percent{1'00}, 2});
  EXPECT(complaint([&] { Builder(rules, first_minute); }) ==
         "a pair's name can't have a space or a control character, as \"GBP/CHF \\0\" does");
  rules.pairs.pop_back();
  rules.banks.push_back("Aoba");
  EXPECT(complaint([&] { Builder(rules, first_minute); }) == "the bank Aoba is listed twice");
  rules.banks.back() = "\x90\xe7\x92\xb9";  // Shift JIS
  EXPECT(complaint([&] { Builder(rules, first_minute); }) != "");
  EXPECT(complaint([&] { Builder(Rules{}, first_minute); }) != "");

  Builder builder(sample_rules(), first_minute);
  const auto close_at = [&](Time now) { (void)builder.close(now, second_minute); };
  EXPECT(complaint([&] { close_at(start + 61s); }) == "quotes for this period may still arrive");
  EXPECT(complaint([&] { close_at(Time::max()); }) == "a time is out of range");
  EXPECT(complaint([&] { (void)builder.close(start + 62s, {start + 59s, start + 120s}); }) ==
         "the next period starts before this one ends");
  EXPECT(complaint([&] { close_at(start + 62s); }) == "");
}

// In each second, every bank pushes a thousand quotes from its own thread. The first minute is
// closed while they do.
static void test_banks_push_from_their_own_threads() {
  const Rules rules = sample_rules();
  Builder builder(rules, first_minute);
  std::atomic<int> refused = 0;
  std::vector<Report> reports;
  for (int second = 0; second < 120; second++) {
    const Time now = start + second * 1s;
    std::vector<std::thread> threads;
    for (const std::string &bank : rules.banks) {
      threads.emplace_back([&] {
        for (int ms = 0; ms < 1000; ms++) {
          const Amount price{150'000'000'000 + (second * 1000LL + ms) * 20'000};
          if (builder.push({bank, "USD/JPY", price, price, now + ms * 1ms}, now)) refused++;
        }
      });
    }
    if (second == 62) reports.push_back(builder.close(now, second_minute));
    for (std::thread &thread : threads) thread.join();
  }
  reports.push_back(builder.close(start + 122s, {start + 120s, start + 180s}));

  // The price climbs evenly by 1.2 a minute, so the averages are 150.59999 and 151.79999.
  EXPECT(refused == 0);
  EXPECT(reports[0].bookings[0].rate->text == "15060" && reports[1].bookings[0].rate->text == "15180");
  for (const Report &report : reports) {
    EXPECT(report.bookings[0].direct->covered == 60s && report.bookings[0].direct->exclusions.empty());
  }
}

int main() {
  test_every_outcome_arrives_with_its_evidence();
  test_each_rounding_arrives();
  test_min_coverage_and_max_age_arrive();
  test_min_banks_arrives();
  test_each_pairs_max_deviation_arrives();
  test_each_pairs_max_spread_arrives();
  test_max_skew_and_the_clock_arrive();
  test_currencies_and_prices_arrive();
  test_the_offset_and_each_weekdays_sessions_arrive();
  test_everyones_holidays_arrive();
  test_routes_that_disagree_arrive_with_no_figures();
  test_a_bad_calendar_throws();
  test_each_currencys_margin_and_figures_arrive();
  test_a_bad_margin_throws();
  test_garbage_from_a_bank_is_refused();
  test_a_refusals_message_arrives();
  test_a_callers_mistake_throws();
  test_banks_push_from_their_own_threads();
  std::puts("The C++ tests passed.");
}
