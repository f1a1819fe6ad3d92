// The booking library for C++17. This only converts values and errors, frees memory and takes a
// lock. What each field means is in booking.h, which is generated with the library.
#pragma once

#include <chrono>
#include <cstdint>
#include <memory>
#include <mutex>
#include <new>
#include <optional>
#include <stdexcept>
#include <string>
#include <string_view>
#include <type_traits>
#include <vector>

// Otherwise the handle's type is hidden, and gcc warns about each class that holds one.
#ifndef STET_HIDES_NOTHING
#define STET_HIDES_NOTHING
#endif
#include "booking.h"

namespace booking {

using Duration = std::chrono::microseconds;
using Time = std::chrono::time_point<std::chrono::system_clock, Duration>;

// Exact decimals. Amount{150'250'000'000} is 150.25, and Percent{25} is 0.25%. Never begin one
// with 0, which C++ reads as octal.
struct Amount { std::int64_t billionths; };
struct Percent { std::int64_t hundredths; };

enum class Rounding {
  half_up = booking_Rounding_half_up,
  half_even = booking_Rounding_half_even,
  down = booking_Rounding_down,
  up = booking_Rounding_up,
};

struct Pair {
  std::string name;
  Duration max_age;
  Percent max_deviation;
  int min_banks;
  std::optional<Percent> max_spread = std::nullopt;
};

enum class Weekday { monday = 1, tuesday, wednesday, thursday, friday, saturday, sunday };

struct Holiday { int year, month, day; };

struct Calendar {
  // `opens` and `closes` count from local midnight.
  struct Session { Weekday weekday; Duration opens, closes; };

  Duration utc_offset;
  std::vector<Session> sessions;
  std::vector<Holiday> holidays = {};
};

struct Currency {
  std::string code;
  std::int64_t per;
  int places;
  std::vector<Holiday> holidays = {};
  std::optional<Percent> margin = std::nullopt;
};

struct Rules {
  std::string home, via;
  std::vector<std::string> banks;
  std::vector<Pair> pairs;
  std::vector<Currency> currencies;
  Percent min_coverage;
  Rounding rounding;
  Duration max_skew;
  std::optional<Calendar> calendar = std::nullopt;
};

struct Period { Time start, end; };
struct Quote { std::string_view bank, pair; Amount bid, ask; Time stamp; };

enum class Refusal {
  unknown_bank = booking_Refusal_unknown_bank,
  unknown_pair = booking_Refusal_unknown_pair,
  bad_price = booking_Refusal_bad_price,
  bid_above_ask = booking_Refusal_bid_above_ask,
  too_late = booking_Refusal_too_late,
  too_early = booking_Refusal_too_early,
  too_wide = booking_Refusal_too_wide,
};

enum class Outcome {
  too_thin = booking_Outcome_too_thin,
  out_of_range = booking_Outcome_out_of_range,
  direct = booking_Outcome_direct,
  cross = booking_Outcome_cross,
  closed = booking_Outcome_closed,
  routes_disagree = booking_Outcome_routes_disagree,
};

struct Rate { Amount value; std::string text; };
struct Exclusion { std::string bank, pair; Duration stale, stray; };

struct Evidence {
  std::vector<std::string> pairs;
  Duration covered;
  Percent coverage;
  std::vector<Exclusion> exclusions;
};

struct Booking {
  std::string currency;
  std::int64_t per;
  Outcome outcome;
  std::optional<Rate> rate;  // There is one if the outcome is direct or cross.
  std::optional<Evidence> direct, cross;
  Duration open = {};
  // These need a rate and a margin. One that rounds to zero or to more than a billion is left out.
  std::optional<Rate> buying = std::nullopt, selling = std::nullopt;
};

struct Report { Period period; std::vector<Booking> bookings; };

// A call stopped partway through, as when memory runs out. If it was a Builder's, that Builder is
// lost, and all its later calls throw this too.
struct Stopped : std::runtime_error { using std::runtime_error::runtime_error; };

namespace detail {

// This is made as the program starts. Making an exception's message takes memory, but a copy doesn't.
inline const Stopped out_of_memory{"Memory"};

// Whatever allocates in C++ has to be inside this, even the making of another exception.
template <class Call> auto or_stopped(Call call) {
  try {
    return call();
  } catch (const std::bad_alloc &) {
    throw out_of_memory;
  }
}

// An export that may stop has to be called in its `try` form, since the plain one would abort.
inline void check(booking_TryStatus status) {
  if (status != booking_RETURNED) throw Stopped(booking_stopped());
}

// Records what the library allocates in the calls that are given it. That's the only way to free what
// a stopped call was holding.
struct Heap : booking_Heap {
  Heap() : booking_Heap{} {}
  ~Heap() { booking_free_heap(this); }
  Heap(const Heap &) = delete;
  Heap &operator=(const Heap &) = delete;
};

// A capacity of 0 tells the library that the memory is only lent to it.
inline booking_Text lend(const std::string &text) { return {text.data(), text.size(), 0}; }

inline booking_Bytes lend_bytes(std::string_view text) {
  return {reinterpret_cast<const std::uint8_t *>(text.empty() ? "" : text.data()), text.size()};
}

inline booking_Decimal2OrNone raw_percent(std::optional<Percent> percent) {
  if (!percent) return {};
  return {true, percent->hundredths};
}

inline std::vector<booking_Holiday> raw_holidays(const std::vector<Holiday> &holidays) {
  std::vector<booking_Holiday> raw;
  for (const Holiday &holiday : holidays) raw.push_back({holiday.year, holiday.month, holiday.day});
  return raw;
}

// A time outside the library's range would stop the call, and so lose the Builder.
inline booking_Moment moment(Time time) {
  constexpr std::int64_t limit = std::int64_t{1} << 59;
  const std::int64_t micros = time.time_since_epoch().count();
  if (micros < -limit || micros > limit) throw std::invalid_argument("a time is out of range");
  return micros;
}

inline std::string from(const booking_Text &text) { return {text.data, text.size}; }
inline Rate from(const booking_Rate &rate) { return {{rate.value}, from(rate.text)}; }

inline std::string message(booking_BadPeriod problem) {
  Heap heap;
  booking_Text text;
  check(booking_try_BadPeriod_message(&heap, problem, &text));
  return from(text);
}

inline std::optional<Rate> from(const booking_RateOrNone &maybe) {
  if (!maybe.is_some) return std::nullopt;
  return from(maybe.value);
}

inline std::optional<Evidence> from(const booking_EvidenceOrNone &maybe) {
  if (!maybe.is_some) return std::nullopt;
  const booking_Evidence &raw = maybe.value;
  Evidence evidence{{}, Duration{raw.covered}, {raw.coverage}, {}};
  for (std::size_t i = 0; i < raw.pairs.size; i++) evidence.pairs.push_back(from(raw.pairs.data[i]));
  for (std::size_t i = 0; i < raw.exclusions.size; i++) {
    const booking_Exclusion &item = raw.exclusions.data[i];
    evidence.exclusions.push_back(
        {from(item.bank), from(item.pair), Duration{item.stale}, Duration{item.stray}});
  }
  return evidence;
}

inline Report from(const booking_Report &raw) {
  Report report{{Time{Duration{raw.period.start}}, Time{Duration{raw.period.end}}}, {}};
  for (std::size_t i = 0; i < raw.bookings.size; i++) {
    const booking_Booking &item = raw.bookings.data[i];
    const Outcome outcome{item.outcome.kind};
    std::optional<Rate> rate;
    if (outcome == Outcome::direct) rate = from(item.outcome.direct);
    if (outcome == Outcome::cross) rate = from(item.outcome.cross);
    report.bookings.push_back({from(item.currency), item.per, outcome, rate, from(item.direct),
                               from(item.cross), Duration{item.open}, from(item.buying), from(item.selling)});
  }
  return report;
}

}  // namespace detail

// Reads a price such as "150.125" exactly, or not at all.
inline std::optional<Amount> read_price(std::string_view text) {
  const booking_Decimal9OrNone price = booking_read_price(detail::lend_bytes(text));
  if (!price.is_some) return std::nullopt;
  return Amount{price.value};
}

inline std::string message(Refusal refusal) {
  return detail::or_stopped([&] {
    detail::Heap heap;
    booking_Text text;
    detail::check(booking_try_Refusal_message(&heap, static_cast<booking_Refusal>(refusal), &text));
    return detail::from(text);
  });
}

// Any thread may call a Builder, so each bank's connection can have its own.
class Builder {
 public:
  // Throws std::invalid_argument if the rules or the period make no sense.
  Builder(const Rules &rules, Period first) {
    detail::or_stopped([&] { make(rules, first); });
  }

  Builder(const Builder &) = delete;
  Builder &operator=(const Builder &) = delete;

  // Takes in a quote, or says why not. `now` is the time on the feed's own clock.
  [[nodiscard]] std::optional<Refusal> push(const Quote &quote, Time now) {
    const booking_Quote raw{detail::lend_bytes(quote.bank), detail::lend_bytes(quote.pair),
                            quote.bid.billionths, quote.ask.billionths,
                            quote.stamp.time_since_epoch().count()};
    return use([&](booking_Builder *handle) -> std::optional<Refusal> {
      booking_NothingOrRefusal pushed;
      detail::check(booking_try_Builder_push(&heap_, handle, &raw, detail::moment(now), &pushed));
      if (pushed.kind == booking_NothingOrRefusal_ok) return std::nullopt;
      return Refusal{pushed.failed};
    });
  }

  // Reports on the current period, and moves on to `next`. Throws std::invalid_argument, and changes
  // nothing, if `now` isn't yet max_skew past the end, or `next` is empty or starts too soon.
  [[nodiscard]] Report close(Time now, Period next) {
    return use([&](booking_Builder *handle) {
      const booking_Period raw{detail::moment(next.start), detail::moment(next.end)};
      booking_ReportOrBadPeriod closed;
      detail::check(booking_try_Builder_close(&heap_, handle, detail::moment(now), &raw, &closed));
      if (closed.kind == booking_ReportOrBadPeriod_failed) throw std::invalid_argument(detail::message(closed.failed));
      Report report = detail::from(closed.ok);
      detail::check(booking_try_drop_Report(&heap_, &closed.ok));
      return report;
    });
  }

 private:
  void make(const Rules &rules, Period first) {
    using detail::lend;
    std::vector<booking_Text> banks;
    std::vector<booking_Pair> pairs;
    std::vector<booking_Currency> currencies;
    std::vector<std::vector<booking_Holiday>> own_holidays;
    std::vector<booking_Holiday> holidays;
    std::vector<booking_Session> sessions;
    for (const std::string &bank : rules.banks) banks.push_back(lend(bank));
    for (const Pair &pair : rules.pairs) {
      pairs.push_back({lend(pair.name), pair.max_age.count(), pair.max_deviation.hundredths,
                       pair.min_banks, detail::raw_percent(pair.max_spread)});
    }
    own_holidays.reserve(rules.currencies.size());
    for (const Currency &currency : rules.currencies) {
      auto &own = own_holidays.emplace_back(detail::raw_holidays(currency.holidays));
      currencies.push_back({lend(currency.code), currency.per, currency.places, {own.data(), own.size(), 0},
                            detail::raw_percent(currency.margin)});
    }

    booking_Rules raw{};
    raw.home = lend(rules.home);
    raw.via = lend(rules.via);
    raw.banks = {banks.data(), banks.size(), 0};
    raw.pairs = {pairs.data(), pairs.size(), 0};
    raw.currencies = {currencies.data(), currencies.size(), 0};
    raw.min_coverage = rules.min_coverage.hundredths;
    raw.rounding = static_cast<booking_Rounding>(rules.rounding);
    raw.max_skew = rules.max_skew.count();
    if (rules.calendar) {
      for (const Calendar::Session &session : rules.calendar->sessions) {
        sessions.push_back({static_cast<int>(session.weekday), session.opens.count(), session.closes.count()});
      }
      holidays = detail::raw_holidays(rules.calendar->holidays);
      raw.calendar.is_some = true;
      raw.calendar.value.utc_offset = rules.calendar->utc_offset.count();
      raw.calendar.value.sessions = {sessions.data(), sessions.size(), 0};
      raw.calendar.value.holidays = {holidays.data(), holidays.size(), 0};
    }
    const booking_Period period{detail::moment(first.start), detail::moment(first.end)};

    // This call stops if a name isn't UTF-8, or a duration is out of range.
    booking_BuilderOrBadPeriodOrBadRules made;
    if (booking_try_Builder_new(&heap_, &raw, &period, &made) != booking_RETURNED) {
      if (booking_stopped_status() != booking_PANICKED) throw Stopped(booking_stopped());
      throw std::invalid_argument(booking_stopped());
    }
    if (made.kind == booking_BuilderOrBadPeriodOrBadRules_failed) {
      const bool is_rules = made.failed.kind == booking_BadPeriodOrBadRules_BadRules;
      throw std::invalid_argument(is_rules ? detail::from(made.failed.BadRules.message)
                                           : detail::message(made.failed.BadPeriod));
    }
    handle_ = made.ok;
  }

  // Makes a call under the lock. Any stop loses the handle, even one after the library has returned,
  // since it may have closed a period whose report the caller never got.
  template <class Call> std::invoke_result_t<Call, booking_Builder *> use(Call call) {
    const std::lock_guard lock(mutex_);
    try {
      return detail::or_stopped([&] {
        if (!handle_) throw Stopped("an earlier call stopped");
        return call(&*handle_);
      });
    } catch (const Stopped &) {
      handle_.reset();
      throw;
    }
  }

  std::mutex mutex_;
  detail::Heap heap_;  // It owns all of the handle's memory.
  std::optional<booking_Builder> handle_;
};

}  // namespace booking
