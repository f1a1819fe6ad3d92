// What the C++ tests share.
#pragma once

#include <ctime>

#include "booking.hpp"

// Pushes a quote that has to be taken.
inline void give(booking::Builder &builder, const booking::Quote &quote, booking::Time now) {
  if (auto refusal = builder.push(quote, now)) throw std::logic_error(booking::message(*refusal));
}

// Copying an exception takes no memory, so `complaint` works even when there's none left.
inline std::invalid_argument last_complaint{""};

// Returns the message of the std::invalid_argument that `call` throws, or "" if it throws none. The
// message lasts until the next complaint.
template <class Call> std::string_view complaint(Call call) {
  try {
    call();
  } catch (const std::invalid_argument &error) {
    last_complaint = error;
    return last_complaint.what();
  }
  return "";
}

// Writes out a report, so that two can be compared.
inline std::string text_of(const booking::Report &report) {
  std::string text;
  const auto add = [&](const std::string &word) { text += word + " "; };
  const auto add_time = [&](booking::Duration time) { add(std::to_string(time.count())); };
  add_time(report.period.start.time_since_epoch());
  for (const booking::Booking &item : report.bookings) {
    add(item.currency);
    add(std::to_string(static_cast<int>(item.outcome)));
    for (const auto &rate : {item.rate, item.buying, item.selling}) add(rate ? rate->text : "none");
    for (const auto &evidence : {item.direct, item.cross}) {
      if (!evidence) continue;
      add_time(evidence->covered);
      for (const std::string &pair : evidence->pairs) add(pair);
      for (const booking::Exclusion &out : evidence->exclusions) {
        add(out.bank + " " + out.pair);
        add_time(out.stale);
        add_time(out.stray);
      }
    }
  }
  return text;
}

// Counts processor time from when it's made, since a busy machine changes that less than the clock's.
class Stopwatch {
 public:
  double cpu_seconds() const { return static_cast<double>(std::clock() - began_) / CLOCKS_PER_SEC; }

 private:
  std::clock_t began_ = std::clock();
};
