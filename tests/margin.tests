// Buying and selling rates.

import ./house { house_rules, offer, pair, rate }
import /booking { Builder }
import /books/calendar { Calendar, Holiday, Session }
import /books/checks { BadRules }
import /books/report { Booking, Period }
import /books/rules { Currency, Rules }
import /pricing/rate as rates { Rounding }
import /pricing/units { Amount, Percent }

// The time since 1970 at 10:00 in Tokyo on Thursday 7 January 2027.
const ten = 1_799_283_600s

fn minute(n: Int) -> Period {
  start = Moment.epoch() + ten + 1m * n
  Period { start, end: start + 1m }
}

fn dollar_rules(margin: Percent? = 1) -> Rules {
  var rules = house_rules([pair("USD/JPY", none)])
  rules.currencies[0].margin = margin
  rules
}

// Closes minute n, and moves on to the next.
fn close(edit builder: Builder, n: Int) -> List<Booking> {
  builder.close(minute(n).end + 2s, minute(n + 1)).bookings
}

// Books the first minute from Aoba's one quote.
fn book(rules: Rules, price: Amount, after: Duration = 0s) -> Booking {
  var builder = Builder.new(rules, minute(0))
  expect offer(edit builder, price, price, ten + after) is none
  close(edit builder, 0)[0]
}

fn has_figures(booking: Booking, buying: Str?, selling: Str?) -> Bool {
  booking.buying == buying.map(text => rate(text))
    and booking.selling == selling.map(text => rate(text))
}

test "a margin gives both figures, and changes nothing else" {
  plain = book(dollar_rules(none), 150)
  expect plain.outcome == :direct(rate("150.00")) and has_figures(plain, none, none)
  expect plain.open == 60s and plain.direct?.coverage == 100
  expect book(dollar_rules(1), 150)
    == Booking { ..plain, buying: rate("148.50"), selling: rate("151.50") }
  expect book(dollar_rules(0), 150)
    == Booking { ..plain, buying: rate("150.00"), selling: rate("150.00") }
}

test "the figures follow each period's rate" {
  var builder = Builder.new(dollar_rules(), minute(0))
  expect offer(edit builder, 150, 150, ten) is none
  expect offer(edit builder, 152, 152, ten + 30s) is none
  first = close(edit builder, 0)[0]
  expect first.outcome == :direct(rate("151.00")) and has_figures(first, "149.49", "152.51")
  second = close(edit builder, 1)[0]
  expect second.outcome == :direct(rate("152.00")) and has_figures(second, "150.48", "153.52")
}

test "they're rounded in the rate's way" {
  (rounding, buying, selling) = each(
    (Rounding.half_up, "149.00", "152.01"),
    (Rounding.half_even, "149.00", "152.00"),
    (Rounding.down, "148.99", "152.00"),
    (Rounding.up, "149.00", "152.01"),
  )

  dollar = book(Rules { ..dollar_rules(), rounding }, 150.5)
  expect dollar.outcome == :direct(rate("150.50")) and has_figures(dollar, buying, selling)
}

test "they come from the exact rate, and not from the rounded one" {
  dollar = book(dollar_rules(), 150.495)
  expect dollar.outcome == :direct(rate("150.50")) and has_figures(dollar, "148.99", "152.00")
}

fn book_won(margin: Percent?) -> List<Booking> {
  var rules = dollar_rules()
  rules.pairs.push(pair("USD/KRW", none))
  rules.currencies.push(Currency { code: "KRW", per: 100, places: 4, margin })
  var builder = Builder.new(rules, minute(0))
  expect offer(edit builder, 150, 150, ten) is none
  expect offer(edit builder, 1250, 1250, ten, pair: "USD/KRW") is none
  close(edit builder, 0)
}

test "a cross has its own currency's margin, and never the dollar's" {
  bookings = book_won(2.5)
  expect bookings[0] == book(dollar_rules(), 150)
  expect bookings[1].outcome == :cross(rate("12.0000"))
    and has_figures(bookings[1], "11.7000", "12.3000")

  won = book_won(none)[1]
  expect won.outcome == :cross(rate("12.0000")) and has_figures(won, none, none)
}

test "a booking with no rate has neither figure" {
  thin = book(dollar_rules(), 150, after: 30s)
  expect thin.outcome == :too_thin and thin.direct?.coverage == 50 and has_figures(thin, none, none)

  tiny = book(dollar_rules(), 0.001)
  expect tiny.outcome == :out_of_range and has_figures(tiny, none, none)

  calendar = Calendar {
    utc_offset: 9h,
    sessions: List.filled_by(5, n => Session { weekday: n + 1, opens: 9h, closes: 17h }),
    holidays: [Holiday { year: 2027, month: 1, day: 7 }],
  }

  holiday = book(Rules { ..dollar_rules(), calendar }, 150)
  expect holiday.outcome == :closed and has_figures(holiday, none, none)
}

test "nor has a rate that's out of range, even if one of them would fit" {
  tiny = book(dollar_rules(60), 0.004)
  expect tiny.outcome == :out_of_range and has_figures(tiny, none, none)

  var rules = dollar_rules(60)
  rules.currencies[0].per = 2
  huge = book(rules, 1_000_000_000)
  expect huge.outcome == :out_of_range and has_figures(huge, none, none)
}

test "a figure that's out of range is left out alone" {
  highest = book(dollar_rules(), 1_000_000_000)
  expect highest.outcome == :direct(rate("1000000000.00"))
    and has_figures(highest, "990000000.00", none)

  lowest = book(dollar_rules(60), 0.01)
  expect lowest.outcome == :direct(rate("0.01")) and has_figures(lowest, none, "0.02")
}

test "the widest margin still gives both" {
  dollar = book(dollar_rules(99.99), 150)
  expect dollar.outcome == :direct(rate("150.00")) and has_figures(dollar, "0.02", "299.99")
}

test "a margin has to be at least 0 and below 100" {
  expect Builder.new(dollar_rules(each(0, 99.99)), minute(0)) succeeds
  expect Builder.new(dollar_rules(each(-0.01, 100)), minute(0)) fails BadRules {
    message: "USD needs a margin of at least 0 and below 100",
  }
}
