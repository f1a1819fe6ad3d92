// Buying and selling rates.

import ./house { book, close, day, dollar_rules, january, offer, pair, period, rate, start, tokyo }
import /books/calendar { Calendar }
import /books/checks { BadRules }
import /books/report { Booking }
import /books/rules { Currency, Rules }
import /pricing/rate as rates { Rounding }
import /pricing/units { Amount, Percent }

// Books the first minute from Aoba's one quote.
fn dollar_at(price: Amount, margin: Percent? = 1) -> Booking {
  book(dollar_rules(margin: margin), [("USD/JPY", price, 0s)])[0]
}

fn has_figures(booking: Booking, buying: Str?, selling: Str?) -> Bool {
  booking.buying == buying.map(text => rate(text))
    and booking.selling == selling.map(text => rate(text))
}

test "a margin gives both figures, and changes nothing else" {
  plain = dollar_at(150, margin: none)
  expect plain.outcome == :direct(rate("150.00")) and has_figures(plain, none, none)
  expect plain.open == 60s and plain.direct?.coverage == 100
  expect dollar_at(150, margin: 1)
    == Booking { ..plain, buying: rate("148.50"), selling: rate("151.50") }
  expect dollar_at(150, margin: 0)
    == Booking { ..plain, buying: rate("150.00"), selling: rate("150.00") }
}

test "the figures follow each period's rate" {
  var builder = start(dollar_rules(margin: 1))
  expect offer(edit builder, 150, 150) is none
  expect offer(edit builder, 152, 152, 30s) is none
  first = close(edit builder)[0]
  expect first.outcome == :direct(rate("151.00")) and has_figures(first, "149.49", "152.51")
  second = close(edit builder, period(60s, 120s))[0]
  expect second.outcome == :direct(rate("152.00")) and has_figures(second, "150.48", "153.52")
}

test "they're rounded in the rate's way" {
  (rounding, buying, selling) = each(
    (Rounding.half_up, "149.00", "152.01"),
    (Rounding.half_even, "149.00", "152.00"),
    (Rounding.down, "148.99", "152.00"),
    (Rounding.up, "149.00", "152.01"),
  )

  dollar = book(Rules { ..dollar_rules(margin: 1), rounding }, [("USD/JPY", 150.5, 0s)])[0]
  expect dollar.outcome == :direct(rate("150.50")) and has_figures(dollar, buying, selling)
}

test "they come from the exact rate, and not from the rounded one" {
  dollar = dollar_at(150.495)
  expect dollar.outcome == :direct(rate("150.50")) and has_figures(dollar, "148.99", "152.00")
}

fn book_won(margin: Percent?) -> List<Booking> {
  var rules = dollar_rules(margin: 1)
  rules.pairs.push(pair("USD/KRW", none))
  rules.currencies.push(Currency { code: "KRW", per: 100, places: 4, margin })
  book(rules, [("USD/JPY", 150, 0s), ("USD/KRW", 1250, 0s)])
}

test "a cross has its own currency's margin, and never the dollar's" {
  bookings = book_won(2.5)
  expect bookings[0] == dollar_at(150)
  expect bookings[1].outcome == :cross(rate("12.0000"))
    and has_figures(bookings[1], "11.7000", "12.3000")

  won = book_won(none)[1]
  expect won.outcome == :cross(rate("12.0000")) and has_figures(won, none, none)
}

test "a booking with no rate has neither figure" {
  thin = book(dollar_rules(margin: 1), [("USD/JPY", 150, 30s)])[0]
  expect thin.outcome == :too_thin and thin.direct?.coverage == 50 and has_figures(thin, none, none)

  tiny = dollar_at(0.001)
  expect tiny.outcome == :out_of_range and has_figures(tiny, none, none)

  calendar = Calendar { ..tokyo(), holidays: [january(7)] }
  ten = day(7) + 10h
  holiday =
    book(dollar_rules(calendar, margin: 1), [("USD/JPY", 150, ten)], period(ten, ten + 1m))[0]
  expect holiday.outcome == :closed and has_figures(holiday, none, none)
}

test "nor has a rate that's out of range, even if one of them would fit" {
  tiny = dollar_at(0.004, margin: 60)
  expect tiny.outcome == :out_of_range and has_figures(tiny, none, none)

  var rules = dollar_rules(margin: 60)
  rules.currencies[0].per = 2
  huge = book(rules, [("USD/JPY", 1_000_000_000, 0s)])[0]
  expect huge.outcome == :out_of_range and has_figures(huge, none, none)
}

test "a figure that's out of range is left out alone" {
  highest = dollar_at(1_000_000_000)
  expect highest.outcome == :direct(rate("1000000000.00"))
    and has_figures(highest, "990000000.00", none)

  lowest = dollar_at(0.01, margin: 60)
  expect lowest.outcome == :direct(rate("0.01")) and has_figures(lowest, none, "0.02")
}

test "the widest margin still gives both" {
  dollar = dollar_at(150, margin: 99.99)
  expect dollar.outcome == :direct(rate("150.00")) and has_figures(dollar, "0.02", "299.99")
}

test "a margin has to be at least 0 and below 100" {
  expect start(dollar_rules(margin: each(0, 99.99))) succeeds
  expect start(dollar_rules(margin: each(-0.01, 100))) fails BadRules {
    message: "USD needs a margin of at least 0 and below 100",
  }
}
