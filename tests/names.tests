// Pairs that no route uses, by mistake or on purpose.

import ./house { finish, house_rules, offer, pair, rate, start }
import /books/checks { BadRules }
import /books/rules { Rules }

fn euro_rules(third: Str) -> Rules {
  house_rules([pair("USD/JPY"), pair("EUR/USD"), pair(third)], "EUR")
}

fn complaint_about(name: Str) -> Text {
  "a pair's name can't have a space or a control character, as \"{name}\" does"
}

test "a pair with a stray space is refused, by its name in quotes" {
  name = each("EUR/JPY ", " EUR/JPY", "EUR /JPY", "EUR/JPY\t", "EUR/JPY\r")
  expect start(euro_rules(name)) fails BadRules { message: complaint_about(name) }
}

test "so is one with any ASCII space or control character anywhere, and with no other character" {
  (code, at) = (each(1..256), each(0..=7))
  if code == '/' { return }
  name = "{"EUR/JPY"[..at]}{Char(u8(code))}{"EUR/JPY"[at..]}"
  if code <= 32 or code == 127 {
    expect start(euro_rules(name)) fails BadRules { message: complaint_about(name) }
  } else {
    expect start(euro_rules(name)) succeeds
  }
}

test "a zero byte is written out, and a name that has other faults too is still in quotes" {
  expect start(euro_rules("EUR/JPY\0")) fails BadRules { message: complaint_about(`EUR/JPY\0`) }
  expect start(euro_rules("EUR JPY")) fails BadRules { message: complaint_about("EUR JPY") }
}

test "any other pair that no route uses is accepted, and its quotes count for nothing" {
  var builder = start(euro_rules("GBP/CHF"))
  expect offer(edit builder, 150, 150) is none
  expect offer(edit builder, 1.08, 1.08, pair: "EUR/USD") is none

  var without = copy builder
  expect offer(edit builder, 1.12, 1.12, pair: "GBP/CHF") is none
  euro = finish(edit builder)
  expect euro.outcome == :cross(rate("162.00")) and euro == finish(edit without)
}
