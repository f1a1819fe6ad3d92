// Pairs that no route uses, by mistake or on purpose.

import ./house { close, euro_rules, offer, rate, start }
import /booking { Builder }
import /books/checks { BadRules }

fn start_with_pair(name: Str) -> Builder { start(euro_rules(["USD/JPY", "EUR/USD", name])) }

fn complaint_about(name: Str) -> Text {
  "a pair's name can't have a space or a control character, as \"{name}\" does"
}

test "a pair with a stray space is refused, by its name in quotes" {
  name = each("EUR/JPY ", " EUR/JPY", "EUR /JPY", "EUR/JPY\t", "EUR/JPY\r")
  expect start_with_pair(name) fails BadRules { message: complaint_about(name) }
}

test "so is one with any ASCII space or control character anywhere, and with no other character" {
  (code, at) = (each(1..256), each(0..=7))
  if code == '/' { return }
  name = "{"EUR/JPY"[..at]}{Char(u8(code))}{"EUR/JPY"[at..]}"
  if code <= 32 or code == 127 {
    expect start_with_pair(name) fails BadRules { message: complaint_about(name) }
  } else {
    expect start_with_pair(name) succeeds
  }
}

test "a zero byte is written out, and a name that has other faults too is still in quotes" {
  expect start_with_pair("EUR/JPY\0") fails BadRules { message: complaint_about(`EUR/JPY\0`) }
  expect start_with_pair("EUR JPY") fails BadRules { message: complaint_about("EUR JPY") }
}

test "any other pair that no route uses is accepted, and its quotes count for nothing" {
  var builder = start_with_pair("GBP/CHF")
  expect offer(edit builder, 150, 150) is none
  expect offer(edit builder, 1.08, 1.08, pair: "EUR/USD") is none

  var without = copy builder
  expect offer(edit builder, 1.12, 1.12, pair: "GBP/CHF") is none
  euro = close(edit builder)[0]
  expect euro.outcome == :cross(rate("162.00")) and euro == close(edit without)[0]
}
