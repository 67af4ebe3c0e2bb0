import json
import random
import ./entry { read_entry }
import ./invent_paragraph { invent_paragraph }
import ./picks { Picks }
import ./question { Unit }

// In these sums, #1 stands for a press of the first key, and so on.
fn pressed(sum: Str, keys: [Carried]) -> Text {
  var typed: Text = sum
  for position, key in keys { typed = typed.replace("#{position + 1}", key.symbol) }
  typed
}

fn answered(sums: [Str]) -> List<Attempt> {
  var attempts = List<Attempt>()
  for sum in sums {
    keys = carry(attempts)
    entry = read_entry(pressed(sum, keys), :percent, carried: keys)
    attempts.push(Attempt { picks: Picks {}, figure: entry.figure, unrounded: entry.unrounded })
  }

  attempts
}

fn says(earlier: [Str], sum: Str, asked: Unit = :points) -> Text {
  keys = carry(answered(earlier))
  read_entry(pressed(sum, keys), asked, carried: keys).figure.text()
}

test "a key counts as the answer before the page rounded it, but not before you did" {
  expect says(["(310 + 87) ÷ 999 × 100"], "#1 − 34.06") == "5.7"
  expect says(["39.7"], "#1 − 34.06") == "5.6"
  expect says(["1 ÷ 3", "#1 ÷ 7"], "#2 × 21000000 + #1 × 3") == "1000001.0"
}

test "a key is one number, with its sign" {
  earlier: List<Str> = ["39.7%", "34 − 39.7"]
  expect says(earlier, "#1 − #2") == "45.4"
  expect says(earlier, "57 ÷ #2 × 2") == "−20.0"
  expect says(earlier, "−#2") == "5.7"
  expect says(earlier, each("#1 #2", "34 #2", "#1#1", "#15", "1.#1", "[#1]")) fails :unreadable
  expect says(["2 − 2"], "1 ÷ #1") fails :divided_by_zero
}

test "a key that's pressed alone gives its own figure, in either unit" {
  for typed in [
    "31",
    "39.7%",
    "16.70",
    "−4,5 percent",
    "45.45455",
    "1 ÷ 3",
    "−200 ÷ 3",
    "0.1235 × 100",
    "9".repeat(200),
  ] {
    expect says([typed], "#1", asked: each(Unit.all)) == read_entry(typed, :percent).figure.text()
  }
}

test "a unit that's typed after a key is held to the sentence's own" {
  expect says(["39.7%"], "#1 points") == "39.7"
  expect says(["39.7%"], "#1%") fails :wants_points
}

test "answers that look alike are told apart" {
  earlier: List<Str> = ["871 ÷ 100", "8.7", "868 ÷ 100"]
  expect carry(answered(earlier)).map(key => key.symbol) == ["[8.7]", "[8.7′]", "[8.7′′]"]
  expect ["#1", "#2", "#3"].map(key => says(earlier, "{key} × 1000"))
    == ["8710.0", "8700.0", "8680.0"]
}

test "a symbol means nothing without its key" {
  expect says([], "[39.7]") fails :unreadable
  expect says(["39.7"], "[39.8]") fails :unreadable
}

data Quotient { top: i16, bottom: u16 } where bottom > 0

test "each key stands for exactly its own answer" (a: Quotient, b: Quotient, c: Quotient) {
  quotients = [a, b, c]
  sums = quotients.map(quotient => "{quotient.top} / {quotient.bottom}")
  keys = carry(answered([sums[0], sums[1], sums[2]]))
  for position, quotient in quotients {
    rest = "{keys[position].symbol} × {quotient.bottom} − {quotient.top}"
    expect read_entry(rest, :percent, carried: keys).unrounded.is_zero()
  }
}

test "a dealt note that's worked rightly with its keys is right throughout" (seed: u32) {
  set_time_limit(2m)
  var rng = random.new(seed)
  paragraph = invent_paragraph(edit rng)
  merger = paragraph.merger
  (buyer, target) = (merger.market.firms[merger.buyer], merger.market.firms[merger.target])
  (before, after) = (merger.market.at(:total(:earlier)), merger.market.at(:total(:later)))
  attempts = answered([
    "({buyer.later} + {target.later}) ÷ {after} × 100",
    "#1 − ({buyer.earlier} + {target.earlier}) ÷ {before} × 100",
    "#1 − {buyer.later} ÷ {after} × 100",
    "#3 ÷ ( #1 − #3 ) × 100",
  ])
  for position, exercise in paragraph.exercises() {
    expect exercise.is_answered_by(attempts[position].figure)
  }
}

test "keys can't make a figure longer than one that can be typed, which the bars couldn't draw" {
  tiny = "0.{"0".repeat(99)}1"
  expect says([tiny], "0.9 ÷ #1 ÷ #1") == "9{"0".repeat(199)}.0"
  expect says([tiny], each("1 ÷ #1 ÷ #1", "−1 ÷ #1 ÷ #1 ÷ #1 ÷ #1")) fails :too_long
}

test "keys can't be piled up into an answer that's too long to save" {
  tiny = "0.{"0".repeat(196)}1"
  longest = answered([tiny, "#1 × #1 × #1 × #1"])[1].value()
  expect "{longest.denominator}" == "1{"0".repeat(4 * 197)}"
  expect json.decode<Fraction>(json.encode(longest)) == longest
  expect says([tiny], "1{"÷#1".repeat(33)}") fails :too_long
  expect says([tiny, "#1 × #1 × #1 × #1"], "#2{"×#2".repeat(32)}") fails :too_long
}
