fn figure_of(typed: Str, asked: Unit) -> Figure { read_entry(typed, asked).figure }
fn as_read(typed: Str, asked: Unit = :percent) -> Text { figure_of(typed, asked).text() }

test "each entry is of one kind" {
  expect ["17", "= −4,5%", "(76)", "-((7.5))%"].map(typed => read_entry(typed, :percent).kind)
    == [:number(0), :number(1), :bracketed_number, :bracketed_number]
  expect ["0.1235 × 100", "= 100 x −0.31%"].map(typed => read_entry(typed, :percent).kind)
    == [:fraction_times_100(2), :fraction_times_100(0)]
  for typed in ["1 + 2", "0.2 × 100", "(0.76) × 100", "0.76 × 100.0", "0.76 × 100 × 100"] {
    expect read_entry(typed, :percent).kind == :sum
  }
}

test "a number keeps the places that it was typed with" {
  expect as_read("17") == "17"
  expect as_read(" 16.70 % ") == "16.70"
  expect as_read("−4,5 points", asked: :points) == "−4.5"
  expect as_read("+.5pp", asked: :points) == "0.5"
  expect as_read("0,167") == "0.167"
  expect as_read("16.666666666666668") == "16.6667"
  expect as_read("0.1670 × 100") == "16.70"
}

test "a sum is rounded only at the end" {
  expect as_read("(150-100)/150*100") == "33.3"
  expect as_read("= (221÷625 − 173÷500) ÷ (173÷500) × 100") == "2.2"
  expect as_read("1/3*3 - 1") == "0.000"
  expect as_read("10 - 4 - 3 x 2 / 4") == "4.5"
  expect as_read("24% - 20%") == "4.0"
  expect as_read("50/150") == "0.333"
  expect as_read("0.2 × 100") == "20.0"
  expect as_read("0.25 / 3 × 100") == "8.3"
}

test "what can't be read is refused, with the reason" {
  expect as_read(
    each("", "-", ".", "a fifth", "1.2.3", "(1+2", "1+", "1 2", "1%2")
  ) fails :unreadable
  expect as_read("5/(2-2)") fails :divided_by_zero
  expect as_read("150/1,250") fails :unclear_comma
  expect as_read("(".repeat(200)) fails :unreadable
  expect as_read("9".repeat(201)) fails :too_long
}

fn spellings(unit: Unit) -> List<Text> {
  words: List<Text> = match unit {
    :percent => ["%", "percent", "per cent", "Per  Cent"]
    :points => ["percentage points", "percentage point", "points", "point", "pts", "pt", "pp"]
  }

  words.flat_map(word => [word, " {word} ", " {word.upper_ascii()}"])
}

test "a single number is read in the sentence's own unit, and refused in the other" {
  (asked, unit) = (each(Unit.all), each(Unit.all))
  (before, after) = each(("", ""), (" = ", ""), ("+", ""), ("− ", ""), ("(", ")"), ("-((", "))"))
  for number in ["0", "4", "16.70", "4,5", ".5", "45.45455"] {
    plain = "{before}{number}{after}"
    for word in spellings(unit) {
      for typed in ["{before}{number}{word}{after}", "{plain}{word}"] {
        if unit == asked {
          expect figure_of(typed, asked) == figure_of(plain, asked)
        } else if asked == :percent {
          expect figure_of(typed, asked) fails :wants_percent
        } else {
          expect figure_of(typed, asked) fails :wants_points
        }
      }
    }
  }
}

test "a number with both units has the wrong one" {
  for percent in spellings(:percent) {
    for points in spellings(:points) {
      expect figure_of("4{percent} {points}", :percent) fails :wants_percent
      expect figure_of("4{percent} {points}", :points) fails :wants_points
    }
  }
}

test "a decimal point that's spelled out isn't taken for a unit" {
  expect as_read(
    each("point 5", "-Point5", "4 point 5", "1 - point 5"),
    asked: :points,
  ) fails :unreadable
}

test "every unit is ignored inside a sum" {
  asked = each(Unit.all)
  for word in Unit.all.flat_map(spellings) {
    expect as_read("24{word} − 20%", asked: asked) == "4.0"
    expect as_read("(24 - 20){word}", asked: asked) == "4.0"
    expect as_read("0.04 × 100{word}", asked: asked) == "4"
  }
}

test "a figure reads back as it's written" (units: Int, places: figure.Places) {
  written = Figure { units: Integer.from_int(units), places }
  expect figure_of(written.text(), :percent) == written
}

test "no text makes it panic" (typed: Text, asked: Unit) {
  _ = figure_of(typed, asked) catch _ { return }
}

test "a figure that's right to five places isn't spoiled by being rounded again" {
  five_elevenths = Fraction.of(Integer.from_int(500), 11)
  expect figure_of("45.45455", :percent).is_rounding_of(five_elevenths)
  expect figure_of("-45.45455", :percent).is_rounding_of(five_elevenths.negated())
  expect as_read("45.45455") == "45.455" and as_read("45.45456") == "45.4546"
}

test "a fraction that's multiplied by 100 isn't spoiled by being rounded again" {
  // 10 out of 81 is 0.12345…, so 12.35% is right but 12.4% isn't.
  expect figure_of("0.1235 × 100", :percent).is_rounding_of(Fraction.of(Integer.from_int(1000), 81))
}

test "a figure that's right to any number of places is read as right" {
  for base in 1..=150 {
    for part in 1..=base by 7 {
      for places in 1..=8 {
        scale = Int(10).pow(places)
        units = (200 * part * scale + base) / (2 * base)
        typed = "{units / scale}.{(units % scale).zero_pad(places)}"
        expect figure_of(typed, :percent)
          .is_rounding_of(Fraction.of(Integer.from_int(100 * part), base))
      }
    }
  }
}

test "a fraction that's right to any number of places, times 100, is read as right" {
  (before, after) = each(("", " × 100"), ("= ", "*100%"), ("100 x ", ""))
  sign = each(1, -1)
  for base in 1..=150 {
    for part in 1..=2 * base by 13 {
      for places in 2..=10 {
        scale = Int(10).pow(places)
        units = (2 * part * scale + base) / (2 * base)
        fraction =
          "{if sign < 0 { "−" } else { "" }}{units / scale}.{(units % scale).zero_pad(places)}"
        exact = Fraction.of(Integer.from_int(100 * sign * part), base)
        expect figure_of("{before}{fraction}{after}", :percent).is_rounding_of(exact)
      }
    }
  }
}

// A sum is built up from the inside, along with its value as a plain fraction.
table Operator | sign: Str | binding: Int {
  plus         | "+"       | 1
  minus        | "-"       | 1
  times        | "×"       | 2
  over         | "/"       | 2
}

data Step { operator: Operator, tenths: i8, goes_first: Bool }
type Steps = List<Step> where 1 <= it.size <= 6
data Sum { text: Text, binding: Int, top: Int, bottom: Int }

fn number(tenths: Int) -> Sum {
  Sum { text: (F64(tenths) / 10.0).to_fixed(1), binding: 3, top: tenths, bottom: 10 }
}

// It has only the brackets that it needs.
fn joined(left: Sum, operator: Operator, right: Sum) -> Sum {
  (top, bottom) = match operator {
    :plus => (left.top * right.bottom + right.top * left.bottom, left.bottom * right.bottom)
    :minus => (left.top * right.bottom - right.top * left.bottom, left.bottom * right.bottom)
    :times => (left.top * right.top, left.bottom * right.bottom)
    :over => (left.top * right.bottom, left.bottom * right.top)
  }

  first = if left.binding < operator.binding { "({left.text})" } else { left.text }
  second = if right.binding <= operator.binding { "({right.text})" } else { right.text }
  Sum { text: "{first} {operator.sign} {second}", binding: operator.binding, top, bottom }
}

test "any sum is read as school arithmetic has it, and rounded once" (tenths: i8, steps: Steps) {
  var sum = number(tenths)
  for step in steps {
    next = number(step.tenths)
    sum = if step.goes_first {
      joined(next, step.operator, sum)
    } else {
      joined(sum, step.operator, next)
    }

    if sum.bottom == 0 {
      expect figure_of(sum.text, :percent) fails :divided_by_zero
      return
    }
  }

  exact = Fraction(sum.top).over(Fraction(sum.bottom)) else panic("it divides by zero")
  expect figure_of(sum.text, :percent)
    == Figure.rounded(exact, if sum.top.abs() < sum.bottom.abs() { 3 } else { 1 })
}
