// Reads what's typed as a figure: a number, or a sum that's worked out exactly and rounded once.
import big { Integer }
import scan { Scanner }
import ./carried { Carried, with_figures, with_values }
import ./figure { Figure, max_places, units_in_one }
import ./fraction { Fraction }
import ./question { Unit }

// This also keeps brackets from being nested too deeply to read.
const max_length = 200

// This is for a sum with its carried answers written out as fractions. Multiplied together,
// sentence after sentence, they could otherwise stall the page, or be too long to read back once
// saved.
const max_full_length = 1000

const number_bytes = ascii_set("0123456789.,")

const respellings: List<(Text, Text)> = [("−", "-"), ("–", "-"), ("×", "*"), ("x", "*"), ("÷", "/")]

// A spelling comes before any that's a part of it.
const unit_spellings: List<(Text, Unit)> = [
  ("percentage points", :points), ("percentage point", :points), ("points", :points),
  ("point", :points), ("pts", :points), ("pt", :points), ("pp", :points), ("percent", :percent),
  ("per cent", :percent), ("%", :percent),
]

pub table Misreading | message: Str {
  unreadable         | "Type a number, or a sum made of + − × ÷ and brackets."
  divided_by_zero    | "That divides by zero."
  unclear_comma      | "That comma could mean thousands or decimals. Use a point, or leave it out."
  too_long           | "That’s too long to read."
  wants_percent      | "This sentence asks for a percentage, not points."
  wants_points       | "This sentence asks for percentage points, not percent."
}

// `asked` is the sentence's own unit.
pub fn read_figure(typed: Str, asked: Unit, carried: [Carried] = []) -> Figure {
  exact = read_unrounded(typed, carried)
  (text, units) = without_units(respelled(with_figures(typed, carried)))

  // A sum may rightly have the other unit in it, as 24% − 20% does.
  if has_one_number(text) and units.any(unit => unit != asked) {
    fail if asked == :points { Misreading.wants_points } else { Misreading.wants_percent }
  }

  places = typed_places(text) else places_for(exact)
  if places <= max_places { Figure.rounded(exact, places) } else { shortened(exact) }
}

pub fn read_unrounded(typed: Str, carried: [Carried]) -> Fraction {
  if with_figures(typed, carried).char_count() > max_length { fail Misreading.too_long }
  in_full = with_values(typed, carried)
  if in_full.char_count() > max_full_length { fail Misreading.too_long }
  (text, _) = without_units(respelled(in_full))
  var input = scan.new(text)
  _ = input.eat_token("=")
  exact = read_sum(edit input)
  if input.skip_to_token() is not none { fail Misreading.unreadable }

  // Keys give no figure that's larger than any that can be typed, since the bars rely on that.
  too_large = Fraction.of(Integer.from_int(10).pow(max_length), 1)
  if not exact.distance_to(Fraction(0)).is_below(too_large) { fail Misreading.too_long }
  exact
}

// An entry that only restates one number, as "(4%)" and "0.04 × 100" do, isn't a sum.
pub fn is_sum(typed: Str, carried: [Carried]) -> Bool {
  (text, _) = without_units(respelled(with_figures(typed, carried))) catch _ { return false }
  not has_one_number(text) and typed_places(text) is none
}

// A long number has already been rounded once. If that left it halfway between two figures, as
// 45.45455 is, nothing says which of them is right, so it gives up one more place.
fn shortened(typed: Fraction) -> Figure {
  figure = Figure.rounded(typed, max_places)
  half_a_unit = Fraction.of(Integer.from_int(1), 2 * units_in_one(max_places))
  if typed.distance_to(figure.value()).is_below(half_a_unit) { return figure }
  Figure.rounded(typed, max_places - 1)
}

fn respelled(typed: Str) -> Text {
  var text = typed.lower_ascii().words().list().join(" ")
  for (from, to) in respellings { text = text.replace(from, to) }
  text
}

// Also returns the units that were taken out.
fn without_units(typed: Str) -> (Text, List<Unit>) {
  // "point 5" means a half, so dropping that word would change the number.
  for after in typed.split_text("point").list()[1..] {
    if after.trim().bytes.find_in(number_bytes) == 0 { fail Misreading.unreadable }
  }

  var text: Text = typed, units = List<Unit>()
  for (spelling, unit) in unit_spellings {
    if text.contains(spelling) { units.push(unit) }
    text = text.replace(spelling, " ")
  }

  (text, units)
}

// Signs and brackets around a number don't make it a sum.
fn has_one_number(text: Str) -> Bool {
  start = text.bytes.find_in(number_bytes) else return false
  text.bytes[text.bytes.skip(start, number_bytes)..].find_in(number_bytes) is none
}

// Returns none if the text is a sum, and not a single number. Multiplying a fraction by 100 only
// moves its point, so that's a single number with two places fewer.
fn typed_places(text: Str) -> Size? {
  match text.replace("=", "").split('*').list().map(factor => factor.trim()) {
    [number] => places_in(number)
    [fraction, "100"] | ["100", fraction] => Size.of((try places_in(fraction)) - 2)
    else => none
  }
}

fn places_in(text: Str) -> Size? {
  var input = scan.new(text)
  input.skip_while(ascii_set(" +-"))
  number = input.eat_word(number_bytes).replace(",", ".")
  if input.skip_to_token() is not none { return none }
  number.cut('.').1?.size else 0
}

// A small result keeps more places, so that it can still be told from others.
fn places_for(exact: Fraction) -> Size {
  if exact.distance_to(Fraction(0)).is_below(Fraction(1)) { 3 } else { 1 }
}

fn read_sum(edit input: Scanner) -> Fraction fails Misreading {
  var sum = read_product(edit input)
  loop {
    if input.eat_token("+") {
      sum = sum.plus(read_product(edit input))
    } else if input.eat_token("-") {
      sum = sum.minus(read_product(edit input))
    } else {
      return sum
    }
  }
}

fn read_product(edit input: Scanner) -> Fraction fails Misreading {
  var product = read_factor(edit input)
  loop {
    if input.eat_token("*") {
      product = product.times(read_factor(edit input))
    } else if input.eat_token("/") {
      product = product.over(read_factor(edit input)) else fail Misreading.divided_by_zero
    } else {
      return product
    }
  }
}

fn read_factor(edit input: Scanner) -> Fraction fails Misreading {
  if input.eat_token("-") { return read_factor(edit input).negated() }
  if input.eat_token("+") { return read_factor(edit input) }
  if not input.eat_token("(") { return read_number(input.eat_word(number_bytes)) }
  inside = read_sum(edit input)
  if not input.eat_token(")") { fail Misreading.unreadable }
  inside
}

fn read_number(word: Str) -> Fraction {
  (whole, after_mark) = word.cut(if word.has(',') { ',' } else { '.' })
  decimals = after_mark else ""
  if word.has(',') and decimals.size == 3 and whole != "0" { fail Misreading.unclear_comma }
  digits = Integer.parse_decimal("{whole}{decimals}") else fail Misreading.unreadable
  var number = Fraction.of(digits, 1)
  for _ in 0..decimals.size { number = number.times(Fraction.of(Integer.from_int(1), 10)) }
  number
}
