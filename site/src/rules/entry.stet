// Reads what's typed as a figure: a number, or a sum that's worked out exactly and rounded once.
import big { Integer }
import scan { Scanner }
import ./carried { Carried, with_figures, with_values }
import ./figure { Figure, max_places, units_in_one }
import ./fraction { Fraction }
import ./question { Unit }

// This also keeps brackets from being nested too deeply to read.
const max_length = 200

// This is for a sum with its carried answers written out as fractions. Multiplied together,
// sentence after sentence, they could otherwise stall the page, or be too long to read back once
// saved.
const max_full_length = 1000

const number_bytes = ascii_set("0123456789.,")

const respellings: List<(Text, Text)> = [("−", "-"), ("–", "-"), ("×", "*"), ("x", "*"), ("÷", "/")]

// A spelling comes before any that's a part of it.
const unit_spellings: List<(Text, Unit)> = [
  ("percentage points", :points), ("percentage point", :points), ("points", :points),
  ("point", :points), ("pts", :points), ("pt", :points), ("pp", :points), ("percent", :percent),
  ("per cent", :percent), ("%", :percent),
]

pub table Misreading | message: Str {
  unreadable         | "Type a number, or a sum made of + − × ÷ and brackets."
  divided_by_zero    | "That divides by zero."
  unclear_comma      | "That comma could mean thousands or decimals. Use a point, or leave it out."
  too_long           | "That’s too long to read."
  wants_percent      | "This sentence asks for a percentage, not points."
  wants_points       | "This sentence asks for percentage points, not percent."
}

// What's typed is one of these, and its kind alone decides how it's treated.
pub type EntryKind =
  // One number, with any signs: 16.70
  | number(places: Size)
  // One number, with brackets as well: (76)
  | bracketed_number
  // A number of two or more places that's only multiplied by 100: 0.1235 × 100. That just moves
  // its point, so `places` is two fewer.
  | fraction_times_100(places: Size)
  // Anything else: (150 − 100) ÷ 100 × 100
  | sum

// Units. Where there are several numbers, one may rightly have the other unit, as in 24% − 20%.
fn EntryKind.is_held_to_the_unit(self) -> Bool { self is :number(_) | :bracketed_number }

// Places. Those that were typed are kept. Otherwise the page chooses, and a small result keeps
// more, so that it can still be told from others.
fn EntryKind.places_for(self, exact: Fraction) -> Size {
  match self {
    :number(places) | :fraction_times_100(places) => places
    :bracketed_number | :sum => if exact.distance_to(Fraction(0)).is_below(Fraction(1)) {
      3
    } else {
      1
    }
  }
}

// The form's advice. All but a sum restate one number, which may have been rounded before it was
// typed, so the form goes on asking for the sum if the answer will be carried.
pub fn EntryKind.restates_a_number(self) -> Bool { self != :sum }

// `figure` is what's marked, and `unrounded` is what a note carries.
pub data Entry { kind: EntryKind, figure: Figure, unrounded: Fraction }

// `asked` is the sentence's own unit.
pub fn read_entry(typed: Str, asked: Unit, carried: [Carried] = []) -> Entry {
  // A key counts as its exact value in the arithmetic, and as the figure that it shows in all else.
  as_shown = with_figures(typed, carried)
  if as_shown.char_count() > max_length { fail Misreading.too_long }
  unrounded = value_of(with_values(typed, carried))
  (text, units) = cleaned(as_shown)
  kind = kind_of(text)
  if kind.is_held_to_the_unit() and units.any(unit => unit != asked) {
    fail if asked == :points { Misreading.wants_points } else { Misreading.wants_percent }
  }

  places = kind.places_for(unrounded)
  figure = if places <= max_places {
    Figure.rounded(unrounded, places)
  } else {
    shortened(unrounded)
  }

  Entry { kind, figure, unrounded }
}

fn value_of(in_full: Str) -> Fraction {
  if in_full.char_count() > max_full_length { fail Misreading.too_long }
  (text, _) = cleaned(in_full)
  var input = scan.new(text)
  exact = read_sum(edit input)
  if input.skip_to_token() is not none { fail Misreading.unreadable }

  // Keys give no figure that's larger than any that can be typed, since the bars rely on that.
  too_large = Fraction.of(Integer.from_int(10).pow(max_length), 1)
  if not exact.distance_to(Fraction(0)).is_below(too_large) { fail Misreading.too_long }
  exact
}

// The text is clean, and is known to have a value.
fn kind_of(text: Str) -> EntryKind {
  if only_number(text) is some(number) {
    if text.has('(') { return :bracketed_number }
    return :number(number.replace(",", ".").cut('.').1?.size else 0)
  }

  [fraction, "100"] | ["100", fraction] =
    text.split('*').list().map(factor => factor.trim()) else return :sum
  match kind_of(fraction) {
    :number(places) if places >= 2 => :fraction_times_100(places - 2)
    else => :sum
  }
}

// Returns the digits of the text's one number, or none if it has several.
fn only_number(text: Str) -> Str? {
  start = try text.bytes.find_in(number_bytes)
  end = text.bytes.skip(start, number_bytes)
  if text.bytes[end..].find_in(number_bytes) is none { text[start..end] } else { none }
}

// A long number has already been rounded once. If that left it halfway between two figures, as
// 45.45455 is, nothing says which of them is right, so it gives up one more place.
fn shortened(typed: Fraction) -> Figure {
  figure = Figure.rounded(typed, max_places)
  half_a_unit = Fraction.of(Integer.from_int(1), 2 * units_in_one(max_places))
  if typed.distance_to(figure.value()).is_below(half_a_unit) { return figure }
  Figure.rounded(typed, max_places - 1)
}

// Gives each operator one spelling, and takes out the units and any "=" at the start. It also
// returns the units that it found.
fn cleaned(typed: Str) -> (Text, List<Unit>) {
  var text = typed.lower_ascii().words().list().join(" ")
  for (from, to) in respellings { text = text.replace(from, to) }

  // "point 5" means a half, so dropping that word would change the number.
  for after in text.split_text("point").list()[1..] {
    if after.trim().bytes.find_in(number_bytes) == 0 { fail Misreading.unreadable }
  }

  var units = List<Unit>()
  for (spelling, unit) in unit_spellings {
    if text.contains(spelling) { units.push(unit) }
    text = text.replace(spelling, " ")
  }

  (text.trim().strip_prefix("=") else text, units)
}

fn read_sum(edit input: Scanner) -> Fraction fails Misreading {
  var sum = read_product(edit input)
  loop {
    if input.eat_token("+") {
      sum = sum.plus(read_product(edit input))
    } else if input.eat_token("-") {
      sum = sum.minus(read_product(edit input))
    } else {
      return sum
    }
  }
}

fn read_product(edit input: Scanner) -> Fraction fails Misreading {
  var product = read_factor(edit input)
  loop {
    if input.eat_token("*") {
      product = product.times(read_factor(edit input))
    } else if input.eat_token("/") {
      product = product.over(read_factor(edit input)) else fail Misreading.divided_by_zero
    } else {
      return product
    }
  }
}

fn read_factor(edit input: Scanner) -> Fraction fails Misreading {
  if input.eat_token("-") { return read_factor(edit input).negated() }
  if input.eat_token("+") { return read_factor(edit input) }
  if not input.eat_token("(") { return read_number(input.eat_word(number_bytes)) }
  inside = read_sum(edit input)
  if not input.eat_token(")") { fail Misreading.unreadable }
  inside
}

fn read_number(word: Str) -> Fraction {
  (whole, after_mark) = word.cut(if word.has(',') { ',' } else { '.' })
  decimals = after_mark else ""
  if word.has(',') and decimals.size == 3 and whole != "0" { fail Misreading.unclear_comma }
  digits = Integer.parse_decimal("{whole}{decimals}") else fail Misreading.unreadable
  var number = Fraction.of(digits, 1)
  for _ in 0..decimals.size { number = number.times(Fraction.of(Integer.from_int(1), 10)) }
  number
}
