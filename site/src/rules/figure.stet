// A figure is a number as a sentence has it, with so many decimal places.
import big { Integer }
import ./fraction { Fraction }

pub const max_places = 4

pub type Places = Int where 0 <= it <= max_places

// `units` counts in the last place, so 16.7 has 167 units and one place.
pub data Figure { units: Integer, places: Places }

pub table units_in_one(places: Places) -> Int {
  0    => 1
  1    => 10
  2    => 100
  3    => 1000
  else => 10_000
}

claim every places: Places { units_in_one(places) == Int(10).power(places) }

pub fn Figure.whole(number: Int) -> Figure { Figure { units: Integer.from_int(number), places: 0 } }

pub fn Figure.value(self) -> Fraction { Fraction.of(@units, units_in_one(@places)) }

// The figure is within half of its last place of the exact value.
pub spec fn is_nearest(figure: Figure, exact: Fraction) -> Bool {
  error = exact.top() * units_in_one(figure.places) - figure.units.value() * exact.bottom()
  -exact.bottom() <= 2 * error <= exact.bottom()
}

// Halves go away from zero.
pub fn Figure.rounded(exact: Fraction, places: Places) -> Figure {
  claim result.places == places and is_nearest(result, exact)
  claim {
    half = if exact.top() < 0 { -exact.bottom() } else { exact.bottom() }
    result.units.value() == (2 * exact.top() * units_in_one(places) + half) / (2 * exact.bottom())
  }

  scaled = exact.numerator.mul_int(units_in_one(places))
  units = scaled.div_rounded(exact.denominator, :half_up) else panic("a denominator is never zero")
  Figure { units, places }
}

// Whether the exact value rounds to this figure. People are taught different rules for an exact
// half, so that may go either way.
pub fn Figure.is_rounding_of(self, exact: Fraction) -> Bool {
  claim result == is_nearest(self, exact)

  error = exact.numerator.mul_int(units_in_one(@places)).sub(@units.mul(exact.denominator))
  error.abs().mul_int(2).compare(exact.denominator) <= 0
}

pub fn Figure.text(self) -> Text {
  if @units.negative { "−{@unsigned_text()}" } else { @unsigned_text() }
}

pub fn Figure.unsigned_text(self) -> Text {
  digits = "{@units.abs()}".pad_start(@places + 1, fill: '0')
  point = digits.size - @places
  if @places == 0 { digits } else { "{digits[..point]}.{digits[point..]}" }
}

// Writes a value without rounding it. If it has more than three places, an ellipsis stands for the
// rest.
pub fn unrounded_text(exact: Fraction) -> Text {
  sign = if exact.is_negative() { "−" } else { "" }
  var digits = ""
  for places in 0..=3 {
    scaled = exact.numerator.abs().mul_int(units_in_one(places))
    division = scaled.div_rem_floor(exact.denominator) else panic("a denominator is never zero")
    digits = Figure { units: division.quotient, places }.text()
    if division.remainder.is_zero() { return "{sign}{digits}" }
  }

  "{sign}{digits}…"
}
