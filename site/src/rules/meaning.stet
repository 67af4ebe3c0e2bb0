// What a calculation comes to, by school arithmetic on whole numbers. The claims judge
// `Calculation.value` by this, so it mustn't use Fraction's arithmetic.
import ./calculation { Calculation }
import ./fraction { Fraction }
import ./market { Market }

pub spec data Ratio { top: Int, bottom: Int }

pub spec fn Ratio.of(exact: Fraction) -> Ratio {
  Ratio { top: exact.top(), bottom: exact.bottom() }
}

// This is none if the calculation divides by zero anywhere.
pub spec fn meaning(calculation: Calculation, market: Market) -> Ratio? {
  match calculation {
    :cell(cell) => Ratio { top: market.at(cell), bottom: 1 }
    :plus(left, right) => added(try meaning(left, market), try meaning(right, market))
    :minus(left, right) => added(try meaning(left, market), scaled(try meaning(right, market), -1))
    :half(whole) => divided(try meaning(whole, market), Ratio { top: 2, bottom: 1 })
    :percent(part, base) =>
      divided(scaled(try meaning(part, market), 100), try meaning(base, market))
    :quotient(part, base) => divided(try meaning(part, market), try meaning(base, market))
    :rounded(exact, places) => rounded(try meaning(exact, market), Int(10).power(places))
  }
}

pub spec fn is_in_euros(calculation: Calculation) -> Bool {
  match calculation {
    :cell(_) => true
    :plus(left, right) | :minus(left, right) => is_in_euros(left) and is_in_euros(right)
    else => false
  }
}

// It's a percentage or a gap in points, and nowhere are euros and a share set against each other.
pub spec fn is_in_percent(calculation: Calculation) -> Bool {
  match calculation {
    :percent(part, base) =>
      (is_in_euros(part) and is_in_euros(base)) or (is_in_percent(part) and is_in_percent(base))
    :plus(left, right) | :minus(left, right) => is_in_percent(left) and is_in_percent(right)
    else => false
  }
}

spec fn added(a: Ratio, b: Ratio) -> Ratio {
  Ratio { top: a.top * b.bottom + b.top * a.bottom, bottom: a.bottom * b.bottom }
}

spec fn scaled(a: Ratio, factor: Int) -> Ratio { Ratio { top: a.top * factor, bottom: a.bottom } }

// The sign is kept on top.
spec fn divided(a: Ratio, b: Ratio) -> Ratio? {
  if b.top == 0 { return none }
  (top, bottom) = (a.top * b.bottom, a.bottom * b.top)
  if b.top > 0 { Ratio { top, bottom } } else { Ratio { top: -top, bottom: -bottom } }
}

// Adds half a unit away from zero, and drops what's left over.
spec fn rounded(a: Ratio, units_in_one: Int) -> Ratio? {
  if a.bottom == 0 { return none }
  half = if a.top < 0 { -a.bottom } else { a.bottom }
  Ratio { top: (2 * a.top * units_in_one + half) / (2 * a.bottom), bottom: units_in_one }
}
