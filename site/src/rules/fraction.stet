// Exact fractions. Everything is worked out in these, so that nothing is rounded along the way.
import big { Integer }
import json { Json }

// A fraction isn't reduced, so two equal ones may have different parts. Use `is_below` or
// `is_zero` to compare them.
pub type Fraction { pub readonly numerator: Integer, pub readonly denominator: Integer }
  claim @denominator.value() > 0
  // This says the same, in a way that can be checked as a saved fraction is read.
  claim not @denominator.negative and not @denominator.is_zero()

pub Fraction is Json

pub spec fn Fraction.top(self) -> Int { @numerator.value() }
pub spec fn Fraction.bottom(self) -> Int { @denominator.value() }

pub spec fn Fraction.equals(self, other: Fraction) -> Bool {
  @top() * other.bottom() == other.top() * @bottom()
}

pub fn Fraction.new(whole: Int) -> Fraction {
  claim result.top() == whole and result.bottom() == 1

  Fraction.of(Integer.from_int(whole), 1)
}

pub fn Fraction.of(numerator: Integer, denominator: Int) -> Fraction {
  require denominator > 0
  claim result.top() == numerator.value() and result.bottom() == denominator

  Fraction { numerator, denominator: Integer.from_int(denominator) }
}

pub fn Fraction.plus(self, other: Fraction) -> Fraction {
  claim result.top() == @top() * other.bottom() + other.top() * @bottom()
  claim result.bottom() == @bottom() * other.bottom()

  Fraction {
    numerator: @numerator.mul(other.denominator).add(other.numerator.mul(@denominator)),
    denominator: @denominator.mul(other.denominator),
  }
}

pub fn Fraction.negated(self) -> Fraction {
  claim result.top() == -@top() and result.bottom() == @bottom()

  Fraction { numerator: @numerator.neg(), denominator: @denominator }
}

pub fn Fraction.minus(self, other: Fraction) -> Fraction {
  claim result.top() == @top() * other.bottom() - other.top() * @bottom()
  claim result.bottom() == @bottom() * other.bottom()

  @plus(other.negated())
}

pub fn Fraction.times(self, other: Fraction) -> Fraction {
  claim result.top() == @top() * other.top() and result.bottom() == @bottom() * other.bottom()

  Fraction {
    numerator: @numerator.mul(other.numerator),
    denominator: @denominator.mul(other.denominator),
  }
}

pub fn Fraction.over(self, divisor: Fraction) -> Fraction? {
  claim (result is none) == (divisor.top() == 0)
  claim if result is some(quotient) {
    (top, bottom) = (@top() * divisor.bottom(), @bottom() * divisor.top())
    (quotient.top(), quotient.bottom())
      == if divisor.top() > 0 { (top, bottom) } else { (-top, -bottom) }
  }

  if divisor.is_zero() { return none }
  numerator = @numerator.mul(divisor.denominator)
  Fraction {
    numerator: if divisor.is_negative() { numerator.neg() } else { numerator },
    denominator: @denominator.mul(divisor.numerator.abs()),
  }
}

pub fn Fraction.is_zero(self) -> Bool { @numerator.is_zero() }
pub fn Fraction.is_negative(self) -> Bool { @numerator.negative }

pub fn Fraction.is_below(self, other: Fraction) -> Bool {
  claim result == (@top() * other.bottom() < other.top() * @bottom())

  @numerator.mul(other.denominator).compare(other.numerator.mul(@denominator)) < 0
}

pub fn Fraction.distance_to(self, other: Fraction) -> Fraction {
  if @is_below(other) { other.minus(self) } else { @minus(other) }
}
