// A note's earlier answers, as they're written in a later sum. Digits can't give an answer such as
// a third exactly, so each is written as a symbol that stands for it.
import ./exercise { Attempt }
import ./figure { Figure }
import ./fraction { Fraction }

// `figure` is what's shown for the answer, and `value` is what it counts as.
pub data Carried { symbol: Text, figure: Figure, value: Fraction }

pub fn carry(earlier: [Attempt]) -> List<Carried> {
  // There's one for each earlier answer, in order. It shows that answer's figure, and counts as
  // what that was rounded from, if that was kept. Neither the table nor the true answer comes into
  // it.
  claim result.size == earlier.size
  claim every position, attempt in earlier {
    identical(result[position].figure, attempt.figure)
      and identical(result[position].value, attempt.unrounded else attempt.figure.value())
  }

  digits = earlier.map(attempt => attempt.figure.text())
  List.filled_by(earlier.size, position => {
    // Two answers that differ may have been rounded to the same figure.
    primes = "′".repeat(digits[..position].count(other => other == digits[position]))
    Carried {
      symbol: "[{digits[position]}{primes}]",
      figure: earlier[position].figure,
      value: earlier[position].value(),
    }
  })
}

// The sum as it would be with each answer's figure keyed in. This gives its kind, but not its
// value.
pub fn with_figures(typed: Str, carried: [Carried]) -> Text {
  var text: Text = typed
  for answer in carried { text = text.replace(answer.symbol, answer.figure.text()) }
  text
}

// The brackets keep each answer one number, whatever is beside it.
pub fn with_values(typed: Str, carried: [Carried]) -> Text {
  var text: Text = typed
  for answer in carried {
    text = text.replace(answer.symbol, "({answer.value.numerator}/{answer.value.denominator})")
  }

  text
}
