// The sentence that an analyst would write, with a blank, a figure or a draft's words in it.
import ../rules/exercise { Exercise }
import ../rules/figure { Figure }
import ../rules/question { Measure }

// The amount is kept apart, so that it can be highlighted.
pub data Sentence { before: Text, amount: Text, after: Text }

pub fn Sentence.text(self) -> Text { "{@before}{@amount}{@after}" }

table Direction | verb: Str      | comparative: Str | effect: Str {
  up            | "rose"         | "more"           | "raise"
  down          | "fell"         | "less"           | "lower"
  unknown       | "rose or fell" | "more or less"   | "raise"
}

// The sentence as it's first set.
pub fn as_set(exercise: Exercise) -> Sentence {
  measure = exercise.question.measure
  draft = exercise.draft else return sentence(exercise, :unknown, with_unit("___", measure))
  plain = with_figure(exercise, Figure.whole(draft))
  if measure.unit() == :points { return plain }
  Sentence { ..plain, amount: draft_words(draft, measure) else plain.amount }
}

pub fn with_figure(exercise: Exercise, figure: Figure) -> Sentence {
  measure = exercise.question.measure
  has_direction = not measure.is_share() and measure != :takeover_points
  number = if has_direction { figure.unsigned_text() } else { figure.text() }
  sentence(exercise, if figure.units.negative { :down } else { :up }, with_unit(number, measure))
}

fn with_unit(number: Str, measure: Measure) -> Text {
  if measure.unit() == :percent { return "{number}%" }
  if number == "1" { "1 percentage point" } else { "{number} percentage points" }
}

pub fn short_text(figure: Figure, measure: Measure) -> Text {
  with_unit(figure.text(), measure).replace("percentage ", "")
}

table draft_words(draft: Int, measure: Measure) -> Text? {
  10 or -10 | _           => "a tenth"
  20 or -20 | _           => "a fifth"
  25 or -25 | _           => "a quarter"
  33 or -33 | _           => "a third"
  40 or -40 | _           => "two fifths"
  50 or -50 | :comparison => none
  50 or -50 | _           => "half"
  67 or -67 | _           => "two thirds"
  75 or -75 | _           => "three quarters"
  _         | _           => none
}

pub data Names { firm: Text, other: Text, year: Int, earlier: Int, later: Int }

pub fn Names.of(exercise: Exercise) -> Names {
  Exercise { market, question, .. } = exercise
  Names {
    firm: market.firms[question.firm].name,
    other: market.firms[question.other].name,
    year: market.year_number(question.year),
    earlier: market.year_number(:earlier),
    later: market.year_number(:later),
  }
}

fn sentence(exercise: Exercise, direction: Direction, amount: Str) -> Sentence {
  Names { firm, other, year, earlier, later } = Names.of(exercise)
  period = " between {earlier} and {later}."
  (before, after) = match exercise.question.measure {
    :share => ("{firm} had ", " of the market in {year}.")
    :combined_share => ("Together, {firm} and {other} had ", " of the market in {year}.")
    :growth => ("{firm}’s sales {direction.verb} by ", period)
    :combined_growth => ("The combined sales of {firm} and {other} {direction.verb} by ", period)
    :share_growth | :share_points => ("{firm}’s market share {direction.verb} by ", period)
    :combined_points => ("The combined share of {firm} and {other} {direction.verb} by ", period)
    :comparison => ("In {year}, {firm} sold ", " {direction.comparative} than {other}.")
    :takeover =>
      ("On {year} sales, buying {other} would {direction.effect} {firm}’s share by ", ".")
    :takeover_points => ("On {year} sales, buying {other} would add ", " to {firm}’s share.")
  }

  Sentence { before, amount, after }
}
