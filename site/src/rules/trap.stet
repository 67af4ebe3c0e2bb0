// A trap is what the page and README.md call a shaped table. It's made so that one slip tells the
// reader something plainly false: the slip's figure and the answer lie well apart, on opposite
// sides of a line that anyone can see.
import random { Rng }
import ./exercise { Exercise }
import ./figure { Figure, is_nearest }
import ./fraction { Fraction }
import ./invent { are_far_apart, invent_question, whole_figure_with }
import ./invent_market { invent_market, stormy }
import ./market { Market }
import ./method { calculation_with }
import ./question { Measure, Question }
import ./slip { Slip, slips_for }

// Each figure is more than this far from the line. The claims write 5, so that they'd catch a wrong
// constant.
const margin = 5

// The rarest shape turns up about once in 500 tables.
const max_tries = 20_000

pub table DividingLine | percent: Int {
  all_lost             | -100
  no_change            | 0
  ten_points           | 10
  half                 | 50
  whole                | 100
}

// The line that this slip can be made to cross. Where it can reach an impossible figure, such as a
// fall of more than 100%, that's the one.
pub fn line_for(slip: Slip, measure: Measure) -> DividingLine {
  if measure == :takeover { return :whole }
  if measure.is_share() {
    return if slip is :rivals_only | :wrong_total { :whole } else { :half }
  }

  if measure == :takeover_points {
    return match slip {
      :percent_for_points | :wrong_total => :whole
      :wrong_year => :half
      else => :ten_points
    }
  }

  match slip {
    :wrong_end | :rates_added | :money_for_percent => :all_lost
    :unscaled if measure.unit() == :points => :ten_points
    :points_for_percent | :percent_for_points | :market_as_base | :unscaled => :whole
    :rounded_to_whole | :rounded_to_tenths => :whole
    else => :no_change
  }
}

// Rounding early can't move a sum or a difference by more than a point, so its trap has to divide.
pub fn measure_to_expose(slip: Slip, made_in: Measure) -> Measure {
  if slip.is_rounding() { :share_growth } else { made_in }
}

spec fn straddle(low: Fraction, line: Int, high: Fraction) -> Bool {
  low.top() < (line - 5) * low.bottom() and (line + 5) * high.bottom() < high.top()
}

pub spec fn is_trap_for(exercise: Exercise, slip: Slip) -> Bool {
  line = line_for(slip, exercise.question.measure).percent
  answer = exercise.question.answer(exercise.market)
  calculation_with(exercise.question, [slip]).value(exercise.market) is some(slipped)
    and (straddle(answer, line, slipped) or straddle(slipped, line, answer))
}

// With `as_draft`, the sentence comes with the slip already made, to be judged.
pub fn invent_trap(
  edit rng: Rng,
  slip: Slip,
  measure: Measure,
  as_draft: Bool = false,
) -> Exercise? {
  claim if result is some(exercise) { is_trap_for(exercise, slip) }
  claim if result is some(exercise) { exercise.question.measure == measure }

  // A draft has the slip's own figure.
  claim if result is some(Exercise { market, question, draft: some(draft) }) {
    as_draft
      and calculation_with(question, [slip]).value(market) is some(slipped)
      and is_nearest(Figure.whole(draft), slipped)
  }

  question = invent_question(edit rng, measure)
  for _ in 0..max_tries {
    market = propose_market(edit rng, slip, question)
    if misleads(market, question, slip) and is_conclusive(market, question, slip) {
      draft = if as_draft { whole_figure_with(market, question, [slip]) } else { none }
      return Exercise { market, question, draft }
    }
  }

  none
}

fn propose_market(edit rng: Rng, slip: Slip, question: Question) -> Market {
  var market = invent_market(edit rng, stormy)
  if slip.is_rounding() {
    // Only a newcomer's share is small enough for rounding to wreck.
    earlier = 2 + rng.below(if slip == :rounded_to_whole { 20 } else { 3 })
    market.firms[question.firm].earlier = earlier
    market.firms[question.firm].later = earlier + rng.below(2 * earlier)
  }

  market
}

fn misleads(market: Market, question: Question, slip: Slip) -> Bool {
  claim result == is_trap_for(Exercise { market, question }, slip)

  line = line_for(slip, question.measure).percent
  (low, high) = (Fraction(line - margin), Fraction(line + margin))
  answer = question.answer(market)
  slipped = calculation_with(question, [slip]).value(market) else return false
  (answer.is_below(low) and high.is_below(slipped))
    or (slipped.is_below(low) and high.is_below(answer))
}

// No other slip could be taken for falling into the trap, or for avoiding it.
fn is_conclusive(market: Market, question: Question, slip: Slip) -> Bool {
  answer = question.answer(market)
  slipped = calculation_with(question, [slip]).value(market) else return false
  slips_for(question.measure).filter(other => other != slip).all(other => {
    value = calculation_with(question, [other]).value(market) else return true
    are_far_apart(value, slipped) and (other.is_rounding() or are_far_apart(value, answer))
  })
}

// Where a slip leads: its figure, and which side of the line that's on.
pub data Outcome { figure: Figure, line: DividingLine, is_above: Bool }

pub fn outcome_of(slip: Slip, exercise: Exercise) -> Outcome? {
  // On a trap, the slip's figure is on the side that's given, and the truth is on the other.
  claim if is_trap_for(exercise, slip) { result is not none }
  claim if is_trap_for(exercise, slip) and result is some(Outcome { figure, line, is_above }) {
    answer = exercise.question.answer(exercise.market)
    calculation_with(exercise.question, [slip]).value(exercise.market) is some(slipped)
      and is_nearest(figure, slipped)
      and if is_above {
        straddle(answer, line.percent, slipped)
      } else {
        straddle(slipped, line.percent, answer)
      }
  }

  slipped = try calculation_with(exercise.question, [slip]).value(exercise.market)
  line = line_for(slip, exercise.question.measure)
  Outcome {
    figure: Figure.rounded(slipped, 1),
    line,
    is_above: Fraction(line.percent).is_below(slipped),
  }
}
