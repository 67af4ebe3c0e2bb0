// Makes up exercises. Tables are proposed at random, and plain checks decide which will do.
import random { Rng }
import ./exercise { Exercise }
import ./figure { Figure }
import ./fraction { Fraction }
import ./invent_market { calm, invent_market }
import ./market { Market, firm_count }
import ./method { calculation_with }
import ./question { Measure, Question }
import ./slip { Slip, slips_for }

// A false draft is at least this far out, so that nobody could defend it as a rough figure.
const least_draft_error = 3

pub fn invent_question(edit rng: Rng, measure: Measure) -> Question {
  firm = rng.below(firm_count)
  other = (firm + 1 + rng.below(firm_count - 1)) % firm_count
  is_later = measure.spans_years or rng.chance(0.6)
  Question { measure, firm, other, year: if is_later { :later } else { :earlier } }
}

pub fn invent_blank(edit rng: Rng, measure: Measure) -> Exercise {
  claim result.question.measure == measure and result.draft is none

  question = invent_question(edit rng, measure)
  loop {
    market = invent_market(edit rng, calm)
    if tells_methods_apart(market, question) { return Exercise { market, question } }
  }
}

pub fn invent_draft(edit rng: Rng, measure: Measure) -> Exercise {
  is_true = rng.chance(0.45)
  loop {
    question = invent_question(edit rng, measure)
    market = invent_market(edit rng, calm)
    slips = if is_true { List<Slip>() } else { rng.sample(drafting_slips(measure), 1) }
    draft = draft_with(market, question, slips) else continue
    if tells_methods_apart(market, question) { return Exercise { market, question, draft } }
  }
}

// A false draft comes from one of the commonest slips, so that it's tempting to agree with.
fn drafting_slips(measure: Measure) -> List<Slip> { slips_for(measure)[..3] }

pub fn whole_figure_with(market: Market, question: Question, slips: [Slip]) -> Int? {
  Figure.rounded(try calculation_with(question, slips).value(market), 0).units.to_int()
}

fn draft_with(market: Market, question: Question, slips: [Slip]) -> Int? {
  draft = try whole_figure_with(market, question, slips)
  if not is_quotable(draft, question.measure) { return none }
  error = Fraction(draft).distance_to(question.answer(market))
  if slips.is_empty() {
    // It's within 0.4, since a figure that came out as 20.5 could be argued either way.
    if error.times(Fraction(10)).is_below(Fraction(4)) { draft } else { none }
  } else {
    if error.is_below(Fraction(least_draft_error)) { none } else { draft }
  }
}

// People put round figures in their drafts, such as "a fifth".
fn is_quotable(draft: Int, measure: Measure) -> Bool {
  draft != 0
    and draft.abs() < 100
    and (measure == :share_points or draft % 5 == 0 or draft.abs() is 33 | 67)
}

// No slip lands near the answer or near another slip, so a figure shows how it was reached.
// Rounding early can't help landing near the answer.
fn tells_methods_apart(market: Market, question: Question) -> Bool {
  var values: List<Fraction> = [question.answer(market)]
  for slip in slips_for(question.measure) {
    if slip.is_rounding() { continue }
    value = calculation_with(question, [slip]).value(market) else return false
    if not values.all(other => are_far_apart(value, other)) { return false }
    values.push(value)
  }

  true
}

// Values that are more than 1 apart can't round to the same figure.
pub fn are_far_apart(one: Fraction, other: Fraction) -> Bool {
  Fraction(1).is_below(one.distance_to(other))
}
