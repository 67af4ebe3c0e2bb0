// Makes up exercises. Tables are proposed at random, and plain checks decide which will do.
import random { Rng }
import ./diagnosis { is_drafted_by_a_slip, reproduces }
import ./exercise { Exercise }
import ./figure { Figure, is_nearest }
import ./fraction { Fraction }
import ./invent_market { calm, invent_market }
import ./market { Market, firm_count }
import ./method { calculation_with }
import ./question { Measure, Question }
import ./slip { Slip, slips_for }

// A false draft is at least this far out, so that nobody could defend it as a rough figure. The
// claims write 3, so that they'd catch a wrong constant.
const least_draft_error = 3

// Every slip but rounding early lands more than 1 from the answer.
spec fn hides_no_slip(market: Market, question: Question) -> Bool {
  every slip in slips_for(question.measure) { shows_up(slip, market, question) }
}

spec fn shows_up(slip: Slip, market: Market, question: Question) -> Bool {
  if slip is :rounded_to_whole | :rounded_to_tenths { return true }
  calculation_with(question, [slip]).value(market) is some(slipped)
    and differ_by_over_one(slipped, question.answer(market))
}

spec fn differ_by_over_one(one: Fraction, other: Fraction) -> Bool {
  (one.top() * other.bottom() - other.top() * one.bottom()).abs() > one.bottom() * other.bottom()
}

// The draft is within 0.4 of the answer, or else at least 3 out.
spec fn is_clear_cut(draft: Int, answer: Fraction) -> Bool {
  error = (draft * answer.bottom() - answer.top()).abs()
  10 * error < 4 * answer.bottom() or error >= 3 * answer.bottom()
}

pub spec fn is_fair(exercise: Exercise) -> Bool {
  Exercise { market, question, draft } = exercise
  hides_no_slip(market, question)
    and if draft is some(figure) { is_clear_cut(figure, question.answer(market)) }
}

pub fn invent_question(edit rng: Rng, measure: Measure) -> Question {
  firm = rng.below(firm_count)
  other = (firm + 1 + rng.below(firm_count - 1)) % firm_count
  is_later = measure.spans_years or rng.chance(0.6)
  Question { measure, firm, other, year: if is_later { :later } else { :earlier } }
}

pub fn invent_blank(edit rng: Rng, measure: Measure) -> Exercise {
  claim result.question.measure == measure and result.draft is none
  claim hides_no_slip(result.market, result.question)

  question = invent_question(edit rng, measure)
  loop {
    market = invent_market(edit rng, calm)
    if tells_methods_apart(market, question) { return Exercise { market, question } }
  }
}

pub fn invent_draft(edit rng: Rng, measure: Measure) -> Exercise {
  claim result.question.measure == measure
  claim result.draft is some(draft) and is_clear_cut(draft, result.question.answer(result.market))
  claim hides_no_slip(result.market, result.question)

  is_true = rng.chance(0.45)
  loop {
    question = invent_question(edit rng, measure)
    market = invent_market(edit rng, calm)
    draft = propose_draft(edit rng, market, question, is_true) else continue
    if not is_round(draft, measure) { continue }
    if tells_methods_apart(market, question) { return Exercise { market, question, draft } }
  }
}

// Returns none if this table has no such draft that's clear-cut.
pub fn propose_draft(edit rng: Rng, market: Market, question: Question, is_true: Bool) -> Int? {
  claim if result is some(draft) {
    is_clear_cut(draft, question.answer(market))
      and is_nearest(Figure.whole(draft), question.answer(market)) == is_true
      and (is_true or is_drafted_by_a_slip(Exercise { market, question, draft }))
  }

  if is_true { return draft_with(market, question, []) }
  slip = rng.choice(drafting_slips(question.measure)) else panic("every measure has slips")
  draft_with(market, question, [slip])
}

// A false draft comes from one of the commonest slips, so that it's tempting to agree with.
fn drafting_slips(measure: Measure) -> List<Slip> {
  claim every slip in result { slips_for(measure).has(slip) }

  slips_for(measure)[..3]
}

pub fn whole_figure_with(market: Market, question: Question, slips: [Slip]) -> Int? {
  claim if result is some(whole) {
    calculation_with(question, slips).value(market) is some(exact)
      and is_nearest(Figure.whole(whole), exact)
  }

  Figure.rounded(try calculation_with(question, slips).value(market), 0).units.to_int()
}

fn draft_with(market: Market, question: Question, slips: [Slip]) -> Int? {
  claim if result is some(draft) { is_clear_cut(draft, question.answer(market)) }
  claim if result is some(draft) {
    is_nearest(Figure.whole(draft), question.answer(market)) == slips.is_empty()
  }

  claim if result is some(draft) {
    reproduces(calculation_with(question, slips), market, Figure.whole(draft))
  }

  draft = try whole_figure_with(market, question, slips)
  if draft == 0 or draft.abs() >= 100 { return none }
  error = Fraction(draft).distance_to(question.answer(market))
  if slips.is_empty() {
    // It's within 0.4, since a figure that came out as 20.5 could be argued either way.
    if error.times(Fraction(10)).is_below(Fraction(4)) { draft } else { none }
  } else {
    if error.is_below(Fraction(least_draft_error)) { none } else { draft }
  }
}

// People put round figures in their drafts, such as "a fifth".
fn is_round(draft: Int, measure: Measure) -> Bool {
  measure.unit() == :points or draft % 5 == 0 or draft.abs() is 33 | 67
}

// No slip lands near the answer or near another slip, so a figure shows how it was reached.
// Rounding early can't help landing near the answer.
pub fn tells_methods_apart(market: Market, question: Question) -> Bool {
  claim if result { hides_no_slip(market, question) }

  var values: List<Fraction> = [question.answer(market)]
  for slip in slips_for(question.measure) {
    invariant values.size > 0 and identical(values[0], question.answer(market))

    if slip.is_rounding() { continue }
    value = calculation_with(question, [slip]).value(market) else return false
    if not values.all(other => are_far_apart(value, other)) { return false }
    values.push(value)
  }

  true
}

// Values that are more than 1 apart can't round to the same figure.
pub fn are_far_apart(one: Fraction, other: Fraction) -> Bool {
  claim result == differ_by_over_one(one, other)

  Fraction(1).is_below(one.distance_to(other))
}
