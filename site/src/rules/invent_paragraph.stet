// Makes up merger notes. As with any table, floats only propose one, and exact checks decide.
import random { Rng }
import ./diagnosis { is_drafted_by_a_slip }
import ./exercise { Exercise }
import ./figure { Figure, is_nearest, units_in_one }
import ./fraction { Fraction }
import ./invent { invent_question, is_fair, propose_draft, tells_methods_apart }
import ./invent_market { breezy, give_shares, invent_market }
import ./merger { Conclusion, Merger, conclusion_from, points_threshold, reaches, share_threshold }
import ./paragraph { Paragraph, Position, measure_at, sentence_count }
import ./question { Question }

// The claims write 2 for this, and 40 and 5 for the thresholds, so that they'd catch a wrong
// constant.
const most_false_drafts = 2

// The kinds of deal, how many notes in a hundred have each, and about where its figures lie. Some
// are just over a threshold, or being near one would give the conclusion away.
table Kind | weight: F64 | shares: (F64, F64) | points: (F64, F64) | conclusion: Conclusion
    | is_close_call: Bool {
  well_over         | 34.0 | (41.0, 60.0) | (6.0, 20.0) | :closer_look    | false
  share_just_over   | 8.0  | (40.0, 40.5) | (6.0, 19.0) | :closer_look    | false
  points_just_over  | 8.0  | (41.0, 50.0) | (5.0, 5.5)  | :closer_look    | false
  share_just_under  | 10.0 | (39.5, 40.0) | (6.0, 19.0) | :no_closer_look | true
  points_just_under | 10.0 | (40.0, 46.0) | (4.5, 5.0)  | :no_closer_look | true
  share_well_under  | 22.0 | (22.0, 39.5) | (4.0, 16.0) | :no_closer_look | false
  points_well_under | 8.0  | (40.0, 43.0) | (4.1, 4.5)  | :no_closer_look | false
}

// The figure is more than 0.05 from the threshold, so one decimal place shows which side it's on.
spec fn is_clear_of(figure: Fraction, threshold: Int) -> Bool {
  20 * (figure.top() - threshold * figure.bottom()).abs() > figure.bottom()
}

spec fn is_fit_for_a_note(merger: Merger) -> Bool {
  merger.market.at(:sales(merger.target, :later)) < merger.market.at(:sales(merger.buyer, :later))
    and is_clear_of(merger.combined_share(), 40)
    and is_clear_of(merger.added_points(), 5)
}

// It's as fair as an ordinary table's draft, and if it's false, a named slip gives it.
spec fn is_well_drafted(exercise: Exercise) -> Bool {
  is_fair(exercise) and (not is_false(exercise) or is_drafted_by_a_slip(exercise))
}

spec fn is_false(exercise: Exercise) -> Bool {
  exercise.draft is some(draft)
    and not is_nearest(Figure.whole(draft), exercise.question.answer(exercise.market))
}

spec fn has_at_most_two_false(paragraph: Paragraph) -> Bool {
  (a, b) = (is_false(paragraph.exercise(0)), is_false(paragraph.exercise(1)))
  (c, d) = (is_false(paragraph.exercise(2)), is_false(paragraph.exercise(3)))
  Int(a) + Int(b) + Int(c) + Int(d) <= 2
}

pub spec fn is_well_set(paragraph: Paragraph) -> Bool {
  is_fit_for_a_note(paragraph.merger)
    and has_at_most_two_false(paragraph)
    and is_well_drafted(paragraph.exercise(0))
    and is_well_drafted(paragraph.exercise(1))
    and is_well_drafted(paragraph.exercise(2))
    and is_well_drafted(paragraph.exercise(3))
}

// Nobody whose figures are right to one decimal place is led by them to the wrong conclusion.
pub proof fn one_decimal_settles_it(paragraph: Paragraph, share: Figure, points: Figure) {
  require is_well_set(paragraph) and share.places >= 1 and points.places >= 1
  require is_nearest(share, paragraph.merger.combined_share())
  require is_nearest(points, paragraph.merger.added_points())
  claim conclusion_from(share.value(), points.value()) == paragraph.merger.right_conclusion()

  stays_on_its_side(share, paragraph.merger.combined_share(), 40)

  // The same goes for the other threshold.
  stays_on_its_side(points, paragraph.merger.added_points(), 5)
}

proof fn stays_on_its_side(figure: Figure, exact: Fraction, threshold: Int) {
  require figure.places >= 1 and is_nearest(figure, exact) and is_clear_of(exact, threshold)
  claim reaches(figure.value(), threshold) == reaches(exact, threshold)

  scale = units_in_one(figure.places)
  gap = exact.top() - threshold * exact.bottom()
  rounded_gap = figure.units.value() - threshold * scale
  prove 2 * (gap * scale).abs() > exact.bottom()
  prove (rounded_gap >= 0) == (gap >= 0)
}

pub fn invent_paragraph(edit rng: Rng) -> Paragraph {
  claim is_well_set(result)

  // These are chosen before the search, so that the ones that are hard to find are no rarer for it.
  kind = Kind.all[rng.weighted(Kind.all.map(kind => kind.weight)) else panic("there are weights")]
  false_count = rng.below(most_false_drafts + 1)
  false_at = rng.sample(List.filled_by(sentence_count, position => position), false_count)
  loop {
    merger = propose_merger(edit rng, kind)
    if not is_of_kind(merger, kind) { continue }
    return propose_paragraph(edit rng, merger, false_at) else continue
  }
}

fn propose_merger(edit rng: Rng, kind: Kind) -> Merger {
  Question { firm: buyer, other: target, .. } = invent_question(edit rng, :takeover)
  (share, points) = (within(edit rng, kind.shares), within(edit rng, kind.points))

  // In a calm market, a small target's share comes out much the same from either year's cells.
  var market = invent_market(edit rng, breezy)
  give_shares(edit market, (buyer, share - points), (target, points))
  Merger { market, buyer, target }
}

fn within(edit rng: Rng, range: (F64, F64)) -> F64 { range.0 + (range.1 - range.0) * rng.float() }

fn is_of_kind(merger: Merger, kind: Kind) -> Bool {
  claim if result { is_fit_for_a_note(merger) }

  Merger { market, buyer, target } = merger
  (share, points) = (merger.combined_share(), merger.added_points())
  by_whole_numbers =
    conclusion_from(Figure.rounded(share, 0).value(), Figure.rounded(points, 0).value())
  market.at(:sales(target, :later)) < market.at(:sales(buyer, :later))
    and keeps_clear_of(share, share_threshold)
    and keeps_clear_of(points, points_threshold)
    and merger.right_conclusion() == kind.conclusion
    and (by_whole_numbers != kind.conclusion) == kind.is_close_call
}

fn keeps_clear_of(figure: Fraction, threshold: Int) -> Bool {
  claim result == is_clear_of(figure, threshold)

  Fraction(1).is_below(figure.distance_to(Fraction(threshold)).times(Fraction(20)))
}

fn propose_paragraph(edit rng: Rng, merger: Merger, false_at: [Int]) -> Paragraph? {
  proved require is_fit_for_a_note(merger) and false_at.size <= 2
  claim if result is some(paragraph) { is_well_set(paragraph) }

  drafts: List<Int> = [
    try propose_sentence(edit rng, merger, 0, is_true: not false_at.has(0)),
    try propose_sentence(edit rng, merger, 1, is_true: not false_at.has(1)),
    try propose_sentence(edit rng, merger, 2, is_true: not false_at.has(2)),
    try propose_sentence(edit rng, merger, 3, is_true: not false_at.has(3)),
  ]
  Paragraph { merger, drafts }
}

fn propose_sentence(edit rng: Rng, merger: Merger, position: Position, is_true: Bool) -> Int? {
  claim if result is some(draft) {
    exercise = Exercise {
      market: merger.market,
      question: merger.question(measure_at(position)),
      draft,
    }

    is_well_drafted(exercise) and is_false(exercise) != is_true
  }

  question = merger.question(measure_at(position))
  if not tells_methods_apart(merger.market, question) { return none }
  propose_draft(edit rng, merger.market, question, is_true)
}
