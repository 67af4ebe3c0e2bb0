// Makes up merger notes. As with any table, floats only propose one, and exact checks decide.
import random { Rng }
import ./diagnosis { is_drafted_by_a_slip }
import ./figure { Figure, is_nearest }
import ./fraction { Fraction }
import ./invent { invent_question, is_fair, propose_draft, tells_methods_apart }
import ./invent_market { breezy, give_shares, invent_market }
import ./merger { Conclusion, Merger, conclusion_from, points_threshold, share_threshold }
import ./paragraph { Paragraph, Position, measure_at, sentence_count }
import ./question { Question }

const most_false_drafts = 2

// The kinds of deal, how many notes in a hundred have each, and about where its figures lie. Some
// are just over a threshold, or being near one would give the conclusion away.
table Kind | weight: F64 | shares: (F64, F64) | points: (F64, F64) | conclusion: Conclusion
    | is_close_call: Bool {
  well_over         | 34.0 | (41.0, 60.0) | (6.0, 20.0) | :closer_look    | false
  share_just_over   | 8.0  | (40.0, 40.5) | (6.0, 19.0) | :closer_look    | false
  points_just_over  | 8.0  | (41.0, 50.0) | (5.0, 5.5)  | :closer_look    | false
  share_just_under  | 10.0 | (39.5, 40.0) | (6.0, 19.0) | :no_closer_look | true
  points_just_under | 10.0 | (40.0, 46.0) | (4.5, 5.0)  | :no_closer_look | true
  share_well_under  | 22.0 | (22.0, 39.5) | (4.0, 16.0) | :no_closer_look | false
  points_well_under | 8.0  | (40.0, 43.0) | (4.1, 4.5)  | :no_closer_look | false
}

// The figure is more than 0.05 from the threshold, so one decimal place shows which side it's on.
spec fn is_clear_of(figure: Fraction, threshold: Int) -> Bool {
  20 * (figure.top() - threshold * figure.bottom()).abs() > figure.bottom()
}

spec fn is_fit_for_a_note(merger: Merger) -> Bool {
  merger.market.at(:sales(merger.target, :later)) < merger.market.at(:sales(merger.buyer, :later))
    and is_clear_of(merger.combined_share(), 40)
    and is_clear_of(merger.added_points(), 5)
}

spec fn is_false_at(paragraph: Paragraph, position: Position) -> Bool {
  paragraph.exercise(position).right_verdict() == :falls
}

pub spec fn is_well_set(paragraph: Paragraph) -> Bool {
  is_fit_for_a_note(paragraph.merger)
    and [0, 1, 2, 3].count(position => is_false_at(paragraph, position)) <= 2
    and every position in 0..4 {
      is_fair(paragraph.exercise(position))
        and (not is_false_at(paragraph, position)
          or is_drafted_by_a_slip(paragraph.exercise(position)))
    }
}

// Nobody whose figures are right to one decimal place is led by them to the wrong conclusion.
pub proof fn one_decimal_settles_it(paragraph: Paragraph, share: Figure, points: Figure) {
  require is_well_set(paragraph) and share.places >= 1 and points.places >= 1
  require is_nearest(share, paragraph.merger.combined_share())
  require is_nearest(points, paragraph.merger.added_points())
  claim conclusion_from(share.value(), points.value()) == paragraph.merger.right_conclusion()
}

pub fn invent_paragraph(edit rng: Rng) -> Paragraph {
  claim is_well_set(result)

  // These are chosen before the search, so that the ones that are hard to find are no rarer for it.
  kind = Kind.all[rng.weighted(Kind.all.map(kind => kind.weight)) else panic("there are weights")]
  false_count = rng.below(most_false_drafts + 1)
  var are_true = List.filled_by(sentence_count, position => position >= false_count)
  rng.shuffle(edit are_true)
  loop {
    merger = propose_merger(edit rng, kind)
    if not is_of_kind(merger, kind) { continue }
    return propose_paragraph(edit rng, merger, are_true) else continue
  }
}

fn propose_merger(edit rng: Rng, kind: Kind) -> Merger {
  Question { firm: buyer, other: target, .. } = invent_question(edit rng, :takeover)
  (share, points) = (within(edit rng, kind.shares), within(edit rng, kind.points))

  // In a calm market, a small target's share comes out much the same from either year's cells.
  var market = invent_market(edit rng, breezy)
  give_shares(edit market, (buyer, share - points), (target, points))
  Merger { market, buyer, target }
}

fn within(edit rng: Rng, range: (F64, F64)) -> F64 { range.0 + (range.1 - range.0) * rng.float() }

fn is_of_kind(merger: Merger, kind: Kind) -> Bool {
  claim if result { is_fit_for_a_note(merger) }

  Merger { market, buyer, target } = merger
  (share, points) = (merger.combined_share(), merger.added_points())
  by_whole_numbers =
    conclusion_from(Figure.rounded(share, 0).value(), Figure.rounded(points, 0).value())
  market.at(:sales(target, :later)) < market.at(:sales(buyer, :later))
    and keeps_clear_of(share, share_threshold)
    and keeps_clear_of(points, points_threshold)
    and merger.right_conclusion() == kind.conclusion
    and (by_whole_numbers != kind.conclusion) == kind.is_close_call
}

fn keeps_clear_of(figure: Fraction, threshold: Int) -> Bool {
  claim result == is_clear_of(figure, threshold)

  Fraction(1).is_below(figure.distance_to(Fraction(threshold)).times(Fraction(20)))
}

fn propose_paragraph(edit rng: Rng, merger: Merger, are_true: [Bool]) -> Paragraph? {
  var drafts = List<Int>()
  for position in 0..sentence_count {
    question = merger.question(measure_at(position))
    if not tells_methods_apart(merger.market, question) { return none }
    drafts.push(try propose_draft(edit rng, merger.market, question, are_true[position]))
  }

  Paragraph { merger, drafts }
}
