import ./diagnosis { diagnose, diagnose_draft }
import ./method { calculation_with }
import ./picks { needed_picks }
import ./slip { Slip, slips_for }

fn paragraphs(count: Size, seed: Int) -> List<Paragraph> {
  var rng = random.new(seed)
  List.filled_by(count, _ => invent_paragraph(edit rng))
}

// The combined share and the points that the deal adds, from the table alone.
fn figures_of(paragraph: Paragraph) -> (F64, F64) {
  Merger { market, buyer, target } = paragraph.merger
  sales = market.firms.map(firm => F64(firm.later))
  (100.0 * (sales[buyer] + sales[target]) / sales.sum(), 100.0 * sales[target] / sales.sum())
}

test "about half need a closer look, and a fifth are close calls on one threshold or the other" {
  set_time_limit(2m)
  figures = paragraphs(300, 1).map(figures_of)
  expect 130 <= figures.count(((share, points)) => share >= 40.0 and points >= 5.0) <= 170
  close_calls = figures.filter(((share, points)) => {
    (share >= 40.0 and points >= 5.0) != (share.round() >= 40.0 and points.round() >= 5.0)
  })

  expect 45 <= close_calls.size <= 75
  expect close_calls.count(((share, _)) => share < 40.0) >= 15
  expect close_calls.count(((_, points)) => points < 5.0) >= 15
  expect figures.all(
    ((share, points)) => share.to_fixed(1) != "40.0" and points.to_fixed(1) != "5.0"
  )
}

test "none, one or two drafts are false, in any position" {
  set_time_limit(2m)
  patterns = paragraphs(150, 2).map(paragraph => {
    paragraph.exercises().map(exercise => exercise.right_verdict() == :falls)
  })

  expect patterns.all(pattern => pattern.count(is_false => is_false) <= 2)
  expect Set.of(patterns).size == 1 + 4 + 6
}

// As on any table, that can land on a whole number beside the answer, where another slip may too.
fn rounding_early_gives(exercise: Exercise, figure: Figure) -> Bool {
  early = calculation_with(exercise.question, [:rounded_to_whole]).value(exercise.market)
  early is some(exact) and figure.is_rounding_of(exact)
}

test "in every sentence, neither your slip nor the colleague's is taken for another" {
  set_time_limit(2m)
  for exercise in paragraphs(60, 3).flat_map(paragraph => paragraph.exercises()) {
    Exercise { market, question, draft } = exercise
    var behind_draft = List<Slip>()
    for slip in slips_for(question.measure).filter(slip => not slip.is_rounding()) {
      exact = calculation_with(question, [slip]).value(market) else panic("it divides by zero")
      figure = Figure.rounded(exact, if slip == :unscaled { 2 } else { 0 })
      named = diagnose(market, question, needed_picks(question), figure)?.slips
      expect named == some([slip])
        or (named == some([:rounded_to_whole]) and rounding_early_gives(exercise, figure))
      if Figure.whole(draft else panic("there's no draft")).is_rounding_of(exact) {
        behind_draft.push(slip)
      }
    }

    expect behind_draft.size == if exercise.right_verdict() == :falls { 1 } else { 0 }
    expect (diagnose_draft(exercise)?.slips else []) == behind_draft
  }
}
