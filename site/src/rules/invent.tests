import ./diagnosis { diagnose }
import ./picks { needed_picks }

test "on an invented table, a slip is never marked right or taken for another" {
  var rng = random.new(1)
  for measure in Measure.all {
    for _ in 0..15 {
      Exercise { market, question, .. } = invent_blank(edit rng, measure)
      for slip in slips_for(measure).filter(slip => not slip.is_rounding()) {
        exact = calculation_with(question, [slip]).value(market) else panic("it divides by zero")
        figure = Figure.rounded(exact, if slip == :unscaled { 2 } else { 0 })
        expect diagnose(market, question, needed_picks(question), figure)?.slips == some([slip])
      }
    }
  }
}

test "some drafts stand, and the rest are well out" {
  var rng = random.new(2)
  for measure in Measure.all {
    drafts = List.filled_by(30, _ => invent_draft(edit rng, measure))
    expect 5 <= drafts.count(draft => draft.right_verdict() == :stands) <= 25
    for exercise in drafts.filter(draft => draft.right_verdict() != :stands) {
      draft = Fraction(exercise.draft else panic("there's no draft"))
      expect not draft.distance_to(exercise.question.answer(exercise.market)).is_below(Fraction(3))
    }
  }
}

test "a true draft is never a close call" {
  var rng = random.new(3)
  for _ in 0..300 {
    exercise = invent_draft(edit rng, :share_growth)
    figure = Figure.rounded(exercise.question.answer(exercise.market), 1)
    expect exercise.right_verdict() == :falls or not figure.text().ends_with(".5")
  }
}
