import ./samples { about_alder, alder_2024, alder_2025, brandt_2025, cement, tenths, total_2025 }

const right_cells = Picks { base: [alder_2024], others: [alder_2025] }
const wrong_base = Picks { base: [alder_2025], others: [alder_2024] }

fn growth_marks(picks: Picks, figure: Figure) -> (Bool, Bool) {
  marks =
    Exercise { market: cement(), question: about_alder(:growth) }.mark(Attempt { picks, figure })
  (marks.cells, marks.arithmetic)
}

test "the cells and the arithmetic are each right or wrong by themselves" {
  expect growth_marks(right_cells, tenths(500)) == (true, true)
  expect growth_marks(right_cells, tenths(333)) == (true, false)
  expect growth_marks(wrong_base, tenths(333)) == (false, true)
  expect growth_marks(wrong_base, tenths(500)) == (false, true)
  expect growth_marks(wrong_base, tenths(340)) == (false, false)
}

fn comparison_drafted_as(draft: Int) -> Exercise {
  Exercise { market: cement(), question: about_alder(:comparison), draft }
}

test "a draft stands if it's right to the nearest whole number" {
  expect comparison_drafted_as(233).right_verdict() == :stands
  expect comparison_drafted_as(234).right_verdict() == :falls
  expect comparison_drafted_as(-233).right_verdict() == :falls
}

test "the verdict has a mark of its own" {
  attempt = Attempt { picks: wrong_base, figure: tenths(1), verdict: :falls }
  expect comparison_drafted_as(70).mark(attempt)
    == Marks { cells: false, arithmetic: false, verdict: true }
  expect comparison_drafted_as(233).mark(attempt).verdict == false
}

test "cells that fit no calculation earn nothing for a wrong figure" {
  expect growth_marks(Picks { base: [alder_2024, alder_2025] }, tenths(333)) == (false, false)
}

test "the right cells don't excuse a wrong figure, even by the longer way" {
  by_shares = Picks { base: [brandt_2025, total_2025], others: [alder_2025] }
  exercise = Exercise { market: cement(), question: about_alder(:comparison) }
  muddled = by_shares.followed_through(exercise.question)?.value(cement()) else panic("no value")
  expect exercise.mark(Attempt { picks: by_shares, figure: Figure.rounded(muddled, 1) })
    == Marks { cells: true, arithmetic: false, verdict: none }
}
