import big { Integer }
import ./fraction { Fraction }
import ./market { firm_cells }
import ./method { calculation_with }
import ./question { Measure }
import ./samples {
  about_alder, alder_2024, alder_2025, brandt_2024, brandt_2025, cement, irregular, tenths,
  total_2025, ways_to_click,
}
import ./slip { Slip }

const right_cells = Picks { base: [alder_2024], others: [alder_2025] }
const wrong_base = Picks { base: [alder_2025], others: [alder_2024] }

fn growth_marks(picks: Picks, figure: Figure) -> (Bool, Bool) {
  marks =
    Exercise { market: cement(), question: about_alder(:growth) }.mark(Attempt { picks, figure })
  (marks.cells, marks.arithmetic)
}

test "the cells and the arithmetic are each right or wrong by themselves" {
  expect growth_marks(right_cells, tenths(500)) == (true, true)
  expect growth_marks(right_cells, tenths(333)) == (true, false)
  expect growth_marks(wrong_base, tenths(333)) == (false, true)
  expect growth_marks(wrong_base, tenths(500)) == (false, true)
  expect growth_marks(wrong_base, tenths(340)) == (false, false)
}

fn comparison_drafted_as(draft: Int) -> Exercise {
  Exercise { market: cement(), question: about_alder(:comparison), draft }
}

test "a draft stands if it's right to the nearest whole number" {
  expect comparison_drafted_as(233).right_verdict() == :stands
  expect comparison_drafted_as(234).right_verdict() == :falls
  expect comparison_drafted_as(-233).right_verdict() == :falls
}

test "the verdict has a mark of its own" {
  attempt = Attempt { picks: wrong_base, figure: tenths(1), verdict: :falls }
  expect comparison_drafted_as(70).mark(attempt)
    == Marks { cells: false, arithmetic: false, verdict: true }
  expect comparison_drafted_as(233).mark(attempt).verdict == false
}

test "cells that fit no calculation earn nothing for a wrong figure" {
  expect growth_marks(Picks { base: [alder_2024, alder_2025] }, tenths(333)) == (false, false)
  expect growth_marks(Picks { base: [alder_2025, total_2025] }, tenths(240)) == (false, false)
}

test "the right cells don't excuse a wrong figure, even by the longer way" {
  by_shares = Picks { base: [brandt_2025, total_2025], others: [alder_2025] }
  exercise = Exercise { market: cement(), question: about_alder(:comparison) }

  // This sets Alder's sales of 150 against Brandt's share of 7.2.
  expect exercise.mark(Attempt { picks: by_shares, figure: tenths(19_833) })
    == Marks { cells: true, arithmetic: false, verdict: none }
}

// The cells that are added and taken away to get the money that a sentence about Alder measures.
fn measured(measure: Measure, year: Year) -> (List<Cell>, List<Cell>)? {
  (alder, brandt) = (Cell.sales(0, year), Cell.sales(1, year))
  match measure {
    :share => some(([alder], []))
    :combined_share => some(([alder, brandt], []))
    :growth => some(([alder_2025], [alder_2024]))
    :combined_growth => some(([alder_2025, brandt_2025], [alder_2024, brandt_2024]))
    :comparison => some(([alder], [brandt]))
    :takeover | :takeover_points => some(([brandt], []))
    :share_growth | :share_points | :combined_points => none
  }
}

test "what's measured, divided by any sum that was locked, keeps the mark unless it gives points" {
  (market, measure, year) = (irregular(), each(Measure.all), each(Year.all))
  (added, taken) = measured(measure, year) else return
  part = added.sum(cell => market.at(cell)) - taken.sum(cell => market.at(cell))
  for way in ways_to_click().filter(way => way.others.is_empty()) {
    base = way.base

    // Except in a share's own base, firms with a total mean their share and not a sum.
    totals = base.count(cell => cell is :total(_))
    if 0 < totals < base.size and measure is not :share | :combined_share | :takeover_points {
      continue
    }

    // If the base has what's measured in both years, the sentence's own year is taken.
    others = (added + taken).filter(cell => not base.has(cell))
    has_later =
      (added + taken).all(cell => cell is :sales(row, _) and base.has(:sales(row, :later)))
    if year == :earlier and others.is_empty() and has_later { continue }

    exact = Fraction.of(Integer.from_int(100 * part), base.sum(cell => market.at(cell)))
    attempt = Attempt { picks: Picks { base, others }, figure: Figure.rounded(exact, 4) }
    is_market = base == firm_cells(base[0].year()) or base == [Cell.total(base[0].year())]
    expect Exercise { market, question: about_alder(measure) }.mark(attempt).arithmetic
      == not (is_market and measure is :comparison | :takeover)
  }
}

test "whatever was clicked, points given for a percentage lose the mark for arithmetic" {
  question = about_alder(each(Measure.share_growth, Measure.comparison, Measure.takeover))
  exercise = Exercise { market: irregular(), question }
  for year in Year.all {
    slips: List<Slip> = [:points_for_percent] + if year == :earlier { [:wrong_year] } else { [] }
    points = calculation_with(question, slips).value(exercise.market) else panic("no value")
    figure = Figure.rounded(points, 4)
    for picks in ways_to_click() {
      expect not exercise.mark(Attempt { picks, figure }).arithmetic
    }
  }
}
