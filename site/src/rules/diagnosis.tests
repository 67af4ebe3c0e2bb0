import ./market { firm_cells }
import ./picks { needed_picks }
import ./question { Measure }
import ./samples {
  about_alder, alder_2024, alder_2025, cement, corvo_2024, corvo_2025, irregular, tenths,
  total_2025, ways_to_click,
}

fn with_right_cells(measure: Measure, figure: Figure) -> Diagnosis? {
  diagnose(cement(), about_alder(measure), needed_picks(about_alder(measure)), figure)
}

test "the usual confusions are named" {
  expect with_right_cells(:share_growth, Figure.whole(4))?.slips == some([:points_for_percent])
  expect with_right_cells(:share_growth, tenths(167))?.slips == some([:wrong_end])
  expect with_right_cells(:share_growth, Figure.whole(17))?.slips == some([:wrong_end])
  expect with_right_cells(:share_points, Figure.whole(20))?.slips == some([:percent_for_points])
  expect with_right_cells(:combined_share, tenths(156))?.slips == some([:averaged])
}

test "a figure that's only near a slip's isn't put down to it" {
  expect with_right_cells(:share_growth, tenths(166)) is none
  expect with_right_cells(:share_growth, tenths(170)) is none
  expect with_right_cells(:share, Figure.whole(0)) is none
}

test "an exact hundredth is named before any other explanation, whatever was clicked" {
  // Alder's sales rise by 200%, which is also 2 million.
  var market = cement()
  market.firms[0].earlier = 1
  market.firms[0].later = 3
  trap = each(none, some(Slip.wrong_end))
  for picks in ways_to_click() {
    expect diagnose(market, about_alder(:growth), picks, Figure.whole(2), trap: trap)?.slips
      == some([:unscaled])
  }
}

test "two slips together are found, but only on the cells that were clicked" {
  expect with_right_cells(:growth, tenths(-333))?.slips == some([:wrong_end, :backwards])
  elsewhere = Picks { base: [corvo_2024], others: [corvo_2025] }
  expect diagnose(cement(), about_alder(:growth), elsewhere, tenths(-333)) is none
}

test "guessing that a takeover doubles a share isn't put down to two slips" {
  expect with_right_cells(:takeover, Figure.whole(100)) is none

  // Alder alone is 76.9% of Alder with Brandt.
  expect with_right_cells(:takeover, tenths(769))?.slips == some([:wrong_end, :ratio_for_change])
}

test "the right sum on the wrong row is found from the cells" {
  wrong_row = Picks { base: [corvo_2024], others: [corvo_2025] }
  found = diagnose(cement(), about_alder(:growth), wrong_row, tenths(277)) else panic("not found")
  expect found.slips.is_empty()
  expect found.calculation.steps(cement()) == ["(221 − 173) ÷ 173 × 100 = 27.745…"]
}

test "a calculation with no name is found too" {
  found = with_right_cells(:growth, tenths(400)) else panic("not found")
  expect found.calculation.steps(cement()) == ["(150 − 100) ÷ ((150 + 100) ÷ 2) × 100 = 40"]
}

test "any one slip that spoils the figure is explained" (market: Market, question: Question) {
  for slip in slips_for(question.measure) {
    figure = Figure.rounded(calculation_with(question, [slip]).value(market) else continue, 2)
    if figure.is_rounding_of(question.answer(market)) { continue }
    expect diagnose(market, question, needed_picks(question), figure)?.slips.size == 1
  }
}

// In a change of share, four firms stand for their market even if the fifth is one that's meant.
fn is_missed_from_column(cell: Cell, picks: Picks, question: Question) -> Bool {
  rest = firm_cells(cell.year()).filter(other => other != cell)
  question.measure is :share_points | :combined_points | :share_growth
    and cell is :sales(_, _)
    and (rest.all(other => picks.base.has(other)) or rest.all(other => picks.others.has(other)))
}

test "a calculation with no name keeps to the clicked cells, but for a firm that a column missed" (
  market: Market,
  question: Question,
  picks: Picks,
) {
  exact = followed_through(picks, question)?.value(market) else return
  figure = Figure.rounded(exact, 2)
  if figure.is_rounding_of(question.answer(market)) { return }
  found = diagnose(market, question, picks, figure) else panic("not found")
  expect found.slips.size == 1 or found.calculation.cells().all(cell => {
    picks.all().has(cell) or is_missed_from_column(cell, picks, question)
  })
}

test "the sentence's own firm can be the one that a column missed" {
  picks = Picks { base: firm_cells(:earlier)[1..] + [total_2025], others: [alder_2025] }
  found = diagnose(cement(), about_alder(:share_points), picks, tenths(-10)) else panic("not found")
  expect found.calculation.steps(cement())[1..]
    == ["100 ÷ (60 + 173 + 130 + 37) × 100 = 25", "24 − 25 = −1"]
}

test "clicked cells that amount to a known slip get its name, however they were clicked" {
  (market, question) = (irregular(), about_alder(each(Measure.all)))
  known = slips_for(question.measure)
    .filter_map(slip => { (slip, try calculation_with(question, [slip]).value(market)) })

  for picks in ways_to_click() {
    exact = followed_through(picks, question)?.value(market) else continue
    (slip, _) = known.first_where(((_, value)) => value.minus(exact).is_zero()) else continue
    expect diagnose(market, question, picks, Figure.rounded(exact, 4))?.slips == some([slip])
  }
}

test "no slips are named for a figure that they'd give on any table" (question: Question) {
  // Rounded shares could be the same on two tables by chance.
  slips = slips_for(question.measure).filter(slip => not slip.is_rounding())
  for first in slips {
    for second in slips {
      calculation = calculation_with(question, [first, second])
      (one, other) =
        (calculation.value(cement()) else continue, calculation.value(irregular()) else continue)
      expect not one.minus(other).is_zero()
    }
  }
}

fn working_behind(figure: Figure, others: [Cell]) -> Text? {
  picks = Picks { base: [corvo_2024], others }
  diagnose(cement(), about_alder(:share_points), picks, figure)?.calculation.steps(cement()).last()
}

test "each short arrangement of two, three or four cells is found" {
  two = [corvo_2025]
  expect working_behind(tenths(783), two) == "173 ÷ 221 × 100 = 78.280…"
  expect working_behind(tenths(217), two) == "(221 − 173) ÷ 221 × 100 = 21.719…"
  expect working_behind(tenths(277), two) == "(221 − 173) ÷ 173 × 100 = 27.745…"
  expect working_behind(tenths(561), two) == "221 ÷ (221 + 173) × 100 = 56.091…"
  expect working_behind(tenths(122), two) == "(221 − 173) ÷ (221 + 173) × 100 = 12.182…"
  expect working_behind(tenths(480), two) == "221 − 173 = 48"

  three = [corvo_2025, alder_2025]
  expect working_behind(tenths(2627), three) == "(221 + 173) ÷ 150 × 100 = 262.666…"
  expect working_behind(tenths(320), three) == "(221 − 173) ÷ 150 × 100 = 32"
  expect working_behind(tenths(381), three) == "150 ÷ (221 + 173) × 100 = 38.071…"
  expect working_behind(tenths(3125), three) == "150 ÷ (221 − 173) × 100 = 312.5"

  four = [corvo_2025, alder_2025, alder_2024]
  expect working_behind(tenths(-257), four) == "147.333… − 173 = −25.666…"
  expect working_behind(tenths(3203), four) == "173 + 147.333… = 320.333…"
  expect working_behind(tenths(960), four) == "(173 − 221) ÷ (100 − 150) × 100 = 96"
  expect working_behind(tenths(1576), four) == "(221 + 173) ÷ (100 + 150) × 100 = 157.6"
}
