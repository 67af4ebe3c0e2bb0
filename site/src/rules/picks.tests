import ./method { right_calculation }
import ./question { Measure }
import ./samples {
  about_alder, alder_2024, alder_2025, brandt_2024, brandt_2025, firms_2024, firms_2025, total_2024,
  total_2025, ways_to_click,
}

test "the needed cells are right, and are just those in the working" (question: Question) {
  needed = needed_picks(question)
  expect needed.choice_for(question) == :right
  expect are_same(needed.all(), right_calculation(question).cells())
}

test "the right cells in the wrong roles have the wrong base" {
  expect Picks { base: [alder_2025], others: [alder_2024] }.choice_for(about_alder(:growth))
    == :wrong_base
}

test "a share's sales without its total are only part of the base" {
  picks = Picks { base: [alder_2024], others: [alder_2025, total_2025] }
  expect picks.choice_for(about_alder(:share_growth)) == :part_of_base
}

test "a cell too many or too few is wrong" {
  question = about_alder(:combined_share)
  expect Picks { base: [total_2025], others: [alder_2025] }.choice_for(question) == :wrong_others
  expect Picks { base: [total_2025], others: firm_cells(:later) }.choice_for(question)
    == :wrong_others
  expect Picks { base: [total_2025], others: [brandt_2025, alder_2025] }.choice_for(question)
    == :right
}

fn toggled(cells: [Cell], cell: Cell) -> List<Cell> {
  if cells.has(cell) { cells.filter(other => other != cell) } else { cells + [cell] }
}

test "one click away from the needed cells is wrong, and says how" (question: Question) {
  needed = needed_picks(question)
  for cell in firm_cells(:earlier) + firm_cells(:later) + [total_2024, total_2025] {
    makes_a_share = question.measure is :comparison | :takeover and cell == :total(question.year)
    expect Picks { ..needed, base: toggled(needed.base, cell) }.choice_for(question)
      == if makes_a_share {
        :right
      } else if needed.base.has(cell) {
        :part_of_base
      } else {
        :wrong_base
      }

    is_buyer = question.measure == :takeover_points and cell == :sales(question.firm, question.year)
    expect Picks { ..needed, others: toggled(needed.others, cell) }.choice_for(question)
      == if makes_a_share or is_buyer { :right } else { :wrong_others }
  }
}

test "a longer way round is right too" {
  expect Picks { base: firm_cells(:later) }.choice_for(about_alder(:share)) == :right
  by_shares = Picks { base: [brandt_2025, total_2025], others: [alder_2025] }
  expect by_shares.choice_for(about_alder(:comparison)) == :right
}

// README.md's table of the accepted ways, each as its base and its other cells.
fn accepted(measure: Measure) -> List<(List<Cell>, List<Cell>)> {
  match measure {
    :share => [([total_2025], [alder_2025]), (firms_2025, [])]
    :combined_share => [([total_2025], [alder_2025, brandt_2025]), (firms_2025, [])]
    :growth => [([alder_2024], [alder_2025])]
    :combined_growth => [([alder_2024, brandt_2024], [alder_2025, brandt_2025])]
    :share_points => [
      ([total_2024, total_2025], [alder_2024, alder_2025]),
      (firms_2025 + [total_2024], [alder_2024]),
      (firms_2024 + [total_2025], [alder_2025]),
      (firms_2024 + firms_2025, []),
    ]
    :combined_points => [
      ([total_2024, total_2025], [alder_2024, brandt_2024, alder_2025, brandt_2025]),
      (firms_2025 + [total_2024], [alder_2024, brandt_2024]),
      (firms_2024 + [total_2025], [alder_2025, brandt_2025]),
      (firms_2024 + firms_2025, []),
    ]
    :share_growth => [
      ([alder_2024, total_2024], [alder_2025, total_2025]),
      ([alder_2024, total_2024], firms_2025),
      (firms_2024, [alder_2025, total_2025]),
      (firms_2024, firms_2025),
    ]
    :comparison => [
      ([brandt_2025], [alder_2025]),
      ([brandt_2025, total_2025], [alder_2025]),
      ([brandt_2025], [alder_2025, total_2025]),
    ]
    :takeover => [
      ([alder_2025], [brandt_2025]),
      ([alder_2025, total_2025], [brandt_2025]),
      ([alder_2025], [brandt_2025, total_2025]),
    ]
    :takeover_points => [
      ([total_2025], [brandt_2025]),
      ([total_2025], [alder_2025, brandt_2025]),
      (firms_2025, []),
    ]
  }
}

test "of all the ways to click, just those that are listed are right" {
  measure = each(Measure.all)
  right = ways_to_click().filter(way => way.choice_for(about_alder(measure)) == :right)
  expect right.size == accepted(measure).size
  for (base, others) in accepted(measure) {
    expect right.any(way => are_same(way.base, base) and are_same(way.others, others))
  }
}
