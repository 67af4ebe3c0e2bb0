import ./market { Market }
import ./question { Measure }
import ./samples {
  about_alder, alder_2024, alder_2025, brandt_2024, brandt_2025, cement, corvo_2025, firms_2024,
  firms_2025, total_2024, total_2025, ways_to_click,
}

test "the needed cells are right, and are just those in the working" (question: Question) {
  needed = needed_picks(question)
  expect needed.choice_for(question) == :right
  expect are_same(needed.all(), right_calculation(question).cells())
}

test "following the needed cells through gives the answer" (market: Market, question: Question) {
  value = needed_picks(question).followed_through(question)?.value(market) else panic("no value")
  expect value.minus(question.answer(market)).is_zero()
}

test "following any accepted way through gives the answer" (question: Question) {
  for way in sound_picks(question) {
    expect follows_to(way, question, right_calculation(question))
  }
}

test "the right cells in the wrong roles have the wrong base" {
  expect Picks { base: [alder_2025], others: [alder_2024] }.choice_for(about_alder(:growth))
    == :wrong_base
}

test "a share's sales without its total are only part of the base" {
  picks = Picks { base: [alder_2024], others: [alder_2025, total_2025] }
  expect picks.choice_for(about_alder(:share_growth)) == :part_of_base
}

test "a cell too many or too few is wrong" {
  question = about_alder(:combined_share)
  expect Picks { base: [total_2025], others: [alder_2025] }.choice_for(question) == :wrong_others
  expect Picks { base: [total_2025], others: firm_cells(:later) }.choice_for(question)
    == :wrong_others
  expect Picks { base: [total_2025], others: [brandt_2025, alder_2025] }.choice_for(question)
    == :right
}

fn toggled(cells: [Cell], cell: Cell) -> List<Cell> {
  if cells.has(cell) { cells.filter(other => other != cell) } else { cells + [cell] }
}

test "one click away from the needed cells is wrong, and says how" (question: Question) {
  needed = needed_picks(question)
  for cell in firm_cells(:earlier) + firm_cells(:later) + [total_2024, total_2025] {
    makes_a_share = question.measure is :comparison | :takeover and cell == :total(question.year)
    expect Picks { ..needed, base: toggled(needed.base, cell) }.choice_for(question)
      == if makes_a_share {
        :right
      } else if needed.base.has(cell) {
        :part_of_base
      } else {
        :wrong_base
      }

    is_buyer = question.measure == :takeover_points and cell == :sales(question.firm, question.year)
    expect Picks { ..needed, others: toggled(needed.others, cell) }.choice_for(question)
      == if makes_a_share or is_buyer { :right } else { :wrong_others }
  }
}

test "a longer way round is right too" {
  expect Picks { base: firm_cells(:later) }.choice_for(about_alder(:share)) == :right
  by_shares = Picks { base: [brandt_2025, total_2025], others: [alder_2025] }
  expect by_shares.choice_for(about_alder(:comparison)) == :right
}

// README.md's table of the accepted ways, each as its base and its other cells.
fn accepted(measure: Measure) -> List<(List<Cell>, List<Cell>)> {
  match measure {
    :share => [([total_2025], [alder_2025]), (firms_2025, [])]
    :combined_share => [([total_2025], [alder_2025, brandt_2025]), (firms_2025, [])]
    :growth => [([alder_2024], [alder_2025])]
    :combined_growth => [([alder_2024, brandt_2024], [alder_2025, brandt_2025])]
    :share_points => [
      ([total_2024, total_2025], [alder_2024, alder_2025]),
      (firms_2025 + [total_2024], [alder_2024]),
      (firms_2024 + [total_2025], [alder_2025]),
      (firms_2024 + firms_2025, []),
    ]
    :combined_points => [
      ([total_2024, total_2025], [alder_2024, brandt_2024, alder_2025, brandt_2025]),
      (firms_2025 + [total_2024], [alder_2024, brandt_2024]),
      (firms_2024 + [total_2025], [alder_2025, brandt_2025]),
      (firms_2024 + firms_2025, []),
    ]
    :share_growth => [
      ([alder_2024, total_2024], [alder_2025, total_2025]),
      ([alder_2024, total_2024], firms_2025),
      (firms_2024, [alder_2025, total_2025]),
      (firms_2024, firms_2025),
    ]
    :comparison => [
      ([brandt_2025], [alder_2025]),
      ([brandt_2025, total_2025], [alder_2025]),
      ([brandt_2025], [alder_2025, total_2025]),
    ]
    :takeover => [
      ([alder_2025], [brandt_2025]),
      ([alder_2025, total_2025], [brandt_2025]),
      ([alder_2025], [brandt_2025, total_2025]),
    ]
    :takeover_points => [
      ([total_2025], [brandt_2025]),
      ([total_2025], [alder_2025, brandt_2025]),
      (firms_2025, []),
    ]
  }
}

test "of all the ways to click, just those that are listed are right" {
  measure = each(Measure.all)
  right = ways_to_click().filter(way => way.choice_for(about_alder(measure)) == :right)
  expect right.size == accepted(measure).size
  for (base, others) in accepted(measure) {
    expect right.any(way => are_same(way.base, base) and are_same(way.others, others))
  }
}

test "wrong cells are followed through as they were picked" {
  from_the_end = Picks { base: [alder_2025], others: [alder_2024] }
  expect from_the_end.followed_through(about_alder(:growth))?.steps(cement())
    == some(["(150 − 100) ÷ 150 × 100 = 33.333…"])

  one_total = Picks { base: [total_2024], others: [alder_2024, alder_2025] }
  expect one_total.followed_through(about_alder(:share_points))?.steps(cement())
    == some(["150 ÷ 500 × 100 = 30", "Alder’s 2024 share: 100 ÷ 500 × 100 = 20", "30 − 20 = 10"])

  one_year = Picks { base: [total_2025], others: [alder_2025] }
  expect one_year.followed_through(about_alder(:share_points)) is none
}

fn follows_to(picks: Picks, question: Question, expected: Calculation) -> Bool {
  followed = picks.followed_through(question)?.value(cement()) else return false
  followed.minus(expected.value(cement()) else return false).is_zero()
}

test "cells in each other's roles are followed through from the wrong end" (question: Question) {
  if question.measure is not :growth | :combined_growth | :share_growth | :comparison { return }
  for way in sound_picks(question) {
    swapped = Picks { base: way.others, others: way.base }
    expect follows_to(swapped, question, calculation_with(question, [:wrong_end]))
  }
}

test "another firm's cells are followed through to that firm's answer" (question: Question) {
  for firm in 0..market.firm_count {
    if firm == question.other { continue }
    mistaken = Question { ..question, firm }
    expect follows_to(needed_picks(mistaken), question, right_calculation(mistaken))
  }
}

test "the total that two firms share cancels out in either role, on any base of firms" {
  (question, year) = (about_alder(each(Measure.comparison, Measure.takeover)), each(Year.all))
  (alder, brandt, total) = (Cell.sales(0, year), Cell.sales(1, year), Cell.total(year))
  measured: List<Cell> = if question.measure == :takeover { [brandt] } else { [alder, brandt] }
  for way in ways_to_click().filter(way => way.others.is_empty()) {
    if way.base.any(cell => cell is :total(_)) { continue }
    picks = Picks { ..way, others: measured.filter(cell => not way.base.has(cell)) }
    expected = picks.followed_through(question) else panic("it has what's measured")
    expect follows_to(Picks { ..picks, base: picks.base + [total] }, question, expected)
    expect follows_to(Picks { ..picks, others: picks.others + [total] }, question, expected)
  }
}

test "it cancels out whichever firms are in the two roles" {
  question = about_alder(each(Measure.comparison, Measure.takeover))
  total = Cell.total(each(Year.all))
  for way in ways_to_click() {
    if way.others.is_empty() or way.all().any(cell => cell is :total(_)) { continue }
    expected = way.followed_through(question) else panic("it has firms in both roles")
    for picks in [
      Picks { ..way, base: way.base + [total] },
      Picks { ..way, others: way.others + [total] },
    ] {
      expect follows_to(picks, question, expected)
      expect picks.give_points_for_percent(question) == way.give_points_for_percent(question)
    }
  }
}

test "in the points that a deal adds, the buyer cancels out beside whatever it's taken to buy" {
  question = about_alder(:takeover_points)
  wrong_total = Picks { base: [total_2024], others: [alder_2025, brandt_2025] }
  expect follows_to(wrong_total, question, calculation_with(question, [:wrong_total]))
  wrong_firm = Picks { base: [total_2025], others: [alder_2025, corvo_2025] }
  expect follows_to(wrong_firm, question, right_calculation(Question { ..question, other: 2 }))
  buyer_alone = Picks { base: [total_2025], others: [alder_2025] }
  expect follows_to(buyer_alone, question, right_calculation(about_alder(:share)))
}
