import ./market { Market }
import ./method { calculation_with }
import ./picks { needed_picks, sound_picks }
import ./question { Measure }
import ./samples {
  about_alder, alder_2024, alder_2025, brandt_2025, cement, corvo_2025, total_2024, total_2025,
  ways_to_click,
}

test "following the needed cells through gives the answer" (market: Market, question: Question) {
  value = followed_through(needed_picks(question), question)?.value(market) else panic("no value")
  expect value.minus(question.answer(market)).is_zero()
}

test "following any accepted way through gives the answer" (question: Question) {
  for way in sound_picks(question) {
    expect follows_to(way, question, right_calculation(question))
  }
}

test "wrong cells are followed through as they were picked" {
  from_the_end = Picks { base: [alder_2025], others: [alder_2024] }
  expect followed_through(from_the_end, about_alder(:growth))?.steps(cement())
    == some(["(150 − 100) ÷ 150 × 100 = 33.333…"])

  one_total = Picks { base: [total_2024], others: [alder_2024, alder_2025] }
  expect followed_through(one_total, about_alder(:share_points))?.steps(cement())
    == some(["150 ÷ 500 × 100 = 30", "Alder’s 2024 share: 100 ÷ 500 × 100 = 20", "30 − 20 = 10"])

  one_year = Picks { base: [total_2025], others: [alder_2025] }
  expect followed_through(one_year, about_alder(:share_points)) is none
}

fn follows_to(picks: Picks, question: Question, expected: Calculation) -> Bool {
  followed = followed_through(picks, question)?.value(cement()) else return false
  followed.minus(expected.value(cement()) else return false).is_zero()
}

test "cells in each other's roles are followed through from the wrong end" (question: Question) {
  if question.measure is not :growth | :combined_growth | :share_growth | :comparison { return }
  for way in sound_picks(question) {
    swapped = Picks { base: way.others, others: way.base }
    expect follows_to(swapped, question, calculation_with(question, [:wrong_end]))
  }
}

test "another firm's cells are followed through to that firm's answer" (question: Question) {
  for firm in 0..market.firm_count {
    if firm == question.other { continue }
    mistaken = Question { ..question, firm }
    expect follows_to(needed_picks(mistaken), question, right_calculation(mistaken))
  }
}

test "the total that two firms share cancels out in either role, on any base of firms" {
  (question, year) = (about_alder(each(Measure.comparison, Measure.takeover)), each(Year.all))
  (alder, brandt, total) = (Cell.sales(0, year), Cell.sales(1, year), Cell.total(year))
  measured: List<Cell> = if question.measure == :takeover { [brandt] } else { [alder, brandt] }
  for way in ways_to_click().filter(way => way.others.is_empty()) {
    if way.base.any(cell => cell is :total(_)) { continue }
    picks = Picks { ..way, others: measured.filter(cell => not way.base.has(cell)) }
    expected = followed_through(picks, question) else panic("it has what's measured")
    expect follows_to(Picks { ..picks, base: picks.base + [total] }, question, expected)
    expect follows_to(Picks { ..picks, others: picks.others + [total] }, question, expected)
  }
}

test "it cancels out whichever firms are in the two roles" {
  question = about_alder(each(Measure.comparison, Measure.takeover))
  total = Cell.total(each(Year.all))
  for way in ways_to_click() {
    if way.others.is_empty() or way.all().any(cell => cell is :total(_)) { continue }
    expected = followed_through(way, question) else panic("it has firms in both roles")
    for picks in [
      Picks { ..way, base: way.base + [total] },
      Picks { ..way, others: way.others + [total] },
    ] {
      expect follows_to(picks, question, expected)
      expect gives_points_for_percent(picks, question) == gives_points_for_percent(way, question)
    }
  }
}

test "in the points that a deal adds, the buyer cancels out beside whatever it's taken to buy" {
  question = about_alder(:takeover_points)
  wrong_total = Picks { base: [total_2024], others: [alder_2025, brandt_2025] }
  expect follows_to(wrong_total, question, calculation_with(question, [:wrong_total]))
  wrong_firm = Picks { base: [total_2025], others: [alder_2025, corvo_2025] }
  expect follows_to(wrong_firm, question, right_calculation(Question { ..question, other: 2 }))
  buyer_alone = Picks { base: [total_2025], others: [alder_2025] }
  expect follows_to(buyer_alone, question, right_calculation(about_alder(:share)))
}
