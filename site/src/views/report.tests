import test_tabs { css }
import ../driving { answer_with, check, open_on, pick, play }
import ../rules/samples { alder_2024, alder_2025 }

with test_tabs

test "the running scores count each kind of mark by itself" {
  tab = open_on(:growth, draft: 33)
  expect tab.texts(css(".scores dd")) == ["–", "–", "–"]
  pick(tab, [alder_2025], [alder_2024])
  check(tab, "33.3", verdict: :stands)
  expect tab.is_visible("Round 1 · Table 1 of 10")
  tab.click("Next")
  expect tab.is_visible("Round 1 · Table 2 of 10")
  answer_with(tab, [])
  expect tab.texts(css(".scores :is(dt, dd)"))
    == ["Cells", "1 of 2", "Arithmetic", "2 of 2", "Verdicts", "0 of 1"]
  expect tab.count(css(".pips .short:first-child + .full.current")) == 1
}

test "a round ends in a report, and the next is compared with it" {
  set_time_limit(2m)
  tab = open_on(:growth)
  pick(tab, [alder_2025], [alder_2024])
  check(tab, "33.3")
  tab.click("Next")
  for _ in 0..9 { play(tab) }

  // The drafts are the second trap, and three of the seven ordinary tables.
  expect tab.texts(css(".tally")) == ["9 of 10", "10 of 10", "4 of 4"]
  expect tab.is_visible("1 of your 10 figures would have needed a correction.")
  expect tab.is_visible("You haven’t checked a merger note yet.")
  expect tab.count(css(".true-sentence")) == 10
  expect tab.texts(css(".true-sentence"))[0] == "Alder’s sales rose by 50.0% between 2024 and 2025."
  expect tab.texts(css(".typed.wrong > *")) == ["33.3%", "Measured from the wrong end"]
  expect tab.name_of(css(".answers .cross")) == "Cells: wrong"

  tab.click("Start round 2")
  expect tab.is_visible("Round 2 · Table 1 of 10")
  for _ in 0..10 { play(tab) }
  expect tab.is_visible("Every one of your figures was fit to publish.")
  expect tab.texts(css(".tallies small"))
    == ["Last round: 9 of 10", "Last round: 10 of 10", "Last round: 4 of 4"]
}
