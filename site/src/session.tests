import test_tabs { css, open_tab }
import ./driving { answer_with, check, marks_shown, open_on, open_with, pick_for_growth, play }
import ./rules/exercise { Exercise }
import ./rules/question { Question }
import ./rules/samples { cement }

with test_tabs

test "two tabs share one drill, so a table can't be answered twice" {
  first = open_on(:growth)
  pick_for_growth(first)
  second = open_tab("/")
  second.type("Your figure", "50")
  check(first, "33.3")
  expect marks_shown(second) == ["Cells: right", "Arithmetic: wrong"]
  second.click("Next")
  expect first.is_visible("Round 1 · Table 2 of 10")
}

test "the drill goes on when the browser won't save it" {
  tab = open_on(:growth)
  tab.set_storage_full(true)
  pick_for_growth(tab)
  check(tab, "50")
  expect tab.is_visible("Ready to publish")
}

test "a saved drill that's damaged gives way to a new one" {
  tab = open_tab("/")
  tab.store(:local, "drill", `{"seed": 1, "exercise": 2}`)
  tab.reload()
  expect tab.is_visible("Round 1 · Table 1 of 10")
}

test "the page finds even the rarest shape of table" {
  question = Question { measure: :combined_share, firm: 3, other: 4 }
  tab = open_with(Exercise { market: cement(), question })
  play(tab, slips: [:rounded_to_tenths])
  answer_with(tab, [:rounded_to_tenths])
  expect tab.has_text(css(".trap-note"), "It caught you again.")
}

test "clicking and typing at random never breaks it" {
  set_time_limit(2m)
  tab = open_on(:growth, draft: 50)
  pick_for_growth(tab)
  tab.run_random_steps(200)
}
