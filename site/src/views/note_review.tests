import test_tabs { css }
import ../driving {
  answer_with, check, give_figures, in_sentence, open_on, open_on_note, open_sample_note, pick,
  play,
}
import ../rules/samples { alder_2025, brandt_2025 }

with test_tabs

test "a faultless check has full marks, and the false draft is put down to the colleague's slip" {
  tab = open_on_note()
  give_figures(tab, ["39.7", "5.7", "8.7", "28.1"])
  tab.click("No closer look")
  expect tab.texts(css(".tally")) == ["4 of 4", "4 of 4", "4 of 4"]
  expect tab.name_of(css(".conclusion .tick")) == "Conclusion: right"
  expect tab.texts(css(".conclusion :is(h2, li)")) == [
    "The deal needs no closer look, as you said.",
    "The combined share is 39.7%, which is under 40%.",
    "The deal adds 8.7 points, which is at least 5 points.",
  ]
  expect tab.texts(css(".paragraph")) == [
    "Together, Alder and Brandt had two fifths of the market in 2025. "
      + "The combined share of Alder and Brandt rose by 5.7 percentage points between 2024 and 2025. "
      + "On 2025 sales, buying Brandt would add 9 percentage points to Alder’s share. "
      + "On 2025 sales, buying Brandt would raise Alder’s share by 28%.",
  ]
  expect tab.count(css(".draft-working")) == 1
  expect tab.texts(in_sentence(2, ".draft-working strong")) == ["A percentage given as points."]
  expect tab.texts(in_sentence(2, ".draft-working li")).last() == "(39.7 − 34) ÷ 34 × 100 = 16.764…"
  expect tab.texts(css(".lines b"))
    == ["→ 39.7%", "→ 17 points", "→ 5.7 points", "→ 8.7 points", "→ 28.1%"]
  expect tab.count(css(".wrong-working, .cross, .watch-list li")) == 0
}

test "a figure that's rightly rounded up to 40 doesn't make the conclusion right" {
  tab = open_on_note()
  give_figures(tab, ["40", "5.7", "8.7", "28.1"])
  tab.click("Needs a closer look")
  tab.reload()
  expect tab.texts(css(".tally")) == ["4 of 4", "4 of 4", "4 of 4"]
  expect tab.name_of(css(".conclusion .tick")) == "Conclusion: wrong"
  expect tab.is_visible("The deal needs no closer look, though you said it did.")
  expect tab.is_visible("The combined share is 39.7%, which is under 40%.")
}

test "your slips show only at the conclusion, and shape the round's next table" {
  set_time_limit(2m)
  tab = open_on(:growth)
  for _ in 0..2 { play(tab) }
  answer_with(tab, [])
  round = tab.texts(css(".progress p, .scores dd"))
  expect round == ["Round 1 · Table 3 of 10", "3 of 3", "3 of 3", "1 of 1"]
  table_3 = tab.texts(css("main"))

  open_sample_note(tab)
  give_figures(tab, ["39.7", "9", "39.7", "28.1"])
  expect tab.count(css(".tick, .lines, .watch-list li")) == 0
  tab.click("No closer look")
  expect tab.texts(css(".tally")) == ["4 of 4", "2 of 4", "4 of 4"]
  expect tab.texts(in_sentence(2, ".wrong-working strong")) == ["One firm left out."]
  expect tab.texts(in_sentence(3, ".wrong-working strong")) == ["The new share, not the change."]
  expect tab.texts(css(".watch-list li > *")) == [
    "The new share, not the change",
    "Made once · 0 of 2 shaped tables passed",
    "One firm left out",
    "Made once · 0 of 2 shaped tables passed",
  ]

  tab.click("Back to table 3")
  expect tab.texts(css(".progress p, .scores dd")) == round and tab.texts(css("main")) == table_3
  tab.click("Next")
  expect tab.is_visible("Round 1 · Table 4 of 10")
  expect tab.has_text(css(".claim"), "would add ___ percentage points to")
  answer_with(tab, [])
  expect tab.texts(css(".just-tried b")) == ["The new share, not the change"]
}

test "each sentence has its own marks, and its table opens if its cells were wrong" {
  tab = open_on_note()
  give_figures(tab, ["39.7", "5.7"])
  pick(tab, [alder_2025], [brandt_2025])
  check(tab, "8.7", verdict: :falls)
  give_figures(tab, ["28.1"])
  tab.click("No closer look")
  expect tab.texts(css(".tally")) == ["3 of 4", "4 of 4", "3 of 4"]
  expect tab.texts(in_sentence(3, ".marks li")) == [
    "Cells. That wasn’t the base.",
    "Arithmetic. 8.7 points is right.",
    "Verdict. The draft is right, though you said it wasn’t.",
  ]
  expect tab.count(css("details[open]")) == 1
  expect tab.texts(in_sentence(3, ".mistaken > *")) == ["your base", "310", "true base", "1000"]
}
