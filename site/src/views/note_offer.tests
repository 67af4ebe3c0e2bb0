import test_tabs { BrowserTab, css }
import ../driving {
  answer_with, choose_verdict, give_figures, open_on, open_on_note, open_sample_note, pick_needed,
  play,
}

with test_tabs

test "a marked table offers a note, which is invented and leads back there" {
  tab = open_on(:growth)
  expect not tab.is_visible("Check a merger note")
  answer_with(tab, [])
  tab.click("Check a merger note")
  expect tab.is_focused(css(".draft"))
  for _ in 0..4 { answer_with(tab, []) }
  tab.click("Needs a closer look")
  expect tab.texts(css(".tally")) == ["4 of 4", "4 of 4", "4 of 4"]
  tab.click("Back to table 1")
  expect tab.is_visible("Ready to publish") and tab.is_visible("Check a merger note")
}

fn conclude(tab: BrowserTab, first_figure: Str, conclusion: Str) {
  give_figures(tab, [first_figure, "5.7", "8.7", "28.1"])
  tab.click(conclusion)
}

test "the report offers one too, and counts the right conclusions of all the notes" {
  set_time_limit(3m)
  tab = open_on_note()
  conclude(tab, "39.7", "No closer look")
  tab.click("Back to table 1")
  tab.click("Next")
  for _ in 0..9 { play(tab) }
  expect tab.is_visible("Of all your merger notes, 1 of 1 had the right conclusion.")
  round = tab.texts(css(".tally"))

  open_sample_note(tab)
  expect not tab.is_visible("Start round 2")
  conclude(tab, "40", "Needs a closer look")
  tab.click("Back to the report")
  expect tab.is_visible("Of all your merger notes, 1 of 2 had the right conclusion.")
  expect tab.texts(css(".tally")) == round
  tab.click("Check a merger note")
  expect tab.has_text(css(".draft"), "Sentence 1 of 4")
}

test "a note fits a small phone, even with the longest figure that can be typed" {
  set_time_limit(2m)
  tab = open_on_note()
  tab.resize(340, 700)
  figures: List<Text> = ["39.7", "9".repeat(200), "39.7", "28.1"]
  for figure in figures {
    give_figures(tab, [figure])
    expect not tab.overflows_horizontally(css("html"))
  }

  tab.click("No closer look")
  expect not tab.overflows_horizontally(css("html"))
}

test "a double click doesn't start a note, conclude one or skip its marks" {
  set_time_limit(2m)
  tab = open_on(:growth)
  tab.resize(each(340, 1200), 700)
  pick_needed(tab)
  tab.type("Your figure", "50")
  tab.double_click("Check")
  expect tab.count(css(".draft")) == 0 and tab.is_visible("Ready to publish")

  open_sample_note(tab)
  give_figures(tab, ["39.7", "5.7", "8.7"])
  pick_needed(tab)
  tab.type("Your figure", "28.1")
  choose_verdict(tab, :stands)
  tab.double_click("Lock in this answer")
  tab.double_click("No closer look")
  expect tab.name_of(css(".conclusion .tick")) == "Conclusion: right"
}
