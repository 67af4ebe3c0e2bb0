import test_tabs { BrowserTab, css }
import ../driving {
  answer_keys, give_answer, give_figures, in_sentence, lock_in, open_on_note, open_with_note, pick,
  pick_needed, saved_drill,
}
import ../rules/exercise { Verdict }
import ../rules/samples {
  alder_2024, alder_buys_brandt, brandt_2024, delicate_note, total_2024, total_2025,
}

with test_tabs

const first_sum = "(310 + 87) ÷ 1000 × 100"

// A part in square brackets is a press of that key, and any other is typed after what's there.
fn enter(tab: BrowserTab, sum: Str) {
  tab.type("Your figure", "")
  for part in sum.split('[') {
    (name, rest) = part.cut(']')
    if rest is not none {
      tab.click(
        answer_keys(tab).first_where(key => key.starts_with(name)) else panic("there's no such key")
      )
    }

    tab.type("Your figure", "{tab.value("Your figure")}{rest else name}")
  }
}

fn expect_says(tab: BrowserTab, sum: Str, words: Str) {
  enter(tab, sum)
  expect tab.has_text(css("form q"), words)
}

fn expect_change(tab: BrowserTab, words: Str) {
  expect_says(tab, "[Combined share] − (176 + 96) ÷ 800 × 100", words)
}

test "each answer becomes a key for the sentences after it, and a note can be worked with them" {
  tab = open_on_note()
  pick_needed(tab)
  expect tab.is_visible("× 100") and tab.count(css(".answer-keys")) == 0
  enter(tab, first_sum)
  lock_in(tab, :stands)

  expect answer_keys(tab).is_empty()
  pick_needed(tab)
  expect answer_keys(tab) == ["Combined share 39.7%"]
  expect tab.has_text(css(".answer-keys"), "Still click every cell that this sentence rests on.")
  expect_change(tab, "rose by 5.7 percentage points")
  lock_in(tab, :falls)

  pick_needed(tab)
  expect_says(tab, "[Combined share] − 310 ÷ 1000 × 100", "add 8.7 percentage points")
  lock_in(tab, :stands)

  pick_needed(tab)
  expect answer_keys(tab)
    == ["Combined share 39.7%", "Its change 5.7 points", "Points added 8.7 points"]
  expect_says(tab, "[Points added] ÷ ( [Combined share] − [Points added] ) × 100", "by 28.1%")
  lock_in(tab, :stands)
  expect tab.texts(css(".earlier dd")) == ["39.7%", "5.7 points", "8.7 points", "28.1%"]
  tab.click("No closer look")
  expect tab.texts(css(".tally")) == ["4 of 4", "4 of 4", "4 of 4"]
}

test "a key stands for your own answer, even a wrong one" {
  tab = open_on_note()
  give_figures(tab, ["31"])
  pick_needed(tab)
  expect answer_keys(tab) == ["Combined share 31%"]
  expect_change(tab, "fell by 3.0 percentage points")
  lock_in(tab, :falls)
  give_figures(tab, ["8.7", "28.1"])
  tab.click("No closer look")
  expect tab.texts(css(".tally")) == ["4 of 4", "2 of 4", "4 of 4"]
}

test "subtracting a fall adds it" {
  tab = open_on_note()
  give_figures(tab, ["39.7%", "34 − 39.7"])
  pick_needed(tab)
  expect answer_keys(tab) == ["Combined share 39.7%", "Its change −5.7 points"]
  for key in ["Combined share 39.7%", "−", "Its change −5.7 points"] { tab.click(key) }
  expect tab.value("Your figure") == "[39.7] − [−5.7]"
  expect tab.has_text(css("form q"), "add 45.4 percentage points")
}

test "a key that's pressed alone has no unit to be refused for, and is marked like any figure" {
  tab = open_on_note()
  give_figures(tab, ["39.7%", "5.7"])
  pick_needed(tab)
  expect_says(tab, "[Combined share]", "add 39.7 percentage points")
  lock_in(tab, :stands)
  give_figures(tab, ["28.1"])
  tab.click("No closer look")
  expect tab.texts(in_sentence(3, ".wrong-working strong")) == ["The new share, not the change."]
}

test "keys that look alike keep their own values, and one that's pressed alone isn't a sum" {
  tab = open_on_note()
  give_figures(tab, ["8.7", "874 ÷ 100"])
  pick_needed(tab)
  expect answer_keys(tab) == ["Combined share 8.7%", "Its change 8.7 points"]
  for key in ["(", "Its change 8.7 points", "−", "Combined share 8.7%", ")", "× 100"] {
    tab.click(key)
  }

  expect tab.value("Your figure") == "( [8.7′] − [8.7] ) × 100"
  expect tab.has_text(css("form q"), "add 4.0 percentage points")
  expect not tab.has_text(css("form"), "Give the sum")

  expect_says(tab, "[Its change]", "add 8.7 percentage points")
  expect tab.has_text(css("form"), "Give the sum")
}

test "a key picks no cell" {
  tab = open_on_note()
  give_figures(tab, [first_sum])
  pick(tab, [total_2024, total_2025], [alder_2024, brandt_2024])
  before = saved_drill(tab)
  expect_change(tab, "rose by 5.7 percentage points")
  expect saved_drill(tab) == before and tab.count(css(".cell[aria-pressed=true]")) == 4
  lock_in(tab, :falls)
  give_figures(tab, ["8.7", "28.1"])
  tab.click("No closer look")
  expect [1, 2].map(mark => tab.name_of(in_sentence(2, ".marks li:nth-child({mark}) .tick")))
    == ["Cells: wrong", "Arithmetic: right"]
}

test "a reload keeps the keys, and neither a round's table nor another note has them" {
  set_time_limit(2m)
  tab = open_on_note()
  give_figures(tab, [first_sum])
  pick_needed(tab)
  expect_change(tab, "rose by 5.7 percentage points")
  lock_in(tab, :falls)
  pick_needed(tab)
  tab.reload()
  expect answer_keys(tab) == ["Combined share 39.7%", "Its change 5.7 points"]
  expect_says(tab, "[Combined share] − 310 ÷ 1000 × 100", "add 8.7 percentage points")
  lock_in(tab, :stands)
  give_figures(tab, ["28.1"])
  for button in ["No closer look", "Back to table 1", "Next"] { tab.click(button) }

  pick_needed(tab)
  expect tab.is_visible("× 100") and tab.count(css(".answer-keys")) == 0
  give_answer(tab, [])
  tab.click("Check a merger note")
  pick_needed(tab)
  expect tab.is_visible("× 100") and tab.count(css(".answer-keys")) == 0
}

// The totals are 798 and 999. Carrying the figure that's shown would make the change 5.6 points.
test "a note that's worked rightly with its keys isn't spoiled by their rounding, even after a reload" {
  set_time_limit(2m)
  var paragraph = alder_buys_brandt()
  paragraph.merger.market.firms[4].earlier = 96
  paragraph.merger.market.firms[4].later = 117
  tab = open_with_note(paragraph)
  for (sum, verdict) in [
    ("(310 + 87) ÷ 999 × 100", Verdict.stands),
    ("[Combined share] − (176 + 96) ÷ 798 × 100", :falls),
    ("[Combined share] − 310 ÷ 999 × 100", :stands),
    ("[Points added] ÷ ( [Combined share] − [Points added] ) × 100", :stands),
  ] {
    tab.reload()
    pick_needed(tab)
    enter(tab, sum)
    lock_in(tab, verdict)
  }

  expect tab.texts(css(".earlier dd")) == ["39.7%", "5.7 points", "8.7 points", "28.1%"]
  tab.click("No closer look")
  expect tab.texts(css(".tally")) == ["4 of 4", "4 of 4", "4 of 4"]
}

test "a typed number is carried as typed and a sum in full, as the line by the keys says" {
  set_time_limit(2m)
  (first, last, arithmetic) =
    each(("36.9", "33.3%", "3 of 4"), ("(199 + 66) ÷ 719 × 100", "33.2%", "4 of 4"))
  tab = open_with_note(delicate_note())
  give_figures(tab, [first, "−11.9"])
  for sum in [
    "[Combined share] − 199 ÷ 719 × 100",
    "[Points added] ÷ ( [Combined share] − [Points added] ) × 100",
  ] {
    pick_needed(tab)
    expect tab.texts(css(".answer-keys small")) == [
      "These carry a sum in full, and a typed number as it was typed. They pick no cells. Still click every cell that this sentence rests on.",
    ]
    enter(tab, sum)
    lock_in(tab, :stands)
  }

  expect tab.texts(css(".earlier dd")) == ["36.9%", "−11.9 points", "9.2 points", last]
  tab.click("No closer look")
  expect tab.texts(css(".tally")) == ["4 of 4", arithmetic, "4 of 4"]
}

test "a huge figure that's made with keys is still drawn with its marks" {
  set_time_limit(2m)
  tab = open_on_note()
  give_figures(tab, ["9".repeat(95)])
  pick_needed(tab)
  enter(tab, "[Combined share] × [Combined share]")
  lock_in(tab, :falls)
  pick_needed(tab)
  enter(tab, "[Its change]")
  lock_in(tab, :stands)
  give_figures(tab, ["28.1"])
  tab.click("No closer look")
  expect tab.count(css(".chart")) == 4
}

test "the keys fit a small phone, even with the longest figure that can be typed" {
  set_time_limit(2m)
  tab = open_on_note()
  tab.resize(340, 700)
  give_figures(tab, ["39.7", each("5.7", "9".repeat(200)), "8.7"])
  pick_needed(tab)
  expect answer_keys(tab).size == 3
  for key in answer_keys(tab) { tab.click(key) }
  expect not tab.overflows_horizontally(css("html"))
    and not tab.overflows_horizontally(css(".answer-keys"))
}
