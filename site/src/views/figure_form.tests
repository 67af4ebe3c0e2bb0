import test_tabs { BrowserTab, css }
import ../driving {
  answer_keys, check, label_of, lock_in, marks_shown, open_on, open_on_note, open_with_note, pick,
  pick_for_share_growth, pick_needed,
}
import ../rules/samples { alder_2024, alder_2025, delicate_note, total_2024, total_2025 }

with test_tabs

fn open_on_points() -> BrowserTab {
  tab = open_on(:share_points)
  pick(tab, [total_2024, total_2025], [alder_2024, alder_2025])
  tab
}

fn open_on_percentage() -> BrowserTab {
  tab = open_on(:share_growth)
  pick_for_share_growth(tab)
  tab
}

// The saved drill has the scores, the slips and the locked base.
fn expect_refused(tab: BrowserTab, typed: Str, message: Str) {
  saved = tab.stored(:local, "drill")
  check(tab, typed)
  expect marks_shown(tab).is_empty()
  expect tab.texts(css("form [role=alert]")) == [message]
  expect tab.stored(:local, "drill") == saved
  expect tab.count(css("form q")) == 0 and tab.is_disabled(label_of(tab, total_2024))
}

test "a percentage is refused where points are asked for" {
  tab = open_on_points()
  for typed in ["4%", "4 per cent"] {
    expect_refused(tab, typed, "This sentence asks for percentage points, not percent.")
  }

  check(tab, "4")
  expect tab.is_visible("Ready to publish")
}

test "points are refused where a percentage is asked for" {
  tab = open_on_percentage()
  for typed in ["20 points", "4 points"] {
    expect_refused(tab, typed, "This sentence asks for a percentage, not points.")
  }

  check(tab, "20 percent")
  expect tab.is_visible("Ready to publish") and tab.count(css(".watch-list li")) == 0
}

test "points can be given in their own unit, or as a sum of percentages" {
  tab = open_on_points()
  check(tab, each("4 percentage points", "4 PTS", "4pp", "24% − 20%"))
  expect marks_shown(tab) == ["Cells: right", "Arithmetic: right"]
}

test "a wrong number in the right unit is marked" {
  points = open_on_points()
  check(points, "1 point")
  expect marks_shown(points) == ["Cells: right", "Arithmetic: wrong"]
  expect points.has_text(css(".marks"), "You gave 1 point,")

  percentage = open_on_percentage()
  check(percentage, "4%")
  expect marks_shown(percentage) == ["Cells: right", "Arithmetic: wrong"]
  expect percentage.texts(css(".wrong-working strong")) == ["Points given as a percentage."]
}

const plenty: Text = "One decimal place is plenty."

const give_the_sum: Text =
  "Give the sum if you’ll carry this answer, since a typed number is carried as typed."

test "the form warns against a rounded first answer, and doesn't call one decimal place plenty" {
  tab = open_with_note(delicate_note())
  pick_needed(tab)
  expect tab.has_text(css("form"), give_the_sum) and not tab.has_text(css("form"), plenty)
  for figure in ["36.9", "50"] {
    tab.type("Your figure", figure)
    expect tab.has_text(css("form"), "That says: Together, Alder and Brandt had {figure}% of")
    expect tab.has_text(css("form"), give_the_sum)
  }
}

// The advice that shows with an empty field, with each way to write one number, and with a sum.
fn advice_shown(tab: BrowserTab) -> List<List<Text>> {
  ["", "39.7", "−50", "4,5", "(39.7)", "0.397 × 100", "(310 + 87) ÷ 1000 × 100"].map(typed => {
    tab.type("Your figure", typed)
    [plenty, give_the_sum].filter(advice => tab.has_text(css("form"), advice))
  })
}

fn advice_for(becomes_a_key: Bool) -> List<List<Text>> {
  if becomes_a_key { return List.filled(6, [give_the_sum]) + [[]] }
  [[plenty]] + List.filled(6, [])
}

test "the form asks for the sum wherever an answer becomes a key, and only elsewhere lets you round" {
  set_time_limit(2m)
  round = open_on(:combined_share)
  pick_needed(round)
  expect advice_shown(round) == advice_for(becomes_a_key: false)
  round.close()

  tab = open_on_note()
  pick_needed(tab)
  for _ in 0..4 {
    (shown, key_count) = (advice_shown(tab), answer_keys(tab).size)
    lock_in(tab, :stands)
    if tab.is_visible("Lock in the base") { pick_needed(tab) }
    expect shown == advice_for(becomes_a_key: answer_keys(tab).size > key_count)
  }
}
