import test_tabs { BrowserTab, css }
import ../driving { check, label_of, marks_shown, open_on, pick, pick_for_share_growth }
import ../rules/samples { alder_2024, alder_2025, total_2024, total_2025 }

with test_tabs

fn open_on_points() -> BrowserTab {
  tab = open_on(:share_points)
  pick(tab, [total_2024, total_2025], [alder_2024, alder_2025])
  tab
}

fn open_on_percentage() -> BrowserTab {
  tab = open_on(:share_growth)
  pick_for_share_growth(tab)
  tab
}

// The saved drill has the scores, the slips and the locked base.
fn expect_refused(tab: BrowserTab, typed: Str, message: Str) {
  saved = tab.stored(:local, "drill")
  check(tab, typed)
  expect marks_shown(tab).is_empty()
  expect tab.texts(css("form [role=alert]")) == [message]
  expect tab.stored(:local, "drill") == saved
  expect tab.count(css("form q")) == 0 and tab.is_disabled(label_of(tab, total_2024))
}

test "a percentage is refused where points are asked for" {
  tab = open_on_points()
  for typed in ["4%", "4 per cent"] {
    expect_refused(tab, typed, "This sentence asks for percentage points, not percent.")
  }

  check(tab, "4")
  expect tab.is_visible("Ready to publish")
}

test "points are refused where a percentage is asked for" {
  tab = open_on_percentage()
  for typed in ["20 points", "4 points"] {
    expect_refused(tab, typed, "This sentence asks for a percentage, not points.")
  }

  check(tab, "20 percent")
  expect tab.is_visible("Ready to publish") and tab.count(css(".watch-list li")) == 0
}

test "points can be given in their own unit, or as a sum of percentages" {
  tab = open_on_points()
  check(tab, each("4 percentage points", "4 PTS", "4pp", "24% − 20%"))
  expect marks_shown(tab) == ["Cells: right", "Arithmetic: right"]
}

test "a wrong number in the right unit is marked" {
  points = open_on_points()
  check(points, "1 point")
  expect marks_shown(points) == ["Cells: right", "Arithmetic: wrong"]
  expect points.has_text(css(".marks"), "You gave 1 point,")

  percentage = open_on_percentage()
  check(percentage, "4%")
  expect marks_shown(percentage) == ["Cells: right", "Arithmetic: wrong"]
  expect percentage.texts(css(".wrong-working strong")) == ["Points given as a percentage."]
}
