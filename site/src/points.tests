// The sentences that give a merger's figures in points, as they come up in a round.
import test_tabs { BrowserTab, css }
import ./driving { check, click_cells, marks_shown, open_on, pick }
import ./rules/samples {
  alder_2024, alder_2025, brandt_2024, brandt_2025, firms_2025, roof_tiles, total_2024, total_2025,
}

with test_tabs

fn pick_for_combined_points() -> BrowserTab {
  tab = open_on(:combined_points, market: roof_tiles())
  pick(tab, [total_2024, total_2025], [alder_2024, brandt_2024, alder_2025, brandt_2025])
  tab
}

test "a change in a combined share is asked in points, and shown with its working and bars" {
  tab = pick_for_combined_points()
  expect tab.texts(css(".claim")) == [
    "The combined share of Alder and Brandt rose or fell by ___ percentage points between 2024 and 2025.",
  ]
  check(tab, "5.7%")
  expect tab.texts(css("form [role=alert]"))
    == ["This sentence asks for percentage points, not percent."]
  check(tab, "5.7")
  expect marks_shown(tab) == ["Cells: right", "Arithmetic: right"]
  expect tab.texts(css(".right-working li"))
    == ["(310 + 87) ÷ 1000 × 100 = 39.7", "(176 + 96) ÷ 800 × 100 = 34", "39.7 − 34 = 5.7"]
  expect tab.texts(css(".chart p > *")) == [
    "Each year’s whole market",
    "100%",
    "Their share in 2024",
    "34.0%",
    "Their share in 2025",
    "+5.7 points",
  ]
}

test "one of a combined share's totals can be added up" {
  tab = open_on(:combined_points, market: roof_tiles())
  pick(tab, [total_2024] + firms_2025, [alder_2024, brandt_2024])
  check(tab, "5.7")
  expect marks_shown(tab) == ["Cells: right", "Arithmetic: right"]
}

test "the slips in a change of combined share are named" {
  (typed, slip) = each(
    ("9", "One firm left out."),
    ("16.8", "A percentage given as points."),
    ("12.5", "The later total used for both years."),
  )
  tab = pick_for_combined_points()
  check(tab, typed)
  expect tab.texts(css(".wrong-working strong")) == [slip]
}

test "the points that a deal adds can be worked with the buyer's sales, or without" {
  tab = open_on(:takeover_points, market: roof_tiles())
  expect tab.texts(css(".claim"))
    == ["On 2025 sales, buying Brandt would add ___ percentage points to Alder’s share."]
  pick(tab, [total_2025], [brandt_2025])
  if each(false, true) { click_cells(tab, [alder_2025]) }
  check(tab, "8.7")
  expect marks_shown(tab) == ["Cells: right", "Arithmetic: right"]
  expect tab.count(css(".mistaken")) == 0
  expect tab.texts(css(".right-working li")) == ["Brandt’s 2025 share: 87 ÷ 1000 × 100 = 8.7"]
  expect tab.texts(css(".chart p > *")) == [
    "The whole market in 2025",
    "100%",
    "Alder alone",
    "31.0%",
    "Alder with Brandt",
    "+8.7 points",
  ]
}

test "the slips in the points that a deal adds are named" {
  (typed, slip) =
    each(("39.7", "The new share, not the change."), ("12", "Read from the wrong year."))
  tab = open_on(:takeover_points, market: roof_tiles())
  pick(tab, [total_2025], [brandt_2025])
  check(tab, typed)
  expect tab.texts(css(".wrong-working strong")) == [slip]
}
