// The sentences that give a merger's figures in points, as they come up in a round.
import test_tabs { BrowserTab, css }
import ./driving { check, marks_shown, open_with, pick }
import ./rules/exercise { Exercise }
import ./rules/question { Measure }
import ./rules/samples { about_alder, roof_tiles }

with test_tabs

const total_2024 = "Market total 2024: 800"
const total_2025 = "Market total 2025: 1000"

fn open_blank(measure: Measure) -> BrowserTab {
  open_with(Exercise { market: roof_tiles(), question: about_alder(measure) })
}

fn pick_for_combined_points() -> BrowserTab {
  tab = open_blank(:combined_points)
  pick(
    tab,
    [total_2024, total_2025],
    ["Alder 2024: 176", "Brandt 2024: 96", "Alder 2025: 310", "Brandt 2025: 87"],
  )
  tab
}

test "a change in a combined share is asked in points, and shown with its working and bars" {
  tab = pick_for_combined_points()
  expect tab.texts(css(".claim")) == [
    "The combined share of Alder and Brandt rose or fell by ___ percentage points between 2024 and 2025.",
  ]
  check(tab, "5.7%")
  expect tab.texts(css("form [role=alert]"))
    == ["This sentence asks for percentage points, not percent."]
  check(tab, "5.7")
  expect marks_shown(tab) == ["Cells: right", "Arithmetic: right"]
  expect tab.texts(css(".right-working li"))
    == ["(310 + 87) ÷ 1000 × 100 = 39.7", "(176 + 96) ÷ 800 × 100 = 34", "39.7 − 34 = 5.7"]
  expect tab.texts(css(".chart p > *")) == [
    "Each year’s whole market",
    "100%",
    "Their share in 2024",
    "34.0%",
    "Their share in 2025",
    "+5.7 points",
  ]
}

test "one of a combined share's totals can be added up" {
  tab = open_blank(:combined_points)
  pick(
    tab,
    [
      total_2024,
      "Alder 2025: 310",
      "Brandt 2025: 87",
      "Corvo 2025: 281",
      "Dunmore 2025: 204",
      "Elbe 2025: 118",
    ],
    ["Alder 2024: 176", "Brandt 2024: 96"],
  )
  check(tab, "5.7")
  expect marks_shown(tab) == ["Cells: right", "Arithmetic: right"]
}

test "the slips in a change of combined share are named" {
  (typed, slip) = each(
    ("9", "One firm left out."),
    ("16.8", "A percentage given as points."),
    ("12.5", "The later total used for both years."),
  )
  tab = pick_for_combined_points()
  check(tab, typed)
  expect tab.texts(css(".wrong-working strong")) == [slip]
}

test "the points that a deal adds can be worked with the buyer's sales, or without" {
  tab = open_blank(:takeover_points)
  expect tab.texts(css(".claim"))
    == ["On 2025 sales, buying Brandt would add ___ percentage points to Alder’s share."]
  pick(tab, [total_2025], ["Brandt 2025: 87"])
  if each(false, true) { tab.click("Alder 2025: 310") }
  check(tab, "8.7")
  expect marks_shown(tab) == ["Cells: right", "Arithmetic: right"]
  expect tab.count(css(".mistaken")) == 0
  expect tab.texts(css(".right-working li")) == ["Brandt’s 2025 share: 87 ÷ 1000 × 100 = 8.7"]
  expect tab.texts(css(".chart p > *")) == [
    "The whole market in 2025",
    "100%",
    "Alder alone",
    "31.0%",
    "Alder with Brandt",
    "+8.7 points",
  ]
}

test "the slips in the points that a deal adds are named" {
  (typed, slip) =
    each(("39.7", "The new share, not the change."), ("12", "Read from the wrong year."))
  tab = open_blank(:takeover_points)
  pick(tab, [total_2025], ["Brandt 2025: 87"])
  check(tab, typed)
  expect tab.texts(css(".wrong-working strong")) == [slip]
}

test "the buyer isn't the base of the points that a deal adds" {
  tab = open_blank(:takeover_points)
  pick(tab, ["Alder 2025: 310"], ["Brandt 2025: 87"])
  check(tab, "8.7")
  expect marks_shown(tab) == ["Cells: wrong", "Arithmetic: right"]
}
