import test_tabs { BrowserTab, css }
import ../driving { answer_with, check, open_on, pick_for_growth }

with test_tabs

// Measures where a stretch is drawn, in percent of the base's bar.
fn drawn(tab: BrowserTab, selector: Str) -> (F64, F64) {
  (base, box) = (tab.bounding_box(css(".tone-base .solid")), tab.bounding_box(css(selector)))
  left = (box.x - base.x) / base.width * 100.0
  (left.round(), (left + box.width / base.width * 100.0).round())
}

test "a rise is drawn beyond the base, and an impossible fall below zero" {
  tab = open_on(:growth)
  pick_for_growth(tab)
  check(tab, "-130")
  expect tab.texts(css(".chart b")) == ["100%", "+50.0%", "−130%"]
  expect tab.texts(css(".chart span"))
    == ["Alder’s sales in 2024", "Alder’s sales in 2025", "If your figure were true"]
  expect drawn(tab, ".tone-truth .gained") == (100.0, 150.0)
  expect drawn(tab, ".tone-yours .lost") == (-30.0, 100.0)
}

test "points are drawn from the earlier share, against the whole market" {
  tab = open_on(:share_points)
  answer_with(tab, [:percent_for_points])
  expect tab.texts(css(".chart b")) == ["100%", "20.0%", "+4.0 points", "+20.0 points"]
  expect drawn(tab, ".tone-plain .solid") == (0.0, 20.0)
  expect drawn(tab, ".tone-truth .gained") == (20.0, 24.0)
  expect drawn(tab, ".tone-yours .gained") == (20.0, 40.0)
}

test "a share is drawn from zero, and a right figure gets no bar of its own" {
  tab = open_on(:combined_share)
  answer_with(tab, [])
  expect tab.texts(css(".chart b")) == ["100%", "31.2%"]
  expect drawn(tab, ".tone-truth .gained") == (0.0, 31.0)
}

test "the longest figure that can be typed doesn't squeeze the chart or stretch the page" {
  tab = open_on(:growth)
  pick_for_growth(tab)
  check(tab, "9".repeat(200))
  expect drawn(tab, ".tone-yours .gained") == (100.0, 450.0)
  expect not tab.overflows_horizontally(css("html"))
}
