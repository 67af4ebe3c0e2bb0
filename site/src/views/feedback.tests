import test_tabs { BrowserTab, css }
import ../driving {
  answered, check, marks_shown, open_on, pick, pick_for_growth, pick_for_share_growth,
}
import ../rules/samples {
  alder_2024, alder_2025, brandt_2025, cement, corvo_2025, firms_2025, roof_tiles, total_2024,
  total_2025,
}

with test_tabs

test "points given as a percentage are named, reproduced and corrected" {
  tab = open_on(:share_growth)
  pick_for_share_growth(tab)
  check(tab, "4")
  expect tab.texts(css(".claim del")) == ["Alder’s market share rose by 4% between 2024 and 2025."]
  expect tab.texts(css(".corrected"))
    == ["Alder’s market share rose by 20.0% between 2024 and 2025."]
  expect tab.texts(css(".wrong-working strong")) == ["Points given as a percentage."]
  expect tab.texts(css(".wrong-working li")) == [
    "Alder’s 2025 share: 150 ÷ 625 × 100 = 24",
    "Alder’s 2024 share: 100 ÷ 500 × 100 = 20",
    "24 − 20 = 4",
  ]
  expect tab.texts(css(".right-working li")).last() == "(24 − 20) ÷ 20 × 100 = 20"
  expect tab.texts(css(".lines b")) == ["→ 4%", "→ 20.0%"]
}

test "no method is named for a figure that none reproduces" {
  tab = open_on(:share_growth)
  pick_for_share_growth(tab)
  check(tab, "4.1")
  expect tab.count(css(".wrong-working :is(strong, li)")) == 0
  expect tab.has_text(
    css(".wrong-working"),
    "None of the short calculations that were tried gives 4.1%.",
  )
}

test "a right answer has no correction" {
  tab = open_on(:growth)
  pick_for_growth(tab)
  check(tab, "(150-100)/100*100")
  expect tab.is_visible("Ready to publish")
  expect tab.count(css("del, .wrong-working, .mistaken")) == 0
}

test "the table shows which cells were wrong, but only afterwards" {
  tab = open_on(:combined_share)
  pick(tab, [total_2024], [alder_2025, corvo_2025])
  expect tab.texts(css(".role-base span")) == ["500"] and tab.count(css(".mistaken")) == 0
  check(tab, "74.2")
  expect tab.texts(css(".mistaken span")) == ["45", "221", "500", "625"]
  expect tab.texts(css(".mistaken small")) == ["missed", "not needed", "your base", "true base"]
  expect tab.texts(css(".marks li")) == [
    "Cells. That wasn’t the base.",
    "Arithmetic. 74.2% follows from the cells you chose, but the answer is 31.2%.",
  ]
  expect tab.texts(css(".wrong-working li")) == ["(150 + 221) ÷ 500 × 100 = 74.2"]
}

test "a false draft is struck out, even if it was passed" {
  tab = open_on(:share_growth, draft: 50)
  pick_for_share_growth(tab)
  check(tab, "20", verdict: :stands)
  expect marks_shown(tab) == ["Cells: right", "Arithmetic: right", "Verdict: wrong"]
  expect tab.texts(css(".claim strong")) == ["half", "20.0%"]
  expect tab.has_text(css(".marks"), "The draft is wrong, though you said it wasn’t.")
}

test "a true draft stands, even if it was failed" {
  tab = open_on(:share_growth, draft: 20)
  pick_for_share_growth(tab)
  check(tab, "4", verdict: :falls)
  expect tab.texts(css(".claim")) == ["Alder’s market share rose by a fifth between 2024 and 2025."]
  expect tab.has_text(css(".marks"), "The draft is right, though you said it wasn’t.")
}

fn growth_given_as(typed: Str) -> BrowserTab {
  answered(roof_tiles(), :growth, [alder_2024], [alder_2025], typed)
}

test "a whole number is judged as it's typed, but in brackets it's judged to one place" {
  expect marks_shown(growth_given_as("76")) == ["Cells: right", "Arithmetic: right"]
  tab = growth_given_as("(76)")
  expect marks_shown(tab) == ["Cells: right", "Arithmetic: wrong"]
  expect tab.has_text(css(".marks"), "You gave 76.0%, and the answer is 76.1%.")
}

test "100% in a sum counts as 100, and is neither refused nor put down to a slip" {
  tab = growth_given_as("(310/176-100%)*100")
  expect marks_shown(tab) == ["Cells: right", "Arithmetic: wrong"]
  expect tab.has_text(css(".marks"), "You gave −9823.9%")
  expect tab.count(css(".wrong-working strong, .watch-list li")) == 0
}

test "the answer is shown to as many places as were typed" {
  tab = open_on(:comparison)
  pick(tab, [brandt_2025], [alder_2025])
  check(tab, "233.30")
  expect tab.has_text(css(".marks"), "You gave 233.30%, and the answer is 233.33%.")
}

test "dividing by the rivals is named when the rivals themselves were clicked" {
  tab = open_on(:share)
  rivals = firms_2025.filter(cell => cell != alder_2025)
  pick(tab, rivals, [alder_2025])
  check(tab, "31.6")
  expect tab.texts(css(".wrong-working strong")) == ["Divided by the rivals alone."]
  expect tab.texts(css(".watch-list b")) == ["Divided by the rivals alone"]
}

test "2 for 200% is named and recorded as not multiplied by 100" {
  var market = cement()
  market.firms[0].later = 300
  tab = open_on(:growth, market: market)
  pick(tab, [alder_2024], [alder_2025])
  check(tab, "2")
  expect tab.texts(css(".wrong-working strong")) == ["Not multiplied by 100."]
  expect tab.texts(css(".wrong-working li")) == ["(300 − 100) ÷ 100 = 2"]
  expect tab.texts(css(".watch-list li > *"))
    == ["Not multiplied by 100", "Made once · 0 of 2 shaped tables passed"]
}

test "2 for 233.3% names no slip" {
  tab = answered(cement(), :comparison, [brandt_2025], [alder_2025, total_2025], "2")
  expect marks_shown(tab) == ["Cells: right", "Arithmetic: wrong"]
  expect tab.count(css(".wrong-working strong, .watch-list li")) == 0
}
