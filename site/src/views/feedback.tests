import test_tabs { BrowserTab, css }
import ../driving {
  answered, check, marks_shown, open_on, pick, pick_for_growth, pick_for_share_growth,
}
import ../rules/market { Cell }
import ../rules/samples {
  alder_2024, alder_2025, brandt_2025, cement, corvo_2025, elbe_2025, firms_2025, total_2024,
  total_2025,
}

with test_tabs

test "points given as a percentage are named, reproduced and corrected" {
  tab = open_on(:share_growth)
  pick_for_share_growth(tab)
  check(tab, "4")
  expect tab.texts(css(".claim del")) == ["Alder’s market share rose by 4% between 2024 and 2025."]
  expect tab.texts(css(".corrected"))
    == ["Alder’s market share rose by 20.0% between 2024 and 2025."]
  expect tab.texts(css(".wrong-working strong")) == ["Points given as a percentage."]
  expect tab.texts(css(".wrong-working li")) == [
    "Alder’s 2025 share: 150 ÷ 625 × 100 = 24",
    "Alder’s 2024 share: 100 ÷ 500 × 100 = 20",
    "24 − 20 = 4",
  ]
  expect tab.texts(css(".right-working li")).last() == "(24 − 20) ÷ 20 × 100 = 20"
  expect tab.texts(css(".lines b")) == ["→ 4%", "→ 20.0%"]
}

test "no method is named for a figure that none reproduces" {
  tab = open_on(:share_growth)
  pick_for_share_growth(tab)
  check(tab, "4.1")
  expect tab.count(css(".wrong-working :is(strong, li)")) == 0
  expect tab.has_text(
    css(".wrong-working"),
    "None of the short calculations that were tried gives 4.1%.",
  )
}

test "a right answer has no correction" {
  tab = open_on(:growth)
  pick_for_growth(tab)
  check(tab, "(150-100)/100*100")
  expect tab.is_visible("Ready to publish")
  expect tab.count(css("del, .wrong-working, .mistaken")) == 0
}

test "the table shows which cells were wrong, but only afterwards" {
  tab = open_on(:combined_share)
  pick(tab, [total_2024], [alder_2025, corvo_2025])
  expect tab.texts(css(".role-base span")) == ["500"] and tab.count(css(".mistaken")) == 0
  check(tab, "74.2")
  expect tab.texts(css(".mistaken span")) == ["45", "221", "500", "625"]
  expect tab.texts(css(".mistaken small")) == ["missed", "not needed", "your base", "true base"]
  expect tab.texts(css(".marks li")) == [
    "Cells. That wasn’t the base.",
    "Arithmetic. 74.2% follows from the cells you chose, but the answer is 31.2%.",
  ]
  expect tab.texts(css(".wrong-working li")) == ["(150 + 221) ÷ 500 × 100 = 74.2"]
}

test "a false draft is struck out, even if it was passed" {
  tab = open_on(:share_growth, draft: 50)
  pick_for_share_growth(tab)
  check(tab, "20", verdict: :stands)
  expect marks_shown(tab) == ["Cells: right", "Arithmetic: right", "Verdict: wrong"]
  expect tab.texts(css(".claim strong")) == ["half", "20.0%"]
  expect tab.has_text(css(".marks"), "The draft is wrong, though you said it wasn’t.")
}

test "a true draft stands, even if it was failed" {
  tab = open_on(:share_growth, draft: 20)
  pick_for_share_growth(tab)
  check(tab, "4", verdict: :falls)
  expect tab.texts(css(".claim")) == ["Alder’s market share rose by a fifth between 2024 and 2025."]
  expect tab.has_text(css(".marks"), "The draft is right, though you said it wasn’t.")
}

test "the answer is shown to as many places as were typed" {
  tab = open_on(:comparison)
  pick(tab, [brandt_2025], [alder_2025])
  check(tab, "233.30")
  expect tab.has_text(css(".marks"), "You gave 233.30%, and the answer is 233.33%.")
}

test "part of a base, or the wrong cell to set against it, loses the mark for cells and says so" {
  partial = open_on(:share_growth)
  pick(partial, [alder_2024], [alder_2025, total_2025])
  check(partial, "20")
  expect marks_shown(partial) == ["Cells: wrong", "Arithmetic: right"]
  expect partial.is_visible("The right figure, but look again")
  expect partial.texts(css(".marks li"))
    == ["Cells. That was only part of the base.", "Arithmetic. 20% is right."]

  wrong_row = open_on(:share)
  pick(wrong_row, [total_2025], [brandt_2025])
  check(wrong_row, "7.2")
  expect marks_shown(wrong_row) == ["Cells: wrong", "Arithmetic: right"]
  expect wrong_row.is_visible("That figure would need a correction")
  expect wrong_row.has_text(css(".marks"), "but not the right cells to set against it.")
  expect wrong_row.texts(css(".claim del")) == ["Alder had 7.2% of the market in 2025."]
}

test "a total that's added up from its column isn't shown as a mistake" {
  tab = open_on(:share)
  pick(tab, firms_2025, [])
  check(tab, "24")
  expect marks_shown(tab) == ["Cells: right", "Arithmetic: right"]
  expect tab.count(css(".mistaken")) == 0
}

fn expect_full_marks(tab: BrowserTab) {
  expect marks_shown(tab) == ["Cells: right", "Arithmetic: right"]
  expect tab.count(css(".mistaken")) == 0
}

fn expect_wrong_cells(tab: BrowserTab) {
  expect marks_shown(tab) == ["Cells: wrong", "Arithmetic: right"]
}

test "for points, one total may be clicked and the other added up in full" {
  base = firms_2025 + [total_2024]
  expect_full_marks(answered(cement(), :share_points, base, [alder_2024], "4"))

  without_elbe = base.filter(cell => cell != elbe_2025)
  expect_wrong_cells(answered(cement(), :share_points, without_elbe, [alder_2024], "4"))
}

test "so it may for a percentage change in a share" {
  base: List<Cell> = [alder_2024, total_2024]
  expect_full_marks(answered(cement(), :share_growth, base, firms_2025, "20"))

  without_elbe = answered(cement(), :share_growth, base, firms_2025[..4], "20")
  expect_wrong_cells(without_elbe)
  expect without_elbe.texts(css(".mistaken > *")) == ["missed", "68"]
}

test "a takeover may have its year's total among the other cells" {
  expect_full_marks(answered(cement(), :takeover, [alder_2025], [brandt_2025, total_2025], "30"))
  expect_wrong_cells(answered(cement(), :takeover, [alder_2025], [brandt_2025, total_2024], "30"))
  expect_wrong_cells(answered(cement(), :takeover, [total_2025], [alder_2025, brandt_2025], "30"))
}

test "so may a comparison, and then a slip on the base loses only the mark for cells" {
  expect_full_marks(
    answered(cement(), :comparison, [brandt_2025], [alder_2025, total_2025], "233.3")
  )
  expect_wrong_cells(
    answered(
      cement(),
      :comparison,
      [alder_2025],
      [brandt_2025, total_2025],
      "(24 - 7.2) / 24 * 100",
    )
  )
}

test "dividing by the rivals is named when the rivals themselves were clicked" {
  tab = open_on(:share)
  rivals = firms_2025.filter(cell => cell != alder_2025)
  pick(tab, rivals, [alder_2025])
  check(tab, "31.6")
  expect tab.texts(css(".wrong-working strong")) == ["Divided by the rivals alone."]
  expect tab.texts(css(".watch-list b")) == ["Divided by the rivals alone"]
}

test "a faultless sum on the wrong base loses only the mark for cells" {
  merged = open_on(:takeover)
  pick(merged, [alder_2025, brandt_2025], [])
  check(merged, "45 / (150 + 45) * 100")
  expect marks_shown(merged) == ["Cells: wrong", "Arithmetic: right"]

  whole_market = open_on(:growth)
  pick(whole_market, [total_2024], [alder_2024, alder_2025])
  check(whole_market, "(150 - 100) / 500 * 100")
  expect marks_shown(whole_market) == ["Cells: wrong", "Arithmetic: right"]
}

test "2 for 200% is named and recorded as not multiplied by 100" {
  var market = cement()
  market.firms[0].later = 300
  tab = open_on(:growth, market: market)
  pick(tab, [alder_2024], [alder_2025])
  check(tab, "2")
  expect tab.texts(css(".wrong-working strong")) == ["Not multiplied by 100."]
  expect tab.texts(css(".wrong-working li")) == ["(300 − 100) ÷ 100 = 2"]
  expect tab.texts(css(".watch-list li > *"))
    == ["Not multiplied by 100", "Made once · 0 of 2 shaped tables passed"]
}

test "2 for 233.3% names no slip" {
  tab = answered(cement(), :comparison, [brandt_2025], [alder_2025, total_2025], "2")
  expect marks_shown(tab) == ["Cells: right", "Arithmetic: wrong"]
  expect tab.count(css(".wrong-working strong, .watch-list li")) == 0
}
