// The marks that the page gives for wrong cells, and for the accepted ways that are nearest to
// them.
import test_tabs { BrowserTab, css }
import ./driving { answered, marks_shown }
import ./rules/market { Cell }
import ./rules/samples {
  alder_2024, alder_2025, brandt_2025, cement, corvo_2024, corvo_2025, elbe_2024, elbe_2025,
  firms_2024, firms_2025, roof_tiles, total_2024, total_2025,
}

with test_tabs

fn without_elbe(cells: [Cell]) -> List<Cell> {
  cells.filter(cell => cell != elbe_2024 and cell != elbe_2025)
}

fn expect_full_marks(tab: BrowserTab) {
  expect marks_shown(tab) == ["Cells: right", "Arithmetic: right"]
  expect tab.count(css(".mistaken")) == 0
}

fn keeps_arithmetic(tab: BrowserTab) -> Bool {
  marks_shown(tab) == ["Cells: wrong", "Arithmetic: right"]
}

fn loses_both(tab: BrowserTab) -> Bool { marks_shown(tab) == ["Cells: wrong", "Arithmetic: wrong"] }

fn expect_slip(tab: BrowserTab, title: Str) {
  expect tab.texts(css(".wrong-working strong")) == ["{title}."]
  expect tab.texts(css(".watch-list b")) == [title]
}

test "part of a base, or the wrong cell to set against it, loses the mark for cells and says so" {
  partial = answered(cement(), :share_growth, [alder_2024], [alder_2025, total_2025], "20")
  expect keeps_arithmetic(partial)
  expect partial.is_visible("The right figure, but look again")
  expect partial.texts(css(".marks li"))
    == ["Cells. That was only part of the base.", "Arithmetic. 20% is right."]

  wrong_row = answered(cement(), :share, [total_2025], [brandt_2025], "7.2")
  expect keeps_arithmetic(wrong_row)
  expect wrong_row.is_visible("That figure would need a correction")
  expect wrong_row.has_text(css(".marks"), "but not the right cells to set against it.")
  expect wrong_row.texts(css(".claim del")) == ["Alder had 7.2% of the market in 2025."]
}

test "a total that's added up from its column isn't shown as a mistake" {
  expect_full_marks(answered(cement(), :share, firms_2025, [], "24"))
}

test "for points, one total may be clicked and the other added up in full" {
  base = firms_2025 + [total_2024]
  expect_full_marks(answered(cement(), :share_points, base, [alder_2024], "4"))
  expect keeps_arithmetic(answered(cement(), :share_points, without_elbe(base), [alder_2024], "4"))
}

test "for a share's percentage change, the later total may be added up, but only in full" {
  base: List<Cell> = [alder_2024, total_2024]
  expect_full_marks(answered(cement(), :share_growth, base, firms_2025, "20"))

  short = answered(cement(), :share_growth, base, without_elbe(firms_2025), "20")
  expect keeps_arithmetic(short)
  expect short.texts(css(".mistaken > *")) == ["missed", "68"]
}

test "a takeover may have its year's total among the other cells" {
  expect_full_marks(answered(cement(), :takeover, [alder_2025], [brandt_2025, total_2025], "30"))
  expect keeps_arithmetic(
    answered(cement(), :takeover, [alder_2025], [brandt_2025, total_2024], "30")
  )
  expect keeps_arithmetic(
    answered(cement(), :takeover, [total_2025], [alder_2025, brandt_2025], "30")
  )
}

test "a comparison may have its total among the other cells, and a wrong base then costs one mark" {
  expect_full_marks(
    answered(cement(), :comparison, [brandt_2025], [alder_2025, total_2025], "233.3")
  )
  expect keeps_arithmetic(
    answered(
      cement(),
      :comparison,
      [alder_2025],
      [brandt_2025, total_2025],
      "(24 - 7.2) / 24 * 100",
    )
  )
}

test "a faultless sum on the wrong base loses only the mark for cells" {
  merged = answered(cement(), :takeover, [alder_2025, brandt_2025], [], "45 / (150 + 45) * 100")
  expect keeps_arithmetic(merged)

  whole_market =
    answered(cement(), :growth, [total_2024], [alder_2024, alder_2025], "(150 - 100) / 500 * 100")
  expect keeps_arithmetic(whole_market)
}

test "the buyer isn't the base of the points that a deal adds" {
  tab = answered(roof_tiles(), :takeover_points, [alder_2025], [brandt_2025], "8.7")
  expect keeps_arithmetic(tab)
}

test "points given for a takeover's percentage lose both marks, and are still named" {
  tab = if each(true, false) {
    answered(roof_tiles(), :takeover, [total_2025], [brandt_2025], "8.7")
  } else {
    answered(roof_tiles(), :takeover, firms_2025, [], "8.7")
  }

  expect loses_both(tab)
  expect_slip(tab, "Points given as a percentage")
}

test "the new share given for a takeover's percentage loses both marks, and is still named" {
  tab = answered(roof_tiles(), :takeover, [total_2025], [alder_2025, brandt_2025], "39.7")
  expect loses_both(tab)
  expect_slip(tab, "The new share, not the change")
}

test "points given for a comparison's percentage lose both marks" {
  expect loses_both(
    answered(roof_tiles(), :comparison, [total_2025], [alder_2025, brandt_2025], "22.3")
  )
}

test "a takeover keeps the mark for the right figure on the market, or a right sum on both firms" {
  expect keeps_arithmetic(answered(roof_tiles(), :takeover, [total_2025], [brandt_2025], "28.1"))
  expect keeps_arithmetic(answered(roof_tiles(), :takeover, [alder_2025, brandt_2025], [], "21.9"))
}

test "a takeover of the wrong firm can be worked by shares, with the total in either role" {
  var base: List<Cell> = [alder_2025], others: List<Cell> = [corvo_2025]
  if each(true, false) { base.push(total_2025) } else { others.push(total_2025) }
  tab = answered(roof_tiles(), :takeover, base, others, "(281/1000)/(310/1000)*100")
  expect keeps_arithmetic(tab)
  expect tab.has_text(css(".marks"), "90.6% follows from the cells you chose")
  expect loses_both(answered(roof_tiles(), :takeover, base, others, "281/31*100"))
}

test "a comparison with the wrong firm can be worked by shares" {
  expect keeps_arithmetic(
    answered(roof_tiles(), :comparison, [corvo_2025, total_2025], [alder_2025], "10.3")
  )
  expect loses_both(
    answered(roof_tiles(), :comparison, [corvo_2025, total_2025], [alder_2025], "1003.2")
  )
}

test "beside an added-up column, the wrong firm's own change in points keeps the mark" {
  base = firms_2024 + [total_2025]
  expect keeps_arithmetic(answered(roof_tiles(), :share_points, base, [corvo_2025], "−1.9"))
  expect loses_both(answered(roof_tiles(), :share_points, base, [corvo_2025], "6.1"))
}

test "beside an added-up column, one partner's change in points keeps the mark, and is named" {
  base = firms_2024 + [total_2025]
  tab = answered(roof_tiles(), :combined_points, base, [alder_2025], "9")
  expect keeps_arithmetic(tab)
  expect_slip(tab, "One firm left out")
  expect loses_both(answered(roof_tiles(), :combined_points, base, [alder_2025], "−3"))
}

test "the wrong firm's change of share as a percentage keeps the mark, with either year added up" {
  expect keeps_arithmetic(
    answered(roof_tiles(), :share_growth, firms_2024, [corvo_2025, total_2025], "−6.3")
  )
  expect keeps_arithmetic(
    answered(roof_tiles(), :share_growth, [corvo_2024, total_2024], firms_2025, "−6.3")
  )
}

test "a change of share as a percentage keeps the mark when a firm is missed out of a column" {
  base = without_elbe(firms_2024)
  expect keeps_arithmetic(
    answered(roof_tiles(), :share_growth, base, [alder_2025, total_2025], "23.6")
  )
  expect loses_both(answered(roof_tiles(), :share_growth, base, [alder_2025, total_2025], "−95.6"))
}

test "a change in points, for one firm or two, keeps the mark when a column misses a firm" {
  base = without_elbe(firms_2024) + [total_2025]
  expect keeps_arithmetic(answered(roof_tiles(), :share_points, base, [alder_2025], "5.9"))
  tab = answered(
    roof_tiles(),
    :combined_points,
    base,
    [alder_2025, brandt_2025],
    "(397/1000-272/702)*100",
  )
  expect keeps_arithmetic(tab)
  expect tab.has_text(css(".marks"), "0.954 points follows from the cells you chose")
  expect tab.texts(css(".wrong-working li")) == [
    "(310 + 87) ÷ 1000 × 100 = 39.7",
    "(176 + 96) ÷ (176 + 96 + 240 + 190) × 100 = 38.746…",
    "39.7 − 38.746… = 0.953…",
  ]
}

test "a firm can be missed out of the later column, or out of both" {
  later = without_elbe(firms_2025)
  expect keeps_arithmetic(
    answered(roof_tiles(), :share_points, later + [total_2024], [alder_2024], "13.1")
  )
  expect keeps_arithmetic(
    answered(roof_tiles(), :share_points, without_elbe(firms_2024) + later, [], "10.1")
  )
}

test "on the wrong firm with the later year as the base, a change of sales is earlier less later" {
  expect keeps_arithmetic(answered(roof_tiles(), :growth, [corvo_2025], [corvo_2024], "−14.6"))
  expect loses_both(answered(roof_tiles(), :growth, [corvo_2025], [corvo_2024], "14.6"))
}

test "on the wrong firm's later share, a change is earlier less later unless a column is added up" {
  base: List<Cell> = [corvo_2025, total_2025]
  by_total: List<Cell> = [corvo_2024, total_2024]
  expect keeps_arithmetic(answered(roof_tiles(), :share_growth, base, by_total, "6.8"))
  expect loses_both(answered(roof_tiles(), :share_growth, base, by_total, "−6.8"))
  expect keeps_arithmetic(answered(roof_tiles(), :share_growth, base, firms_2024, "−6.8"))
  expect loses_both(answered(roof_tiles(), :share_growth, base, firms_2024, "6.8"))
}

test "in a takeover of the wrong firm, two totals don't cancel out" {
  tab = answered(
    roof_tiles(),
    :takeover,
    [alder_2025],
    [corvo_2025, total_2024, total_2025],
    "90.6",
  )
  expect loses_both(tab)
  expect tab.has_text(
    css(".wrong-working"),
    "None of the short calculations that were tried gives 90.6%.",
  )
}

test "with both years added up, the sentence's firm is meant even if the missed one is clicked" {
  base = without_elbe(firms_2024 + firms_2025)
  tab = answered(roof_tiles(), :share_points, base, [elbe_2025], "10.1")
  expect keeps_arithmetic(tab)
  expect tab.texts(css(".wrong-working li")).last() == "35.147… − 25.071… = 10.076…"
}
