// The mark for arithmetic on wrong cells, as the page gives it.
import test_tabs { BrowserTab, css }
import ./driving { answered, marks_shown }
import ./rules/market { Cell }
import ./rules/samples {
  alder_2024, alder_2025, brandt_2025, corvo_2024, corvo_2025, firms_2024, firms_2025, roof_tiles,
  total_2024, total_2025,
}

with test_tabs

fn keeps_arithmetic(tab: BrowserTab) -> Bool {
  marks_shown(tab) == ["Cells: wrong", "Arithmetic: right"]
}

fn loses_both(tab: BrowserTab) -> Bool { marks_shown(tab) == ["Cells: wrong", "Arithmetic: wrong"] }

fn expect_slip(tab: BrowserTab, title: Str) {
  expect tab.texts(css(".wrong-working strong")) == ["{title}."]
  expect tab.texts(css(".watch-list b")) == [title]
}

test "points given for a takeover's percentage lose both marks, and are still named" {
  tab = if each(true, false) {
    answered(roof_tiles(), :takeover, [total_2025], [brandt_2025], "8.7")
  } else {
    answered(roof_tiles(), :takeover, firms_2025, [], "8.7")
  }

  expect loses_both(tab)
  expect_slip(tab, "Points given as a percentage")
}

test "so does the new share" {
  tab = answered(roof_tiles(), :takeover, [total_2025], [alder_2025, brandt_2025], "39.7")
  expect loses_both(tab)
  expect_slip(tab, "The new share, not the change")
}

test "so do points given for a comparison" {
  expect loses_both(
    answered(roof_tiles(), :comparison, [total_2025], [alder_2025, brandt_2025], "22.3")
  )
}

test "a takeover keeps the mark for the right figure on the market, or a right sum on both firms" {
  expect keeps_arithmetic(answered(roof_tiles(), :takeover, [total_2025], [brandt_2025], "28.1"))
  expect keeps_arithmetic(answered(roof_tiles(), :takeover, [alder_2025, brandt_2025], [], "21.9"))
}

test "a takeover of the wrong firm can be worked by shares, with the total in either role" {
  var base: List<Cell> = [alder_2025], others: List<Cell> = [corvo_2025]
  if each(true, false) { base.push(total_2025) } else { others.push(total_2025) }
  tab = answered(roof_tiles(), :takeover, base, others, "(281/1000)/(310/1000)*100")
  expect keeps_arithmetic(tab)
  expect tab.has_text(css(".marks"), "90.6% follows from the cells you chose")
  expect loses_both(answered(roof_tiles(), :takeover, base, others, "281/31*100"))
}

test "so can a comparison with the wrong firm" {
  expect keeps_arithmetic(
    answered(roof_tiles(), :comparison, [corvo_2025, total_2025], [alder_2025], "10.3")
  )
  expect loses_both(
    answered(roof_tiles(), :comparison, [corvo_2025, total_2025], [alder_2025], "1003.2")
  )
}

test "beside an added-up column, the wrong firm's own change in points keeps the mark" {
  base = firms_2024 + [total_2025]
  expect keeps_arithmetic(answered(roof_tiles(), :share_points, base, [corvo_2025], "−1.9"))
  expect loses_both(answered(roof_tiles(), :share_points, base, [corvo_2025], "6.1"))
}

test "so does one partner's, which is still named" {
  base = firms_2024 + [total_2025]
  tab = answered(roof_tiles(), :combined_points, base, [alder_2025], "9")
  expect keeps_arithmetic(tab)
  expect_slip(tab, "One firm left out")
  expect loses_both(answered(roof_tiles(), :combined_points, base, [alder_2025], "−3"))
}

test "so does the wrong firm's change as a percentage, with either year added up" {
  expect keeps_arithmetic(
    answered(roof_tiles(), :share_growth, firms_2024, [corvo_2025, total_2025], "−6.3")
  )
  expect keeps_arithmetic(
    answered(roof_tiles(), :share_growth, [corvo_2024, total_2024], firms_2025, "−6.3")
  )
}

fn without_elbe(firms: [Cell]) -> List<Cell> { firms[..4] }

test "a change of share as a percentage keeps the mark when a firm is missed out of a column" {
  base = without_elbe(firms_2024)
  expect keeps_arithmetic(
    answered(roof_tiles(), :share_growth, base, [alder_2025, total_2025], "23.6")
  )
  expect loses_both(answered(roof_tiles(), :share_growth, base, [alder_2025, total_2025], "−95.6"))
}

test "so does a change in points, of one firm's share or of two firms'" {
  base = without_elbe(firms_2024) + [total_2025]
  expect keeps_arithmetic(answered(roof_tiles(), :share_points, base, [alder_2025], "5.9"))
  tab = answered(
    roof_tiles(),
    :combined_points,
    base,
    [alder_2025, brandt_2025],
    "(397/1000-272/702)*100",
  )
  expect keeps_arithmetic(tab)
  expect tab.has_text(css(".marks"), "0.954 points follows from the cells you chose")
  expect tab.texts(css(".wrong-working li")) == [
    "(310 + 87) ÷ 1000 × 100 = 39.7",
    "(176 + 96) ÷ (176 + 96 + 240 + 190) × 100 = 38.746…",
    "39.7 − 38.746… = 0.953…",
  ]
}

test "the firm can be missed out of the later column, or out of both" {
  later = without_elbe(firms_2025)
  expect keeps_arithmetic(
    answered(roof_tiles(), :share_points, later + [total_2024], [alder_2024], "13.1")
  )
  expect keeps_arithmetic(
    answered(roof_tiles(), :share_points, without_elbe(firms_2024) + later, [], "10.1")
  )
}
