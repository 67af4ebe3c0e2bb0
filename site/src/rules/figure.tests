fn ratio(top: Int, bottom: Int) -> Fraction { Fraction.of(Integer.from_int(top), bottom) }

test "a figure is rounded once, with halves going away from zero" {
  expect Figure.rounded(ratio(50, 3), 1).text() == "16.7"
  expect Figure.rounded(ratio(-25, 2), 0).text() == "−13"
  expect Figure.rounded(ratio(1249, 100), 0).text() == "12"
  expect Figure.rounded(ratio(1, 20), 2).text() == "0.05"
  expect Figure.rounded(ratio(-1, 100), 1).text() == "0.0"
}

test "an exact half may be rounded either way, and nothing else may" {
  expect Figure.whole(12).is_rounding_of(ratio(25, 2))
  expect Figure.whole(13).is_rounding_of(ratio(25, 2))
  expect not Figure.whole(12).is_rounding_of(ratio(12_501, 1000))
  expect not Figure.whole(-12).is_rounding_of(ratio(12, 1))
}

test "an unrounded value is cut short, and says so" {
  expect unrounded_text(ratio(50, 3)) == "16.666…"
  expect unrounded_text(ratio(-25, 2)) == "−12.5"
  expect unrounded_text(ratio(400, 20)) == "20"
  expect unrounded_text(ratio(-1, 3000)) == "−0.000…"
}
