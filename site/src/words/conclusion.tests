import random
import ../rules/question { Measure }
import ../rules/slip { Slip }
import ../rules/trap { invent_trap, outcome_of }

fn false_conclusion(slip: Slip, measure: Measure) -> Text {
  var rng = random.new(6)
  exercise = invent_trap(edit rng, slip, measure) else panic("there's no trap")
  outcome = outcome_of(slip, exercise) else panic("it has no value")
  names = Names.of(exercise)
  conclusion(exercise, outcome.line, outcome.is_above)
    .replace(names.firm, "A")
    .replace(names.other, "B")
}

test "each kind of trap leads to its own false conclusion" {
  expect false_conclusion(:rivals_only, :share) == "A sold more than the whole market"
  expect false_conclusion(:averaged, :combined_share)
    == "A and B together had less than half of the market"
  expect false_conclusion(:wrong_end, :growth) == "A’s sales fell to less than nothing"
  expect false_conclusion(:ratio_for_change, :combined_growth) == "their combined sales rose"
  expect false_conclusion(:points_for_percent, :share_growth) == "A’s share fell short of doubling"
  expect false_conclusion(:percent_for_points, :share_points)
    == "A gained more than the whole market"
  expect false_conclusion(:level_for_change, :share_points) == "A gained ground"
  expect false_conclusion(:unscaled, :share_points) == "A barely moved"
  expect false_conclusion(:wrong_end, :comparison) == "A sold less than nothing"
  expect false_conclusion(:ratio_for_change, :comparison) == "A sold more than B"
  expect false_conclusion(:points_for_percent, :takeover)
    == "the deal would fall short of doubling A’s share"
  expect false_conclusion(:ratio_for_change, :takeover)
    == "the deal would more than double A’s share"
}
