import random
import ../rules/fraction { Fraction }
import ../rules/question { Measure }
import ../rules/slip { Slip, slips_for }
import ../rules/trap { invent_trap, measure_to_expose, outcome_of }

fn false_takeaway(slip: Slip, measure: Measure) -> Text {
  var rng = random.new(6)
  exercise = invent_trap(edit rng, slip, measure) else panic("there's no trap")
  outcome = outcome_of(slip, exercise) else panic("it has no value")
  names = Names.of(exercise)
  takeaway(exercise, outcome.line, outcome.is_above)
    .replace(names.firm, "A")
    .replace(names.other, "B")
}

test "each kind of trap leads to its own false takeaway" {
  expect false_takeaway(:rivals_only, :share) == "A sold more than the whole market"
  expect false_takeaway(:averaged, :combined_share)
    == "A and B together had less than half of the market"
  expect false_takeaway(:wrong_end, :growth) == "A’s sales fell to less than nothing"
  expect false_takeaway(:ratio_for_change, :combined_growth) == "their combined sales rose"
  expect false_takeaway(:points_for_percent, :share_growth) == "A’s share fell short of doubling"
  expect false_takeaway(:percent_for_points, :share_points) == "A gained more than the whole market"
  expect false_takeaway(:level_for_change, :share_points) == "A gained ground"
  expect false_takeaway(:unscaled, :share_points) == "A barely moved"
  expect false_takeaway(:percent_for_points, :combined_points)
    == "the pair gained more than the whole market"
  expect false_takeaway(:wrong_end, :comparison) == "A sold less than nothing"
  expect false_takeaway(:ratio_for_change, :comparison) == "A sold more than B"
  expect false_takeaway(:points_for_percent, :takeover)
    == "the deal would fall short of doubling A’s share"
  expect false_takeaway(:ratio_for_change, :takeover) == "the deal would more than double A’s share"
  expect false_takeaway(:percent_for_points, :takeover_points)
    == "the deal would add more than the whole market"
  expect false_takeaway(:level_for_change, :takeover_points)
    == "the deal would add over a tenth of the market"
}

// Reads a takeaway as a reader would, and says whether this figure bears it out.
fn is_borne_out(words: Str, exact: Fraction) -> Bool {
  figure = exact.numerator.divide_to_float(exact.denominator) else panic("it's too large")
  readings: List<(Text, Bool)> = [
    ("more than the whole market", figure > 100.0),
    ("only part of the market", figure < 100.0),
    ("most of the market", figure > 50.0),
    ("less than half of the market", figure < 50.0),
    ("stayed above zero", figure > -100.0),
    ("more than nothing", figure > -100.0),
    ("less than nothing", figure < -100.0),
    ("more than double", figure > 100.0),
    ("more than twice", figure > 100.0),
    ("short of doubling", figure < 100.0),
    ("less than twice", figure < 100.0),
    ("over a tenth of the market", figure > 10.0),
    ("under a tenth of the market", figure < 10.0),
    ("barely moved", figure.abs() < 1.0),
    ("gained ground", figure > 0.0),
    ("lost ground", figure < 0.0),
    ("sold more than", figure > 0.0),
    ("sold less than", figure < 0.0),
    (" rose", figure > 0.0),
    (" fell", figure < 0.0),
  ]
  readings.first_where(reading => words.contains(reading.0))?.1 else panic("can't read “{words}”")
}

test "on every trap, what the slip says is false, and what's said in fact is true" (seed: u32) {
  set_time_limit(2m)
  var rng = random.new(seed)
  for measure in Measure.all {
    for slip in slips_for(measure) {
      exercise = invent_trap(edit rng, slip, measure_to_expose(slip, measure), as_draft: true)
        else panic("there's no trap for {slip.name}")
      outcome = outcome_of(slip, exercise) else panic("it has no value")
      answer = exercise.question.answer(exercise.market)
      misled = takeaway(exercise, outcome.line, outcome.is_above)
      expect is_borne_out(misled, outcome.figure.value()) and not is_borne_out(misled, answer)
      expect is_borne_out(takeaway(exercise, outcome.line, not outcome.is_above), answer)
      expect exercise.right_verdict() == :falls
    }
  }
}
