import ./samples { roof_tiles }

// Corvo makes up the difference, so that the total for 2025 stays at 1000.
fn conclusion_for(alder: Int, brandt: Int) -> Conclusion {
  var market = roof_tiles()
  market.firms[0].later = alder
  market.firms[1].later = brandt
  market.firms[2].later = 678 - alder - brandt
  expect market.at(:total(:later)) == 1000
  Merger { market, buyer: 0, target: 1 }.right_conclusion()
}

test "a deal that's exactly on both thresholds needs a closer look" {
  expect conclusion_for(350, 50) == :closer_look
}

test "one that's just short of either doesn't, though it rounds up to both" {
  expect conclusion_for(351, 49) == :no_closer_look
  expect conclusion_for(349, 50) == :no_closer_look
  expect conclusion_for(310, 87) == :no_closer_look
}

test "being far over one threshold doesn't make up for the other" {
  expect conclusion_for(670, 1) == :no_closer_look
  expect conclusion_for(200, 199) == :no_closer_look
}
