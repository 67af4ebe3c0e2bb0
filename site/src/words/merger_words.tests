import ../rules/samples { roof_tiles }

// Corvo has 28.1% of the market, and Dunmore 20.4%.
test "a deal that needs a closer look is said to, whichever conclusion was given" {
  merger = Merger { market: roof_tiles(), buyer: 2, target: 3 }
  expect about_conclusion(Review { merger, answers: [], conclusion: :closer_look })
    == "The deal needs a closer look, as you said."
  expect about_conclusion(Review { merger, answers: [], conclusion: :no_closer_look })
    == "The deal needs a closer look, though you said it didn’t."
}

test "each deciding figure is set against its own threshold" {
  var market = roof_tiles()
  market.firms[0].later = 351
  market.firms[1].later = 49
  market.firms[2].later = 278
  expect deciding_figures(Merger { market, buyer: 0, target: 1 }) == [
    "The combined share is 40.0%, which is at least 40%.",
    "The deal adds 4.9 points, which is under 5 points.",
  ]
}
