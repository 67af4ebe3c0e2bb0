import ./diagnosis { diagnose }
import ./figure { Figure }
import ./picks { needed_picks }
import ./slip { slips_for }

test "a trap is found for every slip, and falling into it is recognized" {
  var rng = random.new(3)
  for measure in Measure.all {
    for slip in slips_for(measure) {
      for _ in 0..10 {
        trap = invent_trap(edit rng, slip, measure_to_expose(slip, measure))
        Exercise { market, question, .. } = trap else panic("there's no trap for {slip.name}")
        slipped = calculation_with(question, [slip]).value(market) else panic("it has no value")
        found = diagnose(market, question, needed_picks(question), Figure.rounded(slipped, 2))
        expect found?.slips == some([slip])
      }
    }
  }
}

test "measuring a trap from the wrong end gives a fall of more than everything" {
  var rng = random.new(4)
  trap = invent_trap(edit rng, :wrong_end, :growth) else panic("there's no trap")
  firm = trap.market.firms[trap.question.firm]
  expect firm.earlier - firm.later > firm.later
}

test "in the trap for taking sales for share, the two move in opposite directions" {
  var rng = random.new(5)
  trap = invent_trap(edit rng, :sales_for_share, :share_growth) else panic("there's no trap")
  firm = trap.market.firms[trap.question.firm]
  expect (firm.later > firm.earlier) == trap.question.answer(trap.market).is_negative()
}
