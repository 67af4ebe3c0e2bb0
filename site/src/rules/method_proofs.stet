// Proves that the working that's shown comes to the answer that's marked, or to a hundredth of it
// if it isn't multiplied by 100.
part of method

pub proof fn the_working_comes_to_the_answer(question: Question, market: Market) {
  claim right_calculation(question).value(market) is some(worked)
    and worked.equals(question.answer(market))

  (part, base) = terms(question, market)
  the_working_has_those_terms(question, market)
  prove is_percentage(question.answer(market), part, base) and base > 0
}

// The answer is the first of these as a percentage of the second.
spec fn terms(question: Question, market: Market) -> (Int, Int) {
  Question { firm, other, year, measure } = question
  (own, own_before) = (market.at(:sales(firm, year)), market.at(:sales(firm, :earlier)))
  (theirs, theirs_before) = (market.at(:sales(other, year)), market.at(:sales(other, :earlier)))
  (total, total_before) = (market.at(:total(year)), market.at(:total(:earlier)))
  match measure {
    :share => (own, total)
    :combined_share => (own + theirs, total)
    :growth => (own - own_before, own_before)
    :combined_growth => (own + theirs - own_before - theirs_before, own_before + theirs_before)
    :share_points => (own * total_before - own_before * total, total * total_before)
    :combined_points =>
      ((own + theirs) * total_before - (own_before + theirs_before) * total, total * total_before)
    :share_growth => (own * total_before - own_before * total, own_before * total)
    :comparison => (own - theirs, theirs)
    :takeover => (theirs, own)
    :takeover_points => (theirs, total)
  }
}

spec fn comes_to(calculation: Calculation, market: Market, part: Int, base: Int) -> Bool {
  meaning(calculation, market) is some(ratio) and ratio.top * base == 100 * part * ratio.bottom
}

proof fn the_working_has_those_terms(question: Question, market: Market) {
  claim comes_to(
    right_calculation(question),
    market,
    terms(question, market).0,
    terms(question, market).1,
  ) by {
    cases question.measure
  }

  if question.measure == :share_growth { a_change_of_share(question, market) }
  if question.measure == :combined_points { a_change_of_combined_share(question, market) }
}

proof fn a_change_of_share(question: Question, market: Market) {
  require question.measure == :share_growth

  spec firm = question.firm
  spec before = Calculation.percent(:cell(:sales(firm, :earlier)), :cell(:total(:earlier)))
  spec after = Calculation.percent(:cell(:sales(firm, :later)), :cell(:total(:later)))
  spec from = market.at(:sales(firm, :earlier)) * market.at(:total(:later))
  spec to = market.at(:sales(firm, :later)) * market.at(:total(:earlier))
  spec change = Calculation.percent(:minus(after, before), before)
  claim identical(right_calculation(question), change)
    and terms(question, market) == (to - from, from)
  claim comes_to(change, market, to - from, from)
}

pub proof fn not_multiplying_gives_a_hundredth(question: Question, market: Market) {
  spec answer = question.answer(market)
  claim calculation_with(question, [:unscaled]).value(market) is some(worked)
    and 100 * worked.top() * answer.bottom() == answer.top() * worked.bottom()

  (part, base) = terms(question, market)
  the_fraction_has_those_terms(question, market)
  prove is_percentage(question.answer(market), part, base) and base > 0
}

spec fn comes_to_fraction(calculation: Calculation, market: Market, part: Int, base: Int) -> Bool {
  meaning(calculation, market) is some(ratio) and ratio.top * base == part * ratio.bottom
}

proof fn the_fraction_has_those_terms(question: Question, market: Market) {
  claim comes_to_fraction(
    calculation_with(question, [:unscaled]),
    market,
    terms(question, market).0,
    terms(question, market).1,
  ) by {
    cases question.measure
  }

  if question.measure == :share_growth { a_change_of_fraction(question, market) }
  if question.measure == :combined_points { a_change_of_combined_share(question, market) }
}

proof fn a_change_of_fraction(question: Question, market: Market) {
  require question.measure == :share_growth

  spec firm = question.firm
  spec before = Calculation.quotient(:cell(:sales(firm, :earlier)), :cell(:total(:earlier)))
  spec after = Calculation.quotient(:cell(:sales(firm, :later)), :cell(:total(:later)))
  spec from = market.at(:sales(firm, :earlier)) * market.at(:total(:later))
  spec to = market.at(:sales(firm, :later)) * market.at(:total(:earlier))
  spec change = Calculation.quotient(:minus(after, before), before)
  claim identical(calculation_with(question, [:unscaled]), change)
    and terms(question, market) == (to - from, from)
  claim comes_to_fraction(change, market, to - from, from)
}

proof fn a_change_of_combined_share(question: Question, market: Market) {
  require question.measure == :combined_points

  spec before = Calculation.plus(
    :cell(:sales(question.firm, :earlier)),
    :cell(:sales(question.other, :earlier)),
  )
  spec after =
    Calculation.plus(:cell(:sales(question.firm, :later)), :cell(:sales(question.other, :later)))
  spec total_before = Calculation.cell(:total(:earlier))
  spec total = Calculation.cell(:total(:later))
  spec in_points = Calculation.minus(:percent(after, total), :percent(before, total_before))
  spec as_fraction = Calculation.minus(:quotient(after, total), :quotient(before, total_before))
  claim identical(right_calculation(question), in_points)
  claim identical(calculation_with(question, [:unscaled]), as_fraction)
  claim comes_to(in_points, market, terms(question, market).0, terms(question, market).1)
  claim comes_to_fraction(as_fraction, market, terms(question, market).0, terms(question, market).1)
}
