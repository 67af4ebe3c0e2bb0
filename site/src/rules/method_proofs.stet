// Proves that the working that's shown comes to the answer that's marked, or to a hundredth of it
// if it isn't multiplied by 100.
part of method

pub proof fn the_working_comes_to_the_answer(question: Question, market: Market) {
  claim right_calculation(question).value(market) is some(worked)
    and worked.equals(question.answer(market))

  (part, base) = terms(question, market)
  the_working_has_those_terms(question, market, :percentage)
  prove is_percentage(question.answer(market), part, base) and base > 0
}

pub proof fn not_multiplying_gives_a_hundredth(question: Question, market: Market) {
  spec answer = question.answer(market)
  claim calculation_with(question, [:unscaled]).value(market) is some(worked)
    and 100 * worked.top() * answer.bottom() == answer.top() * worked.bottom()

  (part, base) = terms(question, market)
  the_working_has_those_terms(question, market, :fraction)
  prove is_percentage(question.answer(market), part, base) and base > 0
}

// One proof serves for a working that's multiplied by 100, and for one that isn't.
type Scale = percentage | fraction

spec fn working(question: Question, scale: Scale) -> Calculation {
  if scale == :percentage {
    right_calculation(question)
  } else {
    calculation_with(question, [:unscaled])
  }
}

spec fn divided(part: Calculation, base: Calculation, scale: Scale) -> Calculation {
  if scale == :percentage { :percent(part, base) } else { :quotient(part, base) }
}

// The answer is the first of these as a percentage of the second.
spec fn terms(question: Question, market: Market) -> (Int, Int) {
  Question { firm, other, year, measure } = question
  (own, own_before) = (market.at(:sales(firm, year)), market.at(:sales(firm, :earlier)))
  (theirs, theirs_before) = (market.at(:sales(other, year)), market.at(:sales(other, :earlier)))
  (total, total_before) = (market.at(:total(year)), market.at(:total(:earlier)))
  match measure {
    :share => (own, total)
    :combined_share => (own + theirs, total)
    :growth => (own - own_before, own_before)
    :combined_growth => (own + theirs - own_before - theirs_before, own_before + theirs_before)
    :share_points => (own * total_before - own_before * total, total * total_before)
    :combined_points =>
      ((own + theirs) * total_before - (own_before + theirs_before) * total, total * total_before)
    :share_growth => (own * total_before - own_before * total, own_before * total)
    :comparison => (own - theirs, theirs)
    :takeover => (theirs, own)
    :takeover_points => (theirs, total)
  }
}

spec fn comes_to(
  calculation: Calculation,
  market: Market,
  part_and_base: (Int, Int),
  scale: Scale,
) -> Bool {
  (part, base) = part_and_base
  times = if scale == :percentage { 100 } else { 1 }
  meaning(calculation, market) is some(ratio) and ratio.top * base == times * part * ratio.bottom
}

proof fn the_working_has_those_terms(question: Question, market: Market, scale: Scale) {
  claim comes_to(working(question, scale), market, terms(question, market), scale) by {
    cases question.measure, scale
  }

  if question.measure == :share_growth { a_change_of_share(question, market, scale) }
  if question.measure == :combined_points { a_change_of_combined_share(question, market, scale) }
}

proof fn a_change_of_share(question: Question, market: Market, scale: Scale) {
  require question.measure == :share_growth

  spec firm = question.firm
  spec before = divided(:cell(:sales(firm, :earlier)), :cell(:total(:earlier)), scale)
  spec after = divided(:cell(:sales(firm, :later)), :cell(:total(:later)), scale)
  spec from = market.at(:sales(firm, :earlier)) * market.at(:total(:later))
  spec to = market.at(:sales(firm, :later)) * market.at(:total(:earlier))
  spec change = divided(:minus(after, before), before, scale)
  claim identical(working(question, scale), change) and terms(question, market) == (to - from, from)
  claim comes_to(change, market, (to - from, from), scale) by { cases scale }
}

proof fn a_change_of_combined_share(question: Question, market: Market, scale: Scale) {
  require question.measure == :combined_points

  spec before = Calculation.plus(
    :cell(:sales(question.firm, :earlier)),
    :cell(:sales(question.other, :earlier)),
  )
  spec after =
    Calculation.plus(:cell(:sales(question.firm, :later)), :cell(:sales(question.other, :later)))
  spec change = Calculation.minus(
    divided(after, :cell(:total(:later)), scale),
    divided(before, :cell(:total(:earlier)), scale),
  )
  claim identical(working(question, scale), change)
  claim comes_to(change, market, terms(question, market), scale) by { cases scale }
}
