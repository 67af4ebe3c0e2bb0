// Searches short wrong calculations for one that gives the figure that someone typed.
import ./calculation { Calculation }
import ./exercise { Exercise }
import ./figure { Figure, is_nearest }
import ./follow_through { followed_through }
import ./fraction { Fraction }
import ./market { Cell, Market }
import ./method { calculation_with, not_multiplying_gives_a_hundredth }
import ./picks { Picks }
import ./question { Question }
import ./slip { Slip, slips_for }

// `slips` is empty if the calculation is one that has no name.
pub data Diagnosis { calculation: Calculation, slips: List<Slip> = [] }

pub spec fn reproduces(calculation: Calculation, market: Market, figure: Figure) -> Bool {
  calculation.value(market) is some(exact) and is_nearest(figure, exact)
}

spec fn are_among(named: [Slip], slips: [Slip]) -> Bool {
  every slip in named { slips.has(slip) }
}

// `trap` is the slip that the table was shaped for, which is tried before anything else.
pub fn diagnose(
  market: Market,
  question: Question,
  picks: Picks,
  figure: Figure,
  trap: Slip? = none,
) -> Diagnosis? {
  // A wrong method is named only if it reproduces the typed figure.
  claim if result is some(found) { reproduces(found.calculation, market, figure) }
  claim if result is some(found) and not found.slips.is_empty() {
    reproduces(calculation_with(question, found.slips), market, figure)
  }

  // Nobody with the right figure is accused of anything.
  claim if is_nearest(figure, question.answer(market)) { result is none }

  // The working that's shown is that of the slips that are named.
  claim if result is some(found) and not found.slips.is_empty() {
    identical(found.calculation, calculation_with(question, found.slips))
  }

  // Only a slip that this kind of question allows is named, since no other can be given a trap.
  claim if result is some(found) { are_among(found.slips, slips_for(question.measure)) }

  // A wrong figure that one slip gives is never left unexplained.
  claim every slip in slips_for(question.measure) {
    if reproduces(calculation_with(question, [slip]), market, figure)
        and not is_nearest(figure, question.answer(market))
        and (slip != :unscaled or figure.places > 0) {
      result is not none
    }
  }

  // A wrong whole number that's exactly a hundredth of the answer wasn't multiplied by 100,
  // whatever was clicked. Only a shaped table's own slip comes before that.
  spec answer = question.answer(market)
  spec is_hundredth =
    figure.places == 0 and 100 * figure.units.value() * answer.bottom() == answer.top()
  spec is_trapped =
    trap is some(slip) and reproduces(calculation_with(question, [slip]), market, figure)
  claim if is_hundredth and answer.top() != 0 and not is_trapped {
    result is some(found) and found.slips == [:unscaled]
  }

  // No other whole number is put down to that, except on a table that was shaped for it.
  claim if figure.places == 0 and result is some(found) and found.slips.has(:unscaled) {
    is_hundredth or trap == :unscaled
  }

  if figure.is_rounding_of(question.answer(market)) { return none }
  if trap is some(slip) and slips_for(question.measure).has(slip) {
    expected = with_slips(question, [slip])
    if gives(expected, market, figure) { return expected }
  }

  if is_whole_hundredth(figure, question.answer(market)) {
    proof a_hundredth_is_reproduced(market, question, figure)
    unscaled = with_slips(question, [:unscaled])
    if gives(unscaled, market, figure) { return unscaled }
  }

  suspects(market, question, picks).first_where(suspect => {
    gives(suspect, market, figure) and is_believable(suspect, figure)
  })
}

// The slip that a colleague made, if their draft is false.
pub fn diagnose_draft(exercise: Exercise) -> Diagnosis? {
  // It's named only if it reproduces the draft, and the working that's shown is that slip's.
  claim if result is some(found) {
    exercise.right_verdict() == :falls
      and exercise.draft is some(draft)
      and reproduces(found.calculation, exercise.market, Figure.whole(draft))
      and found.slips.size == 1
      and identical(found.calculation, calculation_with(exercise.question, found.slips))
  }

  claim if exercise.right_verdict() == :falls and is_drafted_by_a_slip(exercise) {
    result is not none
  }

  if exercise.right_verdict() != :falls { return none }
  figure = Figure.whole(try exercise.draft)
  slips_for(exercise.question.measure)
    .map(slip => with_slips(exercise.question, [slip]))
    .first_where(suspect => gives(suspect, exercise.market, figure))
}

pub spec fn is_drafted_by_a_slip(exercise: Exercise) -> Bool {
  Exercise { market, question, draft } = exercise
  draft is some(figure) and any slip in slips_for(question.measure) {
    reproduces(calculation_with(question, [slip]), market, Figure.whole(figure))
  }
}

fn gives(suspect: Diagnosis, market: Market, figure: Figure) -> Bool {
  suspect.calculation.value(market) is some(exact) and figure.is_rounding_of(exact)
}

fn is_whole_hundredth(figure: Figure, answer: Fraction) -> Bool {
  claim result
    == (figure.places == 0 and 100 * figure.units.value() * answer.bottom() == answer.top())

  figure.places == 0 and figure.value().times(Fraction(100)).minus(answer).is_zero()
}

proof fn a_hundredth_is_reproduced(market: Market, question: Question, figure: Figure) {
  require is_whole_hundredth(figure, question.answer(market))
  claim reproduces(calculation_with(question, [:unscaled]), market, figure)

  not_multiplying_gives_a_hundredth(question, market)
}

// Nearly any fraction rounds to 0 or 1, so a whole number that's only near it is no sign of that
// slip.
fn is_believable(suspect: Diagnosis, figure: Figure) -> Bool {
  figure.places > 0 or not suspect.slips.has(:unscaled)
}

// The likeliest come first. The more calculations there are, the likelier it is that one fits by
// chance, so the far-fetched ones have to keep to the cells that were clicked.
fn suspects(market: Market, question: Question, picks: Picks) -> List<Diagnosis> {
  claim every suspect in result {
    suspect.slips.is_empty()
      or identical(suspect.calculation, calculation_with(question, suspect.slips))
  }

  claim every slip in slips_for(question.measure) {
    any suspect in result { identical(suspect, with_slips(question, [slip])) }
  }

  claim every suspect in result { are_among(suspect.slips, slips_for(question.measure)) }

  slips = slips_for(question.measure)
  singles = slips.map(slip => with_slips(question, [slip]))
  var found = singles.filter(suspect => keeps_to(suspect, picks))

  // This explains a figure even where it earns no mark, so `gives_points_for_percent` isn't asked.
  if followed_through(picks, question) is some(calculation) {
    // It may be a known slip on other cells, as when a total is added up from its column.
    found.append(singles.filter(suspect => agree_exactly(suspect.calculation, calculation, market)))
    found.push(Diagnosis { calculation })
  }

  found.append(singles.filter(suspect => not keeps_to(suspect, picks)))
  doubles = pairs(slips).map(pair => with_slips(question, pair))
  found.append(doubles.filter(suspect => keeps_to(suspect, picks)))
  found.append(arrangements(picks.all()).map(calculation => Diagnosis { calculation }))
  found
}

fn with_slips(question: Question, slips: [Slip]) -> Diagnosis {
  Diagnosis { calculation: calculation_with(question, slips), slips }
}

fn keeps_to(suspect: Diagnosis, picks: Picks) -> Bool {
  suspect.calculation.cells().all(cell => picks.base.has(cell) or picks.others.has(cell))
}

fn agree_exactly(one: Calculation, other: Calculation, market: Market) -> Bool {
  one.value(market) is some(this)
    and other.value(market) is some(that)
    and this.minus(that).is_zero()
}

fn pairs(slips: [Slip]) -> List<List<Slip>> {
  claim every pair in result { are_among(pair, slips) }

  var found = List<List<Slip>>()
  for i, first in slips {
    for second in slips[i + 1..] { found.push([first, second]) }
  }

  found
}

// The short calculations that use every one of these cells.
fn arrangements(cells: [Cell]) -> List<Calculation> {
  if cells.size > 4 { return [] }
  orderings(cells.map(cell => Calculation.cell(cell))).flat_map(terms => shapes(terms))
}

fn orderings(terms: [Calculation]) -> List<List<Calculation>> {
  if terms.is_empty() { return [[]] }
  var found = List<List<Calculation>>()
  for i, last in terms {
    for rest in orderings(terms[..i] + terms[i + 1..]) { found.push(rest + [last]) }
  }

  found
}

fn shapes(terms: [Calculation]) -> List<Calculation> {
  match terms {
    [a, b] => [
      :percent(a, b),
      :percent(:minus(a, b), a),
      :percent(:minus(a, b), b),
      :percent(a, :plus(a, b)),
      :percent(:minus(a, b), :plus(a, b)),
      :percent(:minus(a, b), :half(:plus(a, b))),
      :minus(a, b),
    ]
    [a, b, c] => [
      :percent(:plus(a, b), c),
      :percent(:minus(a, b), c),
      :percent(a, :plus(b, c)),
      :percent(a, :minus(b, c)),
    ]
    [a, b, c, d] => [
      :minus(:percent(a, b), :percent(c, d)),
      :plus(:percent(a, b), :percent(c, d)),
      :percent(:minus(a, b), :minus(c, d)),
      :percent(:plus(a, b), :plus(c, d)),
    ]
    else => []
  }
}
