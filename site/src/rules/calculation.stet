// A calculation on a table's cells, which can be worked out exactly and written down in steps.
import ./figure { Figure, Places, unrounded_text }
import ./fraction { Fraction }
import ./market { Cell, Market }
import ./meaning { Ratio, is_in_euros, meaning }

pub type Calculation =
  | cell(Cell)
  | plus(Calculation, Calculation)
  | minus(Calculation, Calculation)
  | half(Calculation)
  | percent(part: Calculation, base: Calculation)
  | quotient(part: Calculation, base: Calculation)
  // Only a wrong method rounds along the way.
  | rounded(Calculation, Places)

pub fn Calculation.sum(terms: [Calculation]) -> Calculation {
  require not terms.is_empty()
  claim if terms.size == 1 { identical(result, terms[0]) }
  claim if terms.size == 2 { identical(result, Calculation.plus(terms[0], terms[1])) }
  claim if terms.all(term => is_in_euros(term)) { is_in_euros(result) }

  var sum = copy terms[0]
  for term in terms[1..] { sum = :plus(sum, term) }
  sum
}

pub fn Calculation.sum_of_cells(cells: [Cell]) -> Calculation {
  require not cells.is_empty()
  claim is_in_euros(result)

  Calculation.sum(cells.map(cell => Calculation.cell(cell)))
}

// The sum of the first cells as a percentage of the sum of the second.
pub fn Calculation.share_of(part: [Cell], whole: [Cell]) -> Calculation {
  require not part.is_empty() and not whole.is_empty()

  :percent(Calculation.sum_of_cells(part), Calculation.sum_of_cells(whole))
}

// Returns none if it divides by zero.
pub fn Calculation.value(self, market: Market) -> Fraction? {
  claim match result {
    some(exact) => meaning(self, market) == Ratio.of(exact)
    none => meaning(self, market) is none
  }

  claim terminates

  match self {
    :cell(cell) => Fraction(market.at(cell))
    :plus(left, right) => (try left.value(market)).plus(try right.value(market))
    :minus(left, right) => (try left.value(market)).minus(try right.value(market))
    :half(whole) => (try whole.value(market)).over(Fraction(2))
    :percent(part, base) =>
      (try part.value(market)).times(Fraction(100)).over(try base.value(market))
    :quotient(part, base) => (try part.value(market)).over(try base.value(market))
    :rounded(exact, places) => Figure.rounded(try exact.value(market), places).value()
  }
}

fn Calculation.parts(self) -> List<Calculation> {
  match self {
    :cell(_) => []
    :half(part) | :rounded(part, _) => [part]
    :plus(a, b) | :minus(a, b) | :percent(a, b) | :quotient(a, b) => [a, b]
  }
}

// A cell is listed as many times as it's used.
pub fn Calculation.cells(self) -> List<Cell> {
  if self is :cell(cell) { [cell] } else { @parts().flat_map(part => part.cells()) }
}

// The working, with a line for each percentage that's needed on the way and a last one for the
// whole.
pub fn Calculation.steps(self, market: Market) -> List<Text> {
  var lines = List<Text>()
  for step in @earlier_steps() + [self] {
    line = step.caption(market) + step.line(market)
    if not lines.has(line) { lines.push(line) }
  }

  lines
}

fn Calculation.has_own_line(self) -> Bool { self is :percent(_, _) | :rounded(_, _) }

fn Calculation.earlier_steps(self) -> List<Calculation> {
  if self is :rounded(exact, _) { return exact.earlier_steps() }
  var steps = List<Calculation>()
  for part in @parts() {
    steps.append(part.earlier_steps())
    if part.has_own_line() { steps.push(part) }
  }

  steps
}

// A step that works out one firm's share says whose it is.
fn Calculation.caption(self, market: Market) -> Text {
  match self {
    :rounded(exact, _) => exact.caption(market)
    :percent(:cell(:sales(row, year)), :cell(base)) if base == :total(year) =>
      "{market.firms[row].name}’s {market.year_number(year)} share: "
    else => ""
  }
}

fn Calculation.line(self, market: Market) -> Text {
  joint = if self is :rounded(_, _) { "→" } else { "=" }
  "{@formula(market)} {joint} {@value_text(market)}"
}

fn Calculation.formula(self, market: Market) -> Text {
  match self {
    :cell(_) => @value_text(market)
    :plus(left, right) => "{left.term(market)} + {right.factor(market)}"
    :minus(left, right) => "{left.factor(market)} − {right.factor(market)}"
    :half(whole) => "{whole.factor(market)} ÷ 2"
    :percent(part, base) => "{part.factor(market)} ÷ {base.factor(market)} × 100"
    :quotient(part, base) => "{part.factor(market)} ÷ {base.factor(market)}"
    :rounded(exact, _) => exact.line(market)
  }
}

fn Calculation.term(self, market: Market) -> Text {
  if @has_own_line() { @value_text(market) } else { @formula(market) }
}

fn Calculation.factor(self, market: Market) -> Text {
  text = @term(market)
  is_one_number = self is :cell(_) or @has_own_line()
  if is_one_number and not text.starts_with("−") { text } else { "({text})" }
}

fn Calculation.value_text(self, market: Market) -> Text {
  @value(market).map(exact => unrounded_text(exact)) else "undefined"
}
