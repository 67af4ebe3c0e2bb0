// A change of share on wrong cells, against a plain model that works on the table's numbers.
import big { Integer }
import ./exercise { Attempt, Exercise }
import ./figure { Figure }
import ./fraction { Fraction }
import ./question { Measure }
import ./samples { about_alder, irregular }

const choices_of_firms: List<List<Row>> = [[0], [1], [2], [4], [0, 1], [1, 3], [0, 2, 4]]

fn cells_of(rows: [Row], year: Year) -> List<Cell> { rows.map(row => Cell.sales(row, year)) }
fn sum_of(cells: [Cell]) -> Int { cells.sum(cell => irregular().at(cell)) }

// The ways to click one year's market: its total, its five firms, or any four of them.
fn markets(year: Year) -> List<List<Cell>> {
  firms = firm_cells(year)
  fours = firms.map(missed => firms.filter(cell => cell != missed))
  fours + [firms, [Cell.total(year)]]
}

// `rows` are the firms that are picked out in a year whose market is its total.
data Working { measure: Measure, rows: List<Row>, before: List<Cell>, after: List<Cell> }

fn workings(measure: Measure) -> List<Working> {
  choices_of_firms.flat_map(rows => markets(:earlier).flat_map(before => {
    markets(:later).map(after => Working { measure, rows, before, after })
  }))
}

fn Working.market(self, year: Year) -> List<Cell> {
  if year == :earlier { @before } else { @after }
}

fn Working.adds_up(self, year: Year) -> Bool { @market(year) != [Cell.total(year)] }

fn Working.picked(self, year: Year) -> List<Cell> {
  if @adds_up(year) { [] } else { cells_of(@rows, year) }
}

fn Working.meant(self) -> List<Row> {
  if not @adds_up(:earlier) or not @adds_up(:later) { return @rows }
  if @measure == :combined_points { [0, 1] } else { [0] }
}

// A percentage is of the share in `base_year`.
fn Working.change(self, base_year: Year) -> Figure {
  // These are the two shares over a common denominator.
  from = sum_of(cells_of(@meant(), :earlier)) * sum_of(@after)
  to = sum_of(cells_of(@meant(), :later)) * sum_of(@before)
  base_share = if base_year == :earlier { from } else { to }
  base = if @measure == :share_growth { base_share } else { sum_of(@before) * sum_of(@after) }
  Figure.rounded(Fraction.of(Integer.from_int(100 * (to - from)), base), 4)
}

fn Working.with_markets_locked(self) -> Picks {
  Picks { base: @before + @after, others: @picked(:earlier) + @picked(:later) }
}

fn Working.with_share_locked(self, year: Year) -> Picks {
  Picks {
    base: @market(year) + @picked(year),
    others: @market(year.other()) + @picked(year.other()),
  }
}

fn Working.earns_mark(self, picks: Picks, base_year: Year = :earlier) -> Bool {
  exercise = Exercise { market: irregular(), question: about_alder(@measure) }
  exercise.mark(Attempt { picks, figure: @change(base_year) }).arithmetic
}

test "a faultless change in points keeps its mark, for any firms and however the markets are clicked" {
  for working in workings(each(Measure.share_points, Measure.combined_points)) {
    expect working.earns_mark(working.with_markets_locked())
  }
}

test "a faultless percentage change keeps its mark, for any firms and however the markets are clicked" {
  for working in workings(:share_growth) {
    expect working.earns_mark(working.with_share_locked(:earlier))
  }
}

test "a column stands for its market in either role, in any change of share" {
  for working in workings(
    each(Measure.share_points, Measure.combined_points, Measure.share_growth)
  ) {
    if not working.adds_up(:earlier) and not working.adds_up(:later) { continue }
    expect working.earns_mark(working.with_markets_locked())
    for year in Year.all {
      expect working.earns_mark(working.with_share_locked(year), base_year: year)
    }
  }
}

test "three firms aren't taken for a market, and nor are four that are split between the roles" {
  measure = each(Measure.share_points, Measure.combined_points, Measure.share_growth)
  (three, four) = (cells_of([0, 1, 2], :earlier), cells_of([0, 1, 2, 3], :earlier))
  of_three = Working { measure, rows: [0], before: three, after: [Cell.total(:later)] }
  for picks in [of_three.with_markets_locked(), of_three.with_share_locked(:earlier)] {
    expect not of_three.earns_mark(picks)
    split = Picks { ..picks, others: picks.others + four[3..] }
    expect not Working { ..of_three, before: four }.earns_mark(split)
  }
}

test "four firms beside their year's total are firms, and not the market" {
  totals: List<Cell> = [Cell.total(:earlier), Cell.total(:later)]
  working = Working {
    measure: :share_points,
    rows: [1, 2, 3, 4],
    before: totals[..1],
    after: totals[1..],
  }

  expect working.earns_mark(working.with_markets_locked())
}
