// Rule 1 of follow_through.stet: a change of share where a year's market was added up from its
// column. A cell can't be clicked twice, so a column doesn't show whose share of it was taken.
import ./calculation { Calculation }
import ./market { Cell, Row, Year, firm_cells, firm_count }
import ./picks { Picks }
import ./question { Question }

// The cells that were added up for a year's market, which are all in one role. One firm may have
// been missed out, unless the total was clicked too, since four firms could then be a share of
// that.
fn column_in(picks: Picks, year: Year) -> List<Cell>? {
  (firms, total) = (firm_cells(year), Cell.total(year))
  fewest = if picks.role_of(total) == :unused { firm_count - 1 } else { firm_count }
  role = try [picks.base, picks.others].first_where(
    cells => firms.count(cell => cells.has(cell)) >= fewest
  )
  (firms + [total]).filter(cell => role.has(cell))
}

pub fn has_column(picks: Picks) -> Bool { Year.all.any(year => column_in(picks, year) is not none) }

// It's always the later share less the earlier. It's none if there's no column, or if the other
// year has no share to set against it.
pub fn change_by_columns(picks: Picks, question: Question) -> Calculation? {
  columns = (column_in(picks, :earlier), column_in(picks, :later))
  (rows, earlier_market, later_market) = match columns {
    (some(earlier), some(later)) => (own_rows(question), earlier, later)
    (some(earlier), none) => {
      (picked, later) = try share_beside(earlier, picks, question)
      (picked, earlier, later)
    }
    (none, some(later)) => {
      (picked, earlier) = try share_beside(later, picks, question)
      (picked, earlier, later)
    }
    (none, none) => return none
  }

  before = Calculation.share_of(sales_of(rows, :earlier), earlier_market)
  after = Calculation.share_of(sales_of(rows, :later), later_market)
  if question.measure.is_yearly_points() { return :minus(after, before) }
  starts_earlier = picks.base.any(cell => cell.year() == :earlier)
  :percent(:minus(after, before), if starts_earlier { before } else { after })
}

fn own_rows(question: Question) -> List<Row> {
  if question.measure.is_combined { [question.firm, question.other] } else { [question.firm] }
}

// The firms that were picked out in the year that the column isn't in, and their market.
fn share_beside(column: [Cell], picks: Picks, question: Question) -> (List<Row>, List<Cell>)? {
  year = column[0].year().other()
  totals = picks.all().filter(cell => cell is :total(_) and not column.has(cell))
  var rows = rows_in(picks.others, year)

  // Without a total, firms in the base could just be part of a column.
  if rows.is_empty() and not totals.is_empty() { rows = rows_in(picks.base, year) }
  if rows.is_empty() { return none }
  rest = picks.all().filter(cell => cell.year() == year and not sales_of(rows, year).has(cell))
  if not rest.is_empty() { return (rows, rest) }

  // This year has no market of its own, so the other year's was used for both.
  if not totals.is_empty() { return (rows, totals) }
  if question.measure.is_yearly_points() { (rows, picks.base) } else { none }
}

fn rows_in(cells: [Cell], year: Year) -> List<Row> {
  var rows = List<Row>()
  for cell in cells {
    if cell is :sales(row, _) and cell.year() == year { rows.push(row) }
  }

  rows
}

fn sales_of(rows: [Row], year: Year) -> List<Cell> { rows.map(row => Cell.sales(row, year)) }
