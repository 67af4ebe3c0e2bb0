// A table of five firms' sales in two years.
pub const firm_count = 5
pub const max_sales = 9999

pub type Row = Int where 0 <= it < firm_count
pub type Year = earlier | later

// In millions of euros. Every firm sells something, so any cell can be a base.
pub type Sales = Int where 1 <= it <= max_sales

pub data Firm { name: Text, earlier: Sales, later: Sales }

// The totals aren't stored, so they can't disagree with the firms' sales.
pub data Market { product: Text, earlier_year: u16, firms: List<Firm> }
  where firms.size == firm_count

pub type Cell = sales(row: Row, year: Year) | total(year: Year)

pub fn Year.other(self) -> Year {
  if self == :earlier { :later } else { :earlier }
}

pub fn Cell.year(self) -> Year {
  match self {
    :sales(_, year) | :total(year) => year
  }
}

pub fn firm_cells(year: Year) -> List<Cell> {
  claim every cell: Cell {
    result.has(cell) == (cell is :sales(_, _) and cell.year() == year)
  }

  List.filled_by(firm_count, row => Cell.sales(row, year))
}

fn Firm.sales_in(self, year: Year) -> Int {
  if year == :earlier { @earlier } else { @later }
}

pub fn Market.at(self, cell: Cell) -> Int {
  claim result > 0

  match cell {
    :sales(row, year) => @firms[row].sales_in(year)
    :total(year) => @firms.sum(firm => firm.sales_in(year))
  }
}

pub proof fn total_is_the_sum_of_its_column(market: Market, year: Year) {
  claim market.at(:total(year))
    == market.at(:sales(0, year))
      + market.at(:sales(1, year))
      + market.at(:sales(2, year))
      + market.at(:sales(3, year))
      + market.at(:sales(4, year))

  // So no firm has the whole of its market, let alone more.
  claim every row: Row { market.at(:sales(row, year)) < market.at(:total(year)) }
}

pub fn Market.year_number(self, year: Year) -> Int { Int(@earlier_year) + Int(year) }

pub fn Market.row_name(self, cell: Cell) -> Text {
  match cell {
    :sales(row, _) => @firms[row].name
    :total(_) => "Market total"
  }
}

pub fn Market.cell_name(self, cell: Cell) -> Text {
  "{@row_name(cell)} {@year_number(cell.year())}"
}
