// Which cells earn the mark, said one cell at a time. The claims judge picks.stet by this, so it
// mustn't use anything from there.
import ./market { Cell, Year }
import ./question { Question }

// The choices that are left to whoever is working. Each total that's needed may be added up from
// its column. Two firms may be compared by their shares, with their year's total in either role.
// The points that a deal adds may be worked with the buyer's sales, or without.
pub data Route {
  adds_up_earlier: Bool = false,
  adds_up_later: Bool = false,
  spare_total: SpareTotal = :left_out,
  with_buyer: Bool = false,
}

pub type SpareTotal = left_out | in_base | in_others

spec fn Route.adds_up(self, year: Year) -> Bool {
  if year == :earlier { @adds_up_earlier } else { @adds_up_later }
}

spec fn is_spare_total(question: Question, cell: Cell) -> Bool {
  question.measure is :comparison | :takeover and cell == :total(question.year)
}

spec fn is_spare_buyer(question: Question, cell: Cell) -> Bool {
  question.measure == :takeover_points and cell == :sales(question.firm, question.year)
}

spec fn is_divided_by(question: Question, cell: Cell) -> Bool {
  Question { firm, other, year, .. } = question
  match question.measure {
    :share | :combined_share | :takeover_points => cell == :total(year)
    :growth => cell == :sales(firm, :earlier)
    :combined_growth => cell == :sales(firm, :earlier) or cell == :sales(other, :earlier)
    :share_growth => cell == :sales(firm, :earlier) or cell == :total(:earlier)
    :share_points | :combined_points => cell is :total(_)
    :comparison => cell == :sales(other, year)
    :takeover => cell == :sales(firm, year)
  }
}

spec fn is_measured(question: Question, cell: Cell) -> Bool {
  Question { firm, other, year, .. } = question
  match question.measure {
    :share | :growth | :comparison => cell == :sales(firm, year)
    :combined_share | :combined_growth => cell == :sales(firm, year) or cell == :sales(other, year)
    :share_growth => cell == :sales(firm, :later) or cell == :total(:later)
    :share_points => cell == :sales(firm, :earlier) or cell == :sales(firm, :later)
    :combined_points => cell is :sales(row, _) and (row == firm or row == other)
    :takeover | :takeover_points => cell == :sales(other, year)
  }
}

spec fn is_in_base(question: Question, route: Route, cell: Cell) -> Bool {
  if is_spare_total(question, cell) { return route.spare_total == :in_base }
  if not route.adds_up(cell.year()) { return is_divided_by(question, cell) }
  cell is :sales(_, year)
    and (is_divided_by(question, cell) or is_divided_by(question, :total(year)))
}

spec fn is_in_others(question: Question, route: Route, cell: Cell) -> Bool {
  if is_spare_total(question, cell) { return route.spare_total == :in_others }
  if is_spare_buyer(question, cell) { return route.with_buyer and not route.adds_up(cell.year()) }
  if not route.adds_up(cell.year()) { return is_measured(question, cell) }

  // A cell of the base can't be clicked again.
  cell is :sales(_, year)
    and (is_measured(question, cell) or is_measured(question, :total(year)))
    and not is_in_base(question, route, cell)
}

pub spec fn are_the_base(cells: [Cell], question: Question, route: Route) -> Bool {
  every cell: Cell { cells.has(cell) == is_in_base(question, route, cell) }
}

pub spec fn are_the_others(cells: [Cell], question: Question, route: Route) -> Bool {
  every cell: Cell { cells.has(cell) == is_in_others(question, route, cell) }
}
