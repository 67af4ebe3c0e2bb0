// Follows wrong cells through to the calculation that they stand for.
import ./calculation { Calculation }
import ./columns { change_by_columns, column_in }
import ./market { Cell, Year, firm_cells }
import ./meaning { is_in_percent }
import ./method { calculation_with, right_calculation }
import ./picks { Picks, are_same }
import ./question { Question }

fn firms_among(cells: [Cell]) -> List<Cell> { cells.filter(cell => cell is :sales(_, _)) }

// A takeover or a comparison asks for a percentage of one firm, and a base that's a whole market
// gives points. A total beside the five firms makes no difference to that.
pub fn gives_points_for_percent(picks: Picks, question: Question) -> Bool {
  question.measure.compares_firms()
    and Year.all.any(
      year => are_same(picks.base, [:total(year)])
        or are_same(firms_among(picks.base), firm_cells(year))
    )
}

// The question's own kind of calculation, done on these cells in the roles they were given. This
// lets good arithmetic earn its mark when the cells were wrong. It's none if they don't fit.
pub fn followed_through(picks: Picks, question: Question) -> Calculation? {
  // Whatever was clicked, euros are never divided by a share, or one taken from the other.
  claim if result is some(calculation) { is_in_percent(calculation) }

  if picks.base.is_empty() { return none }
  has_column = Year.all.any(year => column_in(picks, year) is not none)
  if question.measure.is_change_of_share() and has_column {
    return change_by_columns(picks, question)
  }

  if question.measure.is_yearly_points() {
    return :minus(try share_in(picks, :later), try share_in(picks, :earlier))
  }

  if measured(picks, question) is some(part) { return :percent(part, divisor(picks, question)) }
  (base, compared) = try amounts(picks, question)
  if question.measure is :share | :combined_share | :takeover | :takeover_points {
    return :percent(compared, base)
  }

  // The sentence's subject decides the direction, even if it was taken for the base.
  subject_is_base = picks.base.has(:sales(question.firm, question.year))
  :percent(if subject_is_base { :minus(base, compared) } else { :minus(compared, base) }, base)
}

// What the base and the other cells stand for. It's none if one is in euros and the other a share.
fn amounts(picks: Picks, question: Question) -> (Calculation, Calculation)? {
  if picks.others.is_empty() { return none }
  (base_firms, other_firms) = (firms_among(picks.base), firms_among(picks.others))
  if has_shared_total(picks, question)
      and not base_firms.is_empty()
      and not other_firms.is_empty() {
    return (Calculation.sum_of_cells(base_firms), Calculation.sum_of_cells(other_firms))
  }

  (base, compared) = (amount(picks.base), amount(counted_others(picks, question)))
  if (base is :percent(_, _)) == (compared is :percent(_, _)) { (base, compared) } else { none }
}

// In a takeover or a comparison, one total makes shares of both sides, and so cancels out.
fn has_shared_total(picks: Picks, question: Question) -> Bool {
  question.measure.compares_firms() and picks.all().count(cell => cell is :total(_)) == 1
}

// In the points that a deal adds, the buyer is in the share both before and after. So it cancels
// out, unless it's all that was clicked.
fn counted_others(picks: Picks, question: Question) -> List<Cell> {
  if question.measure != :takeover_points { return picks.others }
  bought = picks.others.filter(cell => Year.all.all(year => cell != :sales(question.firm, year)))
  if bought.is_empty() { picks.others } else { bought }
}

// The money that the sentence measures, in either year, if that's all that was set against the
// base. Some of its cells may be in the base, since those can't be clicked again.
fn measured(picks: Picks, question: Question) -> Calculation? {
  if question.measure == :share_growth { return none }
  cancels = has_shared_total(picks, question)
  others = counted_others(picks, question).filter(cell => cell is :sales(_, _) or not cancels)
  for reading in [right_calculation(question), calculation_with(question, [:wrong_year])] {
    :percent(part, _) = reading else panic("only a gap isn't a percentage of something")
    cells = part.cells()
    if cells.all(cell => picks.all().has(cell)) and others.all(cell => cells.has(cell)) {
      return part
    }
  }

  none
}

// Unless a share is asked for, a total beside some firms makes both sides shares, and cancels out.
fn divisor(picks: Picks, question: Question) -> Calculation {
  firms = firms_among(picks.base)
  is_of_market = question.measure.is_share() or question.measure == :takeover_points
  Calculation.sum_of_cells(if is_of_market or firms.is_empty() { picks.base } else { firms })
}

// Firms together with a total stand for their share, and any other cells for their sum.
fn amount(cells: [Cell]) -> Calculation {
  firms = firms_among(cells)
  totals = cells.filter(cell => cell is :total(_))
  if firms.is_empty() or totals.size != 1 { return Calculation.sum_of_cells(cells) }
  :percent(Calculation.sum_of_cells(firms), :cell(totals[0]))
}

fn share_in(picks: Picks, year: Year) -> Calculation? {
  part = picks.others.filter(cell => cell.year() == year)
  if part.is_empty() { return none }
  own_base = picks.base.filter(cell => cell.year() == year)
  :percent(
    Calculation.sum_of_cells(part),
    Calculation.sum_of_cells(if own_base.is_empty() { picks.base } else { own_base }),
  )
}
