// Follows wrong cells through to the one calculation that they stand for, so that good arithmetic
// can keep its mark. The rules are numbered as in README.md, under "Arithmetic on the wrong cells".
import ./calculation { Calculation }
import ./columns { change_by_columns, has_column }
import ./market { Cell, Year, firm_cells }
import ./meaning { is_in_percent }
import ./method { right_calculation }
import ./picks { Picks, are_same }
import ./question { Question }

// The question's own kind of calculation, done on these cells in the roles they were given. It's
// none if they don't fit.
pub fn followed_through(picks: Picks, question: Question) -> Calculation? {
  // Whatever was clicked, euros are never divided by a share, or one taken from the other.
  claim if result is some(calculation) { is_in_percent(calculation) }

  if picks.base.is_empty() { return none }

  // Rule 1, which is in columns.stet.
  if question.measure.is_change_of_share() and has_column(picks) {
    return change_by_columns(picks, question)
  }

  // Rule 2.
  if question.measure.is_yearly_points() {
    return :minus(try share_in(picks, :later), try share_in(picks, :earlier))
  }

  // Rules 3 and 4 leave out the cells that cancel, and rule 5 or else rule 6 takes the rest.
  var kept = if has_spare_totals(picks, question) { firms_of(picks) } else { picks }
  kept = without_spare_buyer(kept, question)
  money = measured_money(kept, question) else return others_against_base(kept, question)
  :percent(money, Calculation.sum_of_cells(kept.base))
}

// Rule 2. A year's share is its other cells over its cells of the base, or else over the whole
// base.
fn share_in(picks: Picks, year: Year) -> Calculation? {
  part = picks.others.filter(cell => cell.year() == year)
  if part.is_empty() { return none }
  own_base = picks.base.filter(cell => cell.year() == year)
  Calculation.share_of(part, if own_base.is_empty() { picks.base } else { own_base })
}

// Rule 3. A total that makes shares of both sides cancels out, and leaves firms against firms.
fn has_spare_totals(picks: Picks, question: Question) -> Bool {
  if question.measure.is_part_of_market() or not picks.base.any(is_firm) { return false }

  // The one total of a takeover or a comparison may be in either role.
  if question.measure.compares_firms() and picks.all().count(is_total) == 1 {
    return picks.others.any(is_firm) or measured_money(firms_of(picks), question) is not none
  }

  picks.base.any(is_total) and measured_money(picks, question) is not none
}

// Rule 4. In the points that a deal adds, the buyer is in the share both before and after. So it
// cancels out, unless it's all that was set against the base.
fn without_spare_buyer(take picks: Picks, question: Question) -> Picks {
  if question.measure != :takeover_points { return picks }
  bought = picks.others.filter(cell => Year.all.all(year => cell != :sales(question.firm, year)))
  if bought.is_empty() { picks } else { Picks { ..picks, others: bought } }
}

// Rule 5. The money that the sentence measures, in either year, if that's all that was set against
// the base. Some of its cells may be in the base, since those can't be clicked again.
fn measured_money(picks: Picks, question: Question) -> Calculation? {
  if question.measure.is_change_of_share() { return none }
  for year in [question.year, question.year.other()] {
    if question.measure.spans_years and year == :earlier { continue }
    :percent(part, _) = right_calculation(Question { ..question, year })
      else panic("only a gap isn't a percentage of something")
    cells = part.cells()
    is_clicked = cells.all(cell => picks.role_of(cell) != :unused)
    if is_clicked and picks.others.all(cell => cells.has(cell)) { return part }
  }

  none
}

// Rule 6. It's none if one side is in euros and the other is a share.
fn others_against_base(picks: Picks, question: Question) -> Calculation? {
  if picks.others.is_empty() { return none }
  (base, others) = (amount(picks.base), amount(picks.others))
  if (base is :percent(_, _)) != (others is :percent(_, _)) { return none }
  if question.measure.is_part_of_market() or question.measure == :takeover {
    return :percent(others, base)
  }

  // The sentence's subject decides the direction, even if it was taken for the base.
  subject_is_base = picks.base.has(:sales(question.firm, question.year))
  :percent(if subject_is_base { :minus(base, others) } else { :minus(others, base) }, base)
}

// Firms together with one total stand for their share, and any other cells for their sum.
fn amount(cells: [Cell]) -> Calculation {
  (firms, totals) = (cells.filter(is_firm), cells.filter(is_total))
  if firms.is_empty() or totals.size != 1 { return Calculation.sum_of_cells(cells) }
  Calculation.share_of(firms, totals)
}

// Rule 7. A takeover or a comparison asks for a percentage of one firm, and a base that's a whole
// market gives points. A total beside the five firms makes no difference to that.
//
// This takes away only the mark, so it isn't part of `followed_through`. The calculation still
// shows how the figure was reached, and diagnosis.stet needs it to explain that and name the slip.
pub fn gives_points_for_percent(picks: Picks, question: Question) -> Bool {
  question.measure.compares_firms() and Year.all.any(year => {
    are_same(picks.base, [:total(year)]) or are_same(picks.base.filter(is_firm), firm_cells(year))
  })
}

fn is_firm(cell: Cell) -> Bool { cell is :sales(_, _) }
fn is_total(cell: Cell) -> Bool { cell is :total(_) }

fn firms_of(picks: Picks) -> Picks {
  Picks { base: picks.base.filter(is_firm), others: picks.others.filter(is_firm) }
}
