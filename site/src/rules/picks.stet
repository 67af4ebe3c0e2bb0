// The cells that someone clicked, and whether they're the ones that a question needs.
import ./calculation { Calculation }
import ./columns { change_by_columns, column_in }
import ./market { Cell, Year, firm_cells }
import ./meaning { is_in_percent }
import ./method { calculation_with, right_calculation }
import ./question { Question }
import ./sound_cells { Route, are_the_base, are_the_others }

pub data Picks { base: List<Cell> = [], others: List<Cell> = [] }

pub fn Picks.all(self) -> List<Cell> { @base + @others }

// No question can be answered from a single cell.
pub fn Picks.are_enough(self) -> Bool { @base.size + @others.size >= 2 }

pub type Role = base | used | unused

pub fn Picks.role_of(self, cell: Cell) -> Role {
  if @base.has(cell) { :base } else if @others.has(cell) { :used } else { :unused }
}

spec fn Picks.follow(self, question: Question, route: Route) -> Bool {
  are_the_base(@base, question, route) and are_the_others(@others, question, route)
}

pub spec fn Picks.are_sound(self, question: Question) -> Bool {
  any route: Route { @follow(question, route) }
}

// The most direct way to the answer, which is the one that's shown afterwards.
pub fn needed_picks(question: Question) -> Picks {
  claim result.follow(question, Route {})

  Question { firm, other, year, .. } = question
  (own, own_before) = (Cell.sales(firm, year), Cell.sales(firm, :earlier))
  (theirs, theirs_before) = (Cell.sales(other, year), Cell.sales(other, :earlier))
  (total, total_before) = (Cell.total(year), Cell.total(:earlier))
  match question.measure {
    :share => Picks { base: [total], others: [own] }
    :combined_share => Picks { base: [total], others: [own, theirs] }
    :growth => Picks { base: [own_before], others: [own] }
    :combined_growth => Picks { base: [own_before, theirs_before], others: [own, theirs] }
    :share_points => Picks { base: [total_before, total], others: [own_before, own] }
    :combined_points => Picks {
      base: [total_before, total],
      others: [own_before, theirs_before, own, theirs],
    }
    :share_growth => Picks { base: [own_before, total_before], others: [own, total] }
    :comparison => Picks { base: [theirs], others: [own] }
    :takeover => Picks { base: [own], others: [theirs] }
    :takeover_points => Picks { base: [total], others: [theirs] }
  }
}

// Two firms in one year can be compared by their shares as well as by their sales, the points that
// a deal adds can be worked with the buyer or without, and each total can be added up from its
// column.
fn sound_picks(question: Question) -> List<Picks> {
  claim every way in result { way.are_sound(question) }
  claim every route: Route {
    any way in result { way.follow(question, route) }
  }

  direct = needed_picks(question)
  if question.measure.compares_firms() {
    in_base = Picks { ..direct, base: direct.base + [Cell.total(question.year)] }
    in_others = Picks { ..direct, others: direct.others + [Cell.total(question.year)] }
    prove in_base.follow(question, Route { spare_total: :in_base })
    prove in_others.follow(question, Route { spare_total: :in_others })
    return [direct, in_base, in_others]
  }

  if question.measure == :takeover_points {
    with_buyer = Picks {
      ..direct,
      others: direct.others + [Cell.sales(question.firm, question.year)],
    }

    by_column = direct.adding_up(question.year)
    prove with_buyer.follow(question, Route { with_buyer: true })
    prove by_column.follow(question, Route { adds_up_earlier: true, adds_up_later: true })
    return [direct, with_buyer, by_column]
  }

  (earlier, later) = (direct.adding_up(:earlier), direct.adding_up(:later))
  both = earlier.adding_up(:later)
  prove earlier.follow(question, Route { adds_up_earlier: true })
  prove later.follow(question, Route { adds_up_later: true })
  prove both.follow(question, Route { adds_up_earlier: true, adds_up_later: true })
  [direct, earlier, later, both]
}

fn Picks.adding_up(self, year: Year) -> Picks {
  base = added_up(@base, year)
  Picks { base, others: added_up(@others, year).filter(cell => not base.has(cell)) }
}

fn added_up(cells: [Cell], year: Year) -> List<Cell> {
  claim every cell: Cell {
    result.has(cell)
      == (cell != :total(year)
        and (cells.has(cell) or (cell.year() == year and cells.has(:total(year)))))
  }

  cells.flat_map(cell => if cell == :total(year) { firm_cells(year) } else { [cell] })
}

fn are_same(these: [Cell], those: [Cell]) -> Bool {
  claim result == every cell: Cell { these.has(cell) == those.has(cell) }

  these.all(cell => those.has(cell)) and those.all(cell => these.has(cell))
}

fn count_differences(these: [Cell], those: [Cell]) -> Int {
  claim result >= 0 and (result == 0) == are_same(these, those)

  these.count(cell => not those.has(cell)) + those.count(cell => not these.has(cell))
}

// The sound picks that these are marked against: the nearest with the same base, if there are any.
pub fn Picks.corrected(self, question: Question) -> Picks {
  claim result.are_sound(question)
  claim every route: Route {
    if are_the_base(@base, question, route) { are_the_base(result.base, question, route) }
  }

  // No cell of a sound way is shown as a mistake.
  claim every route: Route {
    if @follow(question, route) { result.follow(question, route) }
  }

  ways = sound_picks(question).filter(way => are_same(way.base, @base))
  ways.min_by(way => count_differences(way.others, @others)) else needed_picks(question)
}

pub type Choice = right | wrong_base | part_of_base | wrong_others

pub fn Picks.choice_for(self, question: Question) -> Choice {
  claim (result == :right) == @are_sound(question)
  claim (result is :right | :wrong_others)
    == any route: Route { are_the_base(@base, question, route) }

  sound = @corrected(question)
  if @base.any(cell => not sound.base.has(cell)) { return :wrong_base }
  if not are_same(sound.base, @base) { return :part_of_base }
  if are_same(sound.others, @others) { :right } else { :wrong_others }
}

fn firms_among(cells: [Cell]) -> List<Cell> { cells.filter(cell => cell is :sales(_, _)) }

// A takeover or a comparison asks for a percentage of one firm, and a base that's a whole market
// gives points. A total beside the five firms makes no difference to that.
pub fn Picks.give_points_for_percent(self, question: Question) -> Bool {
  question.measure.compares_firms()
    and Year.all.any(
      year => are_same(@base, [:total(year)]) or are_same(firms_among(@base), firm_cells(year))
    )
}

// The question's own kind of calculation, done on these cells in the roles they were given. This
// lets good arithmetic earn its mark when the cells were wrong. It's none if they don't fit.
pub fn Picks.followed_through(self, question: Question) -> Calculation? {
  // Whatever was clicked, euros are never divided by a share, or one taken from the other.
  claim if result is some(calculation) { is_in_percent(calculation) }

  if @base.is_empty() { return none }
  has_column = Year.all.any(year => column_in(self, year) is not none)
  if question.measure.is_change_of_share() and has_column {
    return change_by_columns(self, question)
  }

  if question.measure.is_yearly_points() {
    return :minus(try @share_in(:later), try @share_in(:earlier))
  }

  if @measured(question) is some(part) { return :percent(part, @divisor(question)) }
  (base, compared) = try @amounts(question)
  if question.measure is :share | :combined_share | :takeover | :takeover_points {
    return :percent(compared, base)
  }

  // The sentence's subject decides the direction, even if it was taken for the base.
  subject_is_base = @base.has(:sales(question.firm, question.year))
  :percent(if subject_is_base { :minus(base, compared) } else { :minus(compared, base) }, base)
}

// What the base and the other cells stand for. It's none if one is in euros and the other a share.
fn Picks.amounts(self, question: Question) -> (Calculation, Calculation)? {
  if @others.is_empty() { return none }
  (base_firms, other_firms) = (firms_among(@base), firms_among(@others))
  if @has_shared_total(question) and not base_firms.is_empty() and not other_firms.is_empty() {
    return (Calculation.sum_of_cells(base_firms), Calculation.sum_of_cells(other_firms))
  }

  (base, compared) = (amount(@base), amount(@counted_others(question)))
  if (base is :percent(_, _)) == (compared is :percent(_, _)) { (base, compared) } else { none }
}

// In a takeover or a comparison, one total makes shares of both sides, and so cancels out.
fn Picks.has_shared_total(self, question: Question) -> Bool {
  question.measure.compares_firms() and @all().count(cell => cell is :total(_)) == 1
}

// In the points that a deal adds, the buyer is in the share both before and after. So it cancels
// out, unless it's all that was clicked.
fn Picks.counted_others(self, question: Question) -> List<Cell> {
  if question.measure != :takeover_points { return @others }
  bought = @others.filter(cell => Year.all.all(year => cell != :sales(question.firm, year)))
  if bought.is_empty() { @others } else { bought }
}

// The money that the sentence measures, in either year, if that's all that was set against the
// base. Some of its cells may be in the base, since those can't be clicked again.
fn Picks.measured(self, question: Question) -> Calculation? {
  if question.measure == :share_growth { return none }
  cancels = @has_shared_total(question)
  others = @counted_others(question).filter(cell => cell is :sales(_, _) or not cancels)
  for reading in [right_calculation(question), calculation_with(question, [:wrong_year])] {
    :percent(part, _) = reading else panic("only a gap isn't a percentage of something")
    cells = part.cells()
    if cells.all(cell => @all().has(cell)) and others.all(cell => cells.has(cell)) { return part }
  }

  none
}

// Unless a share is asked for, a total beside some firms makes both sides shares, and cancels out.
fn Picks.divisor(self, question: Question) -> Calculation {
  firms = firms_among(@base)
  is_of_market = question.measure.is_share() or question.measure == :takeover_points
  Calculation.sum_of_cells(if is_of_market or firms.is_empty() { @base } else { firms })
}

// Firms together with a total stand for their share, and any other cells for their sum.
fn amount(cells: [Cell]) -> Calculation {
  firms = firms_among(cells)
  totals = cells.filter(cell => cell is :total(_))
  if firms.is_empty() or totals.size != 1 { return Calculation.sum_of_cells(cells) }
  :percent(Calculation.sum_of_cells(firms), :cell(totals[0]))
}

fn Picks.share_in(self, year: Year) -> Calculation? {
  part = @others.filter(cell => cell.year() == year)
  if part.is_empty() { return none }
  own_base = @base.filter(cell => cell.year() == year)
  :percent(
    Calculation.sum_of_cells(part),
    Calculation.sum_of_cells(if own_base.is_empty() { @base } else { own_base }),
  )
}
