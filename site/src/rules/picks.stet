// The cells that someone clicked, and the mark for cells: whether they're one of the accepted ways.
import ./market { Cell, Year, firm_cells }
import ./question { Question }
import ./sound_cells { Route, are_the_base, are_the_others }

pub data Picks { base: List<Cell> = [], others: List<Cell> = [] }

pub fn Picks.all(self) -> List<Cell> { @base + @others }

// No question can be answered from a single cell.
pub fn Picks.are_enough(self) -> Bool { @base.size + @others.size >= 2 }

pub type Role = base | used | unused

pub fn Picks.role_of(self, cell: Cell) -> Role {
  if @base.has(cell) { :base } else if @others.has(cell) { :used } else { :unused }
}

spec fn Picks.take_route(self, question: Question, route: Route) -> Bool {
  are_the_base(@base, question, route) and are_the_others(@others, question, route)
}

pub spec fn Picks.are_sound(self, question: Question) -> Bool {
  any route: Route { @take_route(question, route) }
}

// The most direct way to the answer, which is the one that's shown afterwards.
pub fn needed_picks(question: Question) -> Picks {
  claim result.take_route(question, Route {})

  Question { firm, other, year, .. } = question
  (own, own_before) = (Cell.sales(firm, year), Cell.sales(firm, :earlier))
  (theirs, theirs_before) = (Cell.sales(other, year), Cell.sales(other, :earlier))
  (total, total_before) = (Cell.total(year), Cell.total(:earlier))
  match question.measure {
    :share => Picks { base: [total], others: [own] }
    :combined_share => Picks { base: [total], others: [own, theirs] }
    :growth => Picks { base: [own_before], others: [own] }
    :combined_growth => Picks { base: [own_before, theirs_before], others: [own, theirs] }
    :share_points => Picks { base: [total_before, total], others: [own_before, own] }
    :combined_points => Picks {
      base: [total_before, total],
      others: [own_before, theirs_before, own, theirs],
    }
    :share_growth => Picks { base: [own_before, total_before], others: [own, total] }
    :comparison => Picks { base: [theirs], others: [own] }
    :takeover => Picks { base: [own], others: [theirs] }
    :takeover_points => Picks { base: [total], others: [theirs] }
  }
}

// Two firms in one year can be compared by their shares as well as by their sales, the points that
// a deal adds can be worked with the buyer or without, and each total can be added up from its
// column.
pub fn sound_picks(question: Question) -> List<Picks> {
  claim every way in result { way.are_sound(question) }
  claim every route: Route {
    any way in result { way.take_route(question, route) }
  }

  direct = needed_picks(question)
  if question.measure.compares_firms() {
    in_base = Picks { ..direct, base: direct.base + [Cell.total(question.year)] }
    in_others = Picks { ..direct, others: direct.others + [Cell.total(question.year)] }
    prove in_base.take_route(question, Route { spare_total: :in_base })
    prove in_others.take_route(question, Route { spare_total: :in_others })
    return [direct, in_base, in_others]
  }

  if question.measure == :takeover_points {
    with_buyer = Picks {
      ..direct,
      others: direct.others + [Cell.sales(question.firm, question.year)],
    }

    by_column = direct.adding_up(question.year)
    prove with_buyer.take_route(question, Route { with_buyer: true })
    prove by_column.take_route(question, Route { adds_up_earlier: true, adds_up_later: true })
    return [direct, with_buyer, by_column]
  }

  (earlier, later) = (direct.adding_up(:earlier), direct.adding_up(:later))
  both = earlier.adding_up(:later)
  prove earlier.take_route(question, Route { adds_up_earlier: true })
  prove later.take_route(question, Route { adds_up_later: true })
  prove both.take_route(question, Route { adds_up_earlier: true, adds_up_later: true })
  [direct, earlier, later, both]
}

fn Picks.adding_up(self, year: Year) -> Picks {
  base = added_up(@base, year)
  Picks { base, others: added_up(@others, year).filter(cell => not base.has(cell)) }
}

fn added_up(cells: [Cell], year: Year) -> List<Cell> {
  claim every cell: Cell {
    result.has(cell)
      == (cell != :total(year)
        and (cells.has(cell) or (cell.year() == year and cells.has(:total(year)))))
  }

  cells.flat_map(cell => if cell == :total(year) { firm_cells(year) } else { [cell] })
}

pub fn are_same(these: [Cell], those: [Cell]) -> Bool {
  claim result == every cell: Cell { these.has(cell) == those.has(cell) }

  these.all(cell => those.has(cell)) and those.all(cell => these.has(cell))
}

fn count_differences(these: [Cell], those: [Cell]) -> Int {
  claim result >= 0 and (result == 0) == are_same(these, those)

  these.count(cell => not those.has(cell)) + those.count(cell => not these.has(cell))
}

// The sound picks that these are marked against: the nearest with the same base, if there are any.
pub fn Picks.corrected(self, question: Question) -> Picks {
  claim result.are_sound(question)
  claim every route: Route {
    if are_the_base(@base, question, route) { are_the_base(result.base, question, route) }
  }

  // No cell of a sound way is shown as a mistake.
  claim every route: Route {
    if @take_route(question, route) { result.take_route(question, route) }
  }

  ways = sound_picks(question).filter(way => are_same(way.base, @base))
  ways.min_by(way => count_differences(way.others, @others)) else needed_picks(question)
}

pub type Choice = right | wrong_base | part_of_base | wrong_others

pub fn Picks.choice_for(self, question: Question) -> Choice {
  claim (result == :right) == @are_sound(question)
  claim (result is :right | :wrong_others)
    == any route: Route { are_the_base(@base, question, route) }

  sound = @corrected(question)
  if @base.any(cell => not sound.base.has(cell)) { return :wrong_base }
  if not are_same(sound.base, @base) { return :part_of_base }
  if are_same(sound.others, @others) { :right } else { :wrong_others }
}
