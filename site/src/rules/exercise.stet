// One table with one sentence about it, and the marks for an attempt at that.
import ./figure { Figure, is_nearest }
import ./follow_through { followed_through, gives_points_for_percent }
import ./fraction { Fraction }
import ./market { Cell, Market, Year }
import ./picks { Picks, needed_picks }
import ./question { Question }

// With a `draft`, the sentence already has that figure and is to be judged. Without one, it has a
// blank to fill in.
pub data Exercise { market: Market, question: Question, draft: Int? = none }

pub type Verdict = stands | falls

// A draft stands if it's right to the nearest whole number.
pub fn Exercise.right_verdict(self) -> Verdict? {
  spec exact = @question.answer(@market)
  claim (result is none) == (@draft is none)
  claim if @draft is some(draft) {
    (result == :stands)
      == (-exact.bottom() <= 2 * (exact.top() - draft * exact.bottom()) <= exact.bottom())
  }

  if Figure.whole(try @draft).is_rounding_of(@question.answer(@market)) { :stands } else { :falls }
}

// `unrounded` is what the figure was rounded from. It's never marked, and only a note keeps it, for
// its later sums.
pub data Attempt {
  picks: Picks,
  figure: Figure,
  verdict: Verdict? = none,
  unrounded: Fraction? = none,
}

// An answer that was saved with nothing but its figure is worth just that.
pub fn Attempt.value(self) -> Fraction { @unrounded else @figure.value() }

// `verdict` is none if there was no draft to judge.
pub data Marks { cells: Bool, arithmetic: Bool, verdict: Bool? }

pub fn Marks.are_full(self) -> Bool { @cells and @arithmetic and @verdict != false }

pub fn Exercise.is_answered_by(self, figure: Figure) -> Bool {
  figure.is_rounding_of(@question.answer(@market))
}

pub fn Exercise.mark(self, attempt: Attempt) -> Marks {
  spec is_right_figure = is_nearest(attempt.figure, @question.answer(@market))

  // The needed cells earn their mark, whatever was typed.
  claim if identical(attempt.picks, needed_picks(@question)) { result.cells }

  // No other cells do, unless they're a longer way to the same answer.
  claim result.cells == attempt.picks.are_sound(@question)

  // The right figure earns the mark for arithmetic, whatever was clicked.
  claim if is_right_figure { result.arithmetic }

  // Full marks need the right figure itself, and not just the mark for arithmetic.
  claim result.are_full() == (result.cells and is_right_figure and result.verdict != false)

  // A wrong figure earns the mark for arithmetic just when it's the right sum on the wrong cells.
  claim if not is_right_figure {
    result.arithmetic
      == (not result.cells
        and not gives_points_for_percent(attempt.picks, @question)
        and followed_through(attempt.picks, @question)?.value(@market) is some(exact)
        and is_nearest(attempt.figure, exact))
  }

  // Every draft's verdict is marked, and by nothing but the verdict.
  claim (result.verdict is none) == (@draft is none)
  claim if result.verdict is some(is_right) { is_right == (attempt.verdict == @right_verdict()) }

  cells = attempt.picks.choice_for(@question) == :right
  Marks {
    cells,
    arithmetic: @is_answered_by(attempt.figure) or (not cells and @follows_from_cells(attempt)),
    verdict: @right_verdict().map(right => attempt.verdict == right),
  }
}

fn Exercise.follows_from_cells(self, attempt: Attempt) -> Bool {
  if gives_points_for_percent(attempt.picks, @question) { return false }
  exact = followed_through(attempt.picks, @question)?.value(@market) else return false
  attempt.figure.is_rounding_of(exact)
}

pub proof fn cells_are_marked_alone(exercise: Exercise, one: Attempt, another: Attempt) {
  claim if exercise.mark(one) returns first and exercise.mark(another) returns second {
    if identical(one.picks, another.picks) { first.cells == second.cells }
  }
}

// The confusions that the drill is there to catch never get the mark for cells.
pub proof fn a_wrong_base_is_never_praised(exercise: Exercise, attempt: Attempt, cell: Cell) {
  require exercise.mark(attempt).cells

  spec question = exercise.question
  spec base = attempt.picks.base

  // A change isn't measured from where it ended.
  claim if question.measure is :growth | :combined_growth | :share_growth and base.has(cell) {
    cell.year() == :earlier
  }

  // A sentence about one year isn't based on the other.
  claim if not question.measure.spans_years and base.has(cell) { cell.year() == question.year }

  // Nor does it use any cell of the other year, even a total that would cancel out.
  claim if not question.measure.spans_years and attempt.picks.others.has(cell) {
    cell.year() == question.year
  }

  // No firm is left out of a share's market, or counted in it twice.
  claim if question.measure is :share | :combined_share | :takeover_points
      and cell is :sales(_, year)
      and year == question.year {
    base.has(cell) != base.has(:total(year))
  }

  // For a change in a share, each year's market is there just once: as its total, or as every firm.
  claim if question.measure is :share_points | :share_growth
      and cell is :sales(row, year)
      and row != question.firm {
    attempt.picks.all().has(cell) != attempt.picks.all().has(:total(year))
  }

  // It's the same for a change in a combined share, which never leaves out either firm in either
  // year.
  claim if question.measure == :combined_points and cell is :sales(row, year) {
    clicked = attempt.picks.all()
    if row == question.firm or row == question.other {
      clicked.has(cell)
    } else {
      clicked.has(cell) != clicked.has(:total(year))
    }
  }

  // "More than its rival" isn't measured against the firm itself.
  claim if question.measure == :comparison { not base.has(:sales(question.firm, question.year)) }
}

// Against a whole market, two firms can only be set in points. So where a percentage of one of them
// is asked for, nothing but the right figure earns the mark on that base.
pub proof fn points_never_pass_for_a_percentage(exercise: Exercise, attempt: Attempt, year: Year) {
  spec base = attempt.picks.base
  spec is_total = every cell: Cell { base.has(cell) == (cell == :total(year)) }
  spec is_column = every cell: Cell {
    base.has(cell) == (cell is :sales(_, _) and cell.year() == year)
  }

  require exercise.question.measure is :comparison | :takeover and (is_total or is_column)

  claim if exercise.mark(attempt) returns marks {
    marks.arithmetic == is_nearest(attempt.figure, exercise.question.answer(exercise.market))
  }

  prove gives_points_for_percent(attempt.picks, exercise.question)
}
