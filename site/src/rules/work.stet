// The sentence in hand, in a round or in a note, and what may be done to it next. It has no marks.
//
// The saved layout keeps it in two shapes: a Drill has `stage`, and a Note has `is_locked`. So each
// gives a Work, asks that whether a step may be taken, and then writes the step in its own shape.
import ./exercise { Attempt, Exercise }
import ./market { Cell }
import ./picks { Picks }

// `earlier` has the answers to a note's earlier sentences, which its sum may use.
// `will_be_carried` says that a later sentence's sum may use this one's answer.
pub data Work {
  exercise: Exercise,
  picks: Picks,
  is_locked: Bool,
  earlier: List<Attempt> = [],
  will_be_carried: Bool = false,
}

pub fn Work.can_toggle(self, cell: Cell) -> Bool { not @is_locked or not @picks.base.has(cell) }
pub fn Work.can_lock(self) -> Bool { not @is_locked and not @picks.base.is_empty() }
pub fn Work.can_take_figure(self) -> Bool { @is_locked and @picks.are_enough() }

// Until the base is locked, a click chooses a cell of the base. After that, it chooses another.
pub fn Work.picks_after(self, clicked: Cell) -> Picks {
  claim if @is_locked { identical(result.base, @picks.base) }
  claim every cell: Cell {
    is_clicked = cell == clicked
    if not @is_locked {
      result.base.has(cell) == (@picks.base.has(cell) != is_clicked)
    } else if not @picks.base.has(clicked) {
      result.others.has(cell) == (@picks.others.has(cell) != is_clicked)
    } else {
      identical(result, @picks)
    }
  }

  if not @can_toggle(clicked) { return @picks }
  var picks = @picks
  edit cells = if @is_locked { picks.others } else { picks.base }
  if cells.has(clicked) { cells.retain(cell => cell != clicked) } else { cells.push(clicked) }
  picks
}
