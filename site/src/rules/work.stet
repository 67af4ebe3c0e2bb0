// A sentence that's being worked, in a round or in a note. It has no marks.
import ./exercise { Attempt, Exercise }
import ./market { Cell }
import ./picks { Picks }

// `earlier` has the answers to a note's earlier sentences, which its sum may use.
// `will_be_carried` says that a later sentence's sum may use this one's answer.
pub data Work {
  exercise: Exercise,
  picks: Picks,
  is_locked: Bool,
  earlier: List<Attempt> = [],
  will_be_carried: Bool = false,
}

pub fn Work.can_toggle(self, cell: Cell) -> Bool { not @is_locked or not @picks.base.has(cell) }

// Until the base is locked, a click chooses a cell of the base. After that, it chooses another.
pub fn Work.picks_after(self, clicked: Cell) -> Picks {
  claim if @is_locked { identical(result.base, @picks.base) }
  claim every cell: Cell {
    is_clicked = cell == clicked
    if not @is_locked {
      result.base.has(cell) == (@picks.base.has(cell) != is_clicked)
    } else if not @picks.base.has(clicked) {
      result.others.has(cell) == (@picks.others.has(cell) != is_clicked)
    } else {
      identical(result, @picks)
    }
  }

  if not @can_toggle(clicked) { return @picks }
  var picks = @picks
  edit cells = if @is_locked { picks.others } else { picks.base }
  if cells.has(clicked) { cells.retain(cell => cell != clicked) } else { cells.push(clicked) }
  picks
}
