// The slips that someone has made, and which of them is due to be tried again.
import ./question { Measure }
import ./slip { Slip }

// The first trap is a blank to fill in, and the second is a draft that makes the same slip.
pub const traps_to_pass = 2

// `measure` is where the slip was last made, and `traps_passed` counts from then.
pub data Habit { key slip: Slip, measure: Measure, times_made: Size = 1, traps_passed: Size = 0 }

pub fn Habit.is_cleared(self) -> Bool { @traps_passed >= traps_to_pass }

// The habits take turns at being tried, from the front of the queue.
pub data Habits { queue: List<Habit> = [] }

// A new slip is tried next. One that keeps being made waits its turn, so as not to crowd out the
// rest.
pub fn Habits.note_slip(edit self, slip: Slip, measure: Measure) {
  claim any habit in @queue { habit.slip == slip and not habit.is_cleared() }

  if @queue.find_where(habit => habit.slip == slip) is some(at) {
    @queue[at] = Habit { slip, measure, times_made: @queue[at].times_made + 1 }
  } else {
    @queue.insert(0, Habit { slip, measure })
  }
}

pub fn Habits.note_trap_passed(edit self, slip: Slip) {
  for edit habit in @queue {
    if habit.slip == slip { habit.traps_passed += 1 }
  }
}

// Returns the habit to set a trap for, and sends it to the back of the queue.
pub fn Habits.take_turn(edit self) -> Habit? {
  claim (result is none) == (old @queue).all(habit => habit.is_cleared())

  habit = @queue.remove(try @queue.find_where(other => not other.is_cleared()))
  @queue.push(habit)
  habit
}
