// The slips that someone has made, and which of them is due to be tried again. A habit is what
// README.md calls a recorded slip.
import json { Json }
import ./question { Measure }
import ./slip { Slip }

// The first trap is a blank to fill in, and the second is a draft that makes the same slip. The
// claims write 2, so that they'd catch a wrong constant.
pub const traps_to_pass = 2

// `measure` is where the slip was last made, and `traps_passed` counts from then.
pub data Habit { key slip: Slip, measure: Measure, times_made: Size = 1, traps_passed: Size = 0 }

pub fn Habit.is_cleared(self) -> Bool { @traps_passed >= traps_to_pass }

// The habits take turns at being tried, from the front of the queue.
pub type Habits { pub readonly queue: List<Habit> = [] }
  // No slip is listed twice.
  // allow(slow-guard): there are only 20 slips.
  claim every i, one in @queue {
    every j, another in @queue { i == j or one.slip != another.slip }
  }

pub Habits is Json

pub fn Habits.new() -> Habits { Habits {} }

// This is none for a slip that has never been made.
pub spec fn Habits.record_of(self, slip: Slip) -> Habit? {
  claim every habit in @queue {
    if habit.slip == slip { result == habit }
  }

  claim if result is some(habit) { habit.slip == slip and @queue.has(habit) }

  @queue.first_where(habit => habit.slip == slip)
}

pub spec fn Habits.passes(self, slip: Slip) -> Int { @record_of(slip)?.traps_passed else 0 }

// The slip has been made, and fewer than two of its traps have been passed since.
pub spec fn Habits.is_watching(self, slip: Slip) -> Bool {
  @record_of(slip) is some(habit) and habit.traps_passed < 2
}

// A new slip is tried next. One that keeps being made waits its turn, so as not to crowd out the
// rest.
pub fn Habits.note_slip(edit self, slip: Slip, measure: Measure) {
  // Its count of traps starts again, and no other slip's does.
  claim @record_of(slip) is some(habit)
    and habit.traps_passed == 0
    and habit.measure == measure
    and habit.times_made == ((old self).record_of(slip)?.times_made else 0) + 1
  claim every other: Slip {
    other == slip or @record_of(other) == (old self).record_of(other)
  }

  if @queue.find_where(habit => habit.slip == slip) is some(at) {
    @queue[at] = Habit { slip, measure, times_made: @queue[at].times_made + 1 }
  } else {
    @queue.insert(0, Habit { slip, measure })
  }
}

pub spec fn is_one_pass_on(was: Habit, now: Habit) -> Bool {
  now.traps_passed == was.traps_passed + 1
    and now == Habit { ..was, traps_passed: now.traps_passed }
}

pub fn Habits.note_trap_passed(edit self, slip: Slip) {
  claim match (old self).record_of(slip) {
    some(was) => @record_of(slip) is some(now) and is_one_pass_on(was, now)
    none => @record_of(slip) is none
  }

  // A trap counts only for the slip that it was shaped for.
  claim every other: Slip {
    other == slip or @record_of(other) == (old self).record_of(other)
  }

  for edit habit in @queue {
    if habit.slip == slip { habit.traps_passed += 1 }
  }
}

// Returns the habit to set a trap for, and sends it to the back of the queue.
pub fn Habits.take_turn(edit self) -> Habit? {
  claim (result is none) == (old @queue).all(habit => habit.is_cleared())
  claim if result is none {
    every slip: Slip { not @is_watching(slip) }
  }

  claim if result is some(habit) { @is_watching(habit.slip) and @record_of(habit.slip) == habit }

  // The first that's waiting goes, and then waits behind all the others.
  claim if (old @queue).find_where(habit => habit.traps_passed < 2) is some(at) {
    result == (old @queue)[at] and @queue == (old @queue).without(at) + [(old @queue)[at]]
  }

  claim every slip: Slip { @record_of(slip) == (old self).record_of(slip) }

  habit = @queue.remove(try @queue.find_where(other => not other.is_cleared()))
  @queue.push(habit)
  habit
}
