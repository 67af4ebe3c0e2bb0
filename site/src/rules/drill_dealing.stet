// Deals the round's next table, which is a trap if one is due, and otherwise comes from the deck.
part of drill

// A new table starts clean. If it's called a trap, it is one, for a slip that isn't yet cleared,
// and the table before it wasn't. It asks the kind of question that the slip was last made in. Any
// other table is fair.
spec fn is_dealt_after(before: Drill, drill: Drill) -> Bool {
  drill.stage == :choosing_base
    and drill.picks == Picks {}
    and drill.dealt == before.dealt + 1
    and if drill.trap is some(slip) {
      is_trap_for(drill.exercise, slip)
        and before.habits.is_watching(slip)
        and before.trap is none
        and before.habits.record_of(slip) is some(habit)
        and drill.exercise.question.measure
          == if slip.is_rounding() { :share_growth } else { habit.measure }
    } else {
      is_fair(drill.exercise)
    }
}

// The next table should be a trap, since this one isn't and a slip is waiting.
spec fn Drill.owes_a_trap(self) -> Bool {
  @trap is none and any slip: Slip { @habits.is_watching(slip) }
}

// While there's a habit to clear, every other table is a trap.
fn Drill.deal(edit self) {
  proved require @note is none
  claim is_dealt_after(old self, self)

  // A trap that's due is set, unless the search for its table gave up.
  claim if (old self).owes_a_trap() { @trap is not none or invent_trap returned none }

  var rng = random.stream(@seed, @dealt)
  @dealt += 1
  @picks = Picks {}
  @stage = :choosing_base
  follows_trap = @trap.take() is not none
  if not follows_trap { @try_trap(edit rng) }
  if @trap is none { @exercise = draw_from(edit @deck, edit rng) }
}

fn Drill.try_trap(edit self, edit rng: Rng) {
  habit = @habits.take_turn() else return
  measure = measure_to_expose(habit.slip, habit.measure)
  @exercise =
    invent_trap(edit rng, habit.slip, measure, as_draft: habit.traps_passed > 0) else return
  @trap = habit.slip
}

// Blanks and drafts alternate.
fn draw_from(edit deck: List<Measure>, edit rng: Rng) -> Exercise {
  if deck.is_empty() { deck = rng.sample(Measure.all, Measure.all.size) }
  measure = deck.remove(0)
  if deck.size % 2 == 1 { invent_draft(edit rng, measure) } else { invent_blank(edit rng, measure) }
}
