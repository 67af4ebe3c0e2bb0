// What an answer does to the record of someone's slips: a slip that's made starts its count again,
// and full marks on a trap add one to it.
import ./figure { is_nearest }
import ./habits { Habits, is_one_pass_on }
import ./score { Answered }
import ./slip { Slip }

spec fn is_faultless(answer: Answered) -> Bool {
  Answered { exercise, attempt, .. } = answer
  attempt.picks.are_sound(exercise.question)
    and is_nearest(attempt.figure, exercise.question.answer(exercise.market))
    and (exercise.draft is none or attempt.verdict == exercise.right_verdict())
}

pub spec fn has_learned(before: Habits, answer: Answered, after: Habits) -> Bool {
  every slip: Slip {
    now = after.record_of(slip)
    if answer.slips().has(slip) {
      now is some(habit)
        and habit.traps_passed == 0
        and habit.measure == answer.exercise.question.measure
    } else if answer.trap == slip and is_faultless(answer) and before.record_of(slip) is some(was) {
      now is some(habit) and is_one_pass_on(was, habit)
    } else {
      now == before.record_of(slip)
    }
  }
}

pub fn learn_from(edit habits: Habits, answer: Answered) {
  claim has_learned(old habits, answer, habits)

  (slips, measure) = (answer.slips(), answer.exercise.question.measure)
  for at, slip in slips {
    invariant every other: Slip {
      if slips[..at].has(other) {
        habits.record_of(other) is some(habit)
          and habit.traps_passed == 0
          and habit.measure == measure
      } else {
        habits.record_of(other) == (old habits).record_of(other)
      }
    }

    habits.note_slip(slip, measure)
  }

  has_full_marks = answer.marks().are_full()

  // So the pass below never lands on a slip that this answer made.
  prove has_full_marks == is_faultless(answer) and (slips.is_empty() or not has_full_marks)
  if answer.trap is some(slip) and has_full_marks { habits.note_trap_passed(slip) }
}

// A slip that was made starts its count again, in the last kind of sentence that it was made in. No
// other changes.
pub spec fn has_learned_in_order(before: Habits, answers: [Answered], after: Habits) -> Bool {
  every slip: Slip {
    now = after.record_of(slip)
    (now == before.record_of(slip) or any answer in answers { answer.slips().has(slip) })
      and every at, answer in answers {
        if answer.slips().has(slip) {
          now is some(habit)
            and habit.traps_passed == 0
            and (habit.measure == answer.exercise.question.measure
              or any later in at + 1..answers.size { answers[later].slips().has(slip) })
        }
      }
  }
}

pub fn learn_in_order(edit habits: Habits, answers: [Answered]) {
  proved require answers.all(answer => answer.trap is none)
  claim has_learned_in_order(old habits, answers, habits)

  for at, answer in answers {
    invariant has_learned_in_order(old habits, answers[..at], habits)

    learn_from(edit habits, answer)
  }
}
