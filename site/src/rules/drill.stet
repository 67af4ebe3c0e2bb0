// The whole state of the drill, and the steps of a round. A step that comes at the wrong stage does
// nothing, so a double click or a second tab can't skip an exercise or score one twice.
import json { Json }
import random { Rng }
import ./exercise { Attempt, Exercise, Verdict }
import ./figure { Figure, is_nearest }
import ./fraction { Fraction }
import ./habits { Habits }
import ./invent { invent_blank, invent_draft, is_fair }
import ./invent_paragraph { invent_paragraph, is_well_set }
import ./learning { has_learned, has_learned_in_order, learn_from, learn_in_order }
import ./market { Cell }
import ./merger { Conclusion }
import ./note { Note }
import ./paragraph { Paragraph }
import ./picks { Picks }
import ./question { Measure }
import ./score { Answered, Score, Tally }
import ./slip { Slip }
import ./trap { invent_trap, is_trap_for, measure_to_expose }
import ./work { Work }

// These write Drill's fields, so they're parts of this module, and its claims cover them.
part drill_dealing
part drill_notes

// The claims write 10 for this, and 4 for a note's sentences, so that they'd catch a wrong
// constant.
pub const round_size = 10

// The first two say what a Note's `is_locked` does. work.stet says why there are both.
pub type Stage = choosing_base | calculating | marked | round_over

pub type Drill {
  pub readonly seed: u32,
  // How many exercises have been set, including this one.
  pub readonly dealt: Size = 1,
  pub readonly exercise: Exercise,
  pub readonly stage: Stage = :choosing_base,
  pub readonly picks: Picks = Picks {},
  // This round's answers.
  pub readonly answers: List<Answered> = [],
  pub readonly earlier_rounds: List<Score> = [],
  pub readonly habits: Habits = Habits(),
  // The slip that this exercise was shaped for, which is kept back until it's answered.
  trap: Slip? = none,
  // The measures still to be asked before any is repeated.
  deck: List<Measure>,
  // While a merger note is open, the round waits behind it.
  pub readonly note: Note? = none,
  // The conclusions of all the notes so far.
  pub readonly conclusions: Tally = Tally { right: 0, out_of: 0 },
}
  claim @note is none or @stage is :marked | :round_over
  // Only an answer or a note's conclusion changes what's known of a slip, so the end of a round
  // forgets none.
  claim every method except [submit, conclude_note] {
    every slip: Slip { @habits.record_of(slip) == (old @habits).record_of(slip) }
  }
  // Until a table is marked, no step can swap it for another, or unlock or change a locked base.
  claim every pub method {
    if old @stage is :choosing_base | :calculating {
      identical(@exercise, old @exercise) and @trap == old @trap
    }
  }
  claim every pub method {
    if old @stage == :calculating {
      @stage is :calculating | :marked and identical(@picks.base, old @picks.base)
    }
  }
  // Nothing that's done in a note touches the round.
  claim every pub method {
    if old @note is not none {
      identical(self, Drill { ..old self, note: @note, habits: @habits, conclusions: @conclusions })
    }
  }
  // Until a note has its conclusion, no step can leave it or take any of it back, and nothing is
  // recorded.
  claim every pub method {
    if old @note is some(was) and was.conclusion is none {
      @note is some(now)
        and now.carries_on_from(was)
        and (now.conclusion is not none or identical(self, Drill { ..old self, note: @note }))
    }
  }
  claim every method except [conclude_note] { @conclusions == old @conclusions }

pub Drill is Json

pub fn Drill.new(seed: u32) -> Drill {
  claim is_fair(result.exercise)

  var rng = random.stream(seed, 0)
  Drill.starting_with(invent_blank(edit rng, :growth), seed)
}

pub fn Drill.starting_with(exercise: Exercise, seed: u32) -> Drill {
  Drill {
    seed,
    exercise,
    deck: Measure.all.filter(measure => measure != exercise.question.measure),
  }
}

pub fn Drill.round_number(self) -> Int { @earlier_rounds.size + 1 }
pub fn Drill.last_round(self) -> Score? { @earlier_rounds.last() }

pub fn Drill.table_number(self) -> Int {
  if @stage is :marked | :round_over { @answers.size } else { @answers.size + 1 }
}

// This is none unless a sentence is waiting for its answer.
pub fn Drill.work(self) -> Work? {
  // A sum is offered all of its own note's earlier answers, and no others.
  claim if result is some(work) {
    if @note is some(note) {
      identical(work.earlier, note.attempts)
    } else {
      work.earlier.is_empty()
    }
  }

  if @note is some(note) { return note.work() }
  if @stage is :marked | :round_over { return none }
  Work { exercise: @exercise, picks: @picks, is_locked: @stage == :calculating }
}

pub fn Drill.toggle(edit self, cell: Cell) {
  claim if old @stage != :choosing_base { identical(@picks.base, old @picks.base) }
  claim if old @note is none { identical(self, Drill { ..old self, picks: @picks }) }
  claim every other: Cell {
    is_clicked = other == cell
    if old @stage == :choosing_base {
      @picks.base.has(other) == ((old @picks.base).has(other) != is_clicked)
    } else if old @stage == :calculating and not @picks.base.has(cell) {
      @picks.others.has(other) == ((old @picks.others).has(other) != is_clicked)
    } else {
      identical(@picks, old @picks)
    }
  }

  if edit @note is some(note) { return note.toggle(cell) }
  if @work() is some(work) { @picks = work.picks_after(cell) }
}

pub fn Drill.lock_base(edit self) {
  claim if old @note is none and old @stage != :choosing_base { identical(self, old self) }
  claim if old @note is none { identical(self, Drill { ..old self, stage: @stage }) }
  claim if old @stage == :choosing_base {
    @stage == if @picks.base.is_empty() { :choosing_base } else { :calculating }
  }

  if edit @note is some(note) { return note.lock_base() }
  if @work() is some(work) and work.can_lock() { @stage = :calculating }
}

pub fn Drill.submit(edit self, figure: Figure, verdict: Verdict?, unrounded: Fraction? = none) {
  // No figure is taken before the base is locked, and none is taken twice.
  claim if old @note is none and old @stage != :calculating { identical(self, old self) }
  claim if old @stage == :calculating and (old @picks).are_enough() {
    @stage == :marked and @answers.size == old @answers.size + 1
  }

  // The answer that's kept, and learned from, is this one to the table that's showing.
  spec given = Answered {
    exercise: old @exercise,
    attempt: Attempt { picks: old @picks, figure, verdict },
    trap: old @trap,
  }

  claim if old @note is not none {
    identical(self, Drill { ..old self, note: @note })
  } else if @stage == old @stage {
    identical(self, old self)
  } else {
    identical(@answers, old @answers + [given]) and has_learned(old @habits, given, @habits)
  }

  // A note that's ready for an answer keeps this one as it was given, after its earlier ones.
  claim if old @note is some(was)
      and was.is_locked
      and was.picks.are_enough()
      and was.attempts.size < 4 {
    @note is some(now)
      and identical(
        now.attempts,
        was.attempts + [Attempt { picks: was.picks, figure, verdict, unrounded }],
      )
  }

  // Nobody is let off a slip, or comes any nearer to that, but by full marks on a table that was
  // shaped for it.
  claim every slip: Slip {
    is_let_off = (old @habits).is_watching(slip) and not @habits.is_watching(slip)
    if is_let_off or @habits.passes(slip) > (old @habits).passes(slip) {
      @trap == slip
        and given.marks().are_full()
        and is_nearest(figure, @exercise.question.answer(@exercise.market))
    }
  }

  if edit @note is some(note) { return note.submit(figure, verdict, unrounded) }
  work = @work() else return
  if not work.can_take_figure() { return }
  answer = Answered {
    exercise: @exercise,
    attempt: Attempt { picks: @picks, figure, verdict },
    trap: @trap,
  }

  learn_from(edit @habits, answer)
  @answers.push(answer)
  @stage = :marked
}

// The answer to the exercise that's showing, once there is one.
pub fn Drill.marked_answer(self) -> Answered? {
  if @stage == :marked and @note is none { @answers.last() } else { none }
}

pub fn Drill.go_on(edit self) {
  spec can_go_on = old @stage == :marked and old @note is none
  claim if not can_go_on { identical(self, old self) }
  claim identical(@answers, old @answers) and identical(@earlier_rounds, old @earlier_rounds)
  claim if can_go_on {
    if @answers.size < 10 {
      is_dealt_after(old self, self)
    } else {
      identical(self, Drill { ..old self, stage: :round_over })
    }
  }

  claim if can_go_on and @answers.size < 10 and (old self).owes_a_trap() {
    @trap is not none or invent_trap returned none
  }

  if @stage != :marked or @note is not none { return }
  if @answers.size >= round_size { @stage = :round_over } else { @deal() }
}

pub fn Drill.start_next_round(edit self) {
  spec can_start = old @stage == :round_over and old @note is none
  claim if not can_start { identical(self, old self) }
  claim if can_start {
    is_dealt_after(old self, self)
      and @answers.is_empty()
      and @earlier_rounds == old @earlier_rounds + [Score.of(old @answers)]
  }

  claim if can_start and (old self).owes_a_trap() { @trap is not none or invent_trap returned none }

  if @stage != :round_over or @note is not none { return }
  @earlier_rounds.push(Score.of(@answers))
  @answers.clear()
  @deal()
}
