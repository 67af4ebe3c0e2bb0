// An exercise that has been answered, and the scores for a run of them.
import ./diagnosis { Diagnosis, diagnose, reproduces }
import ./exercise { Attempt, Exercise, Marks }
import ./figure { Figure, is_nearest }
import ./method { calculation_with }
import ./slip { Slip, slips_for }

// `trap` is the slip that the table was shaped for, if it was.
pub data Answered { exercise: Exercise, attempt: Attempt, trap: Slip? = none }

pub fn Answered.marks(self) -> Marks { @exercise.mark(@attempt) }
pub fn Answered.has_right_figure(self) -> Bool { @exercise.is_answered_by(@attempt.figure) }

// It has at least as many places as were typed, so that a wrong figure is seen to differ from it.
pub fn Answered.right_figure(self) -> Figure {
  claim is_nearest(result, @exercise.question.answer(@exercise.market))
  claim result.places >= @attempt.figure.places

  Figure.rounded(@exercise.question.answer(@exercise.market), max(1, @attempt.figure.places))
}

pub fn Answered.diagnosis(self) -> Diagnosis? {
  claim if result is some(found) {
    reproduces(found.calculation, @exercise.market, @attempt.figure)
  }

  diagnose(@exercise.market, @exercise.question, @attempt.picks, @attempt.figure, trap: @trap)
}

pub fn Answered.slips(self) -> List<Slip> {
  claim result.is_empty()
    or reproduces(calculation_with(@exercise.question, result), @exercise.market, @attempt.figure)
  claim if is_nearest(@attempt.figure, @exercise.question.answer(@exercise.market)) {
    result.is_empty()
  }

  // The slips that are recorded are the ones that are shown.
  claim if @diagnosis() is some(shown) { result == shown.slips } else { result.is_empty() }

  // Whoever falls into a trap is caught, whatever they clicked and however they rounded.
  claim if @trap is some(slip)
      and slips_for(@exercise.question.measure).has(slip)
      and reproduces(
        calculation_with(@exercise.question, [slip]),
        @exercise.market,
        @attempt.figure,
      )
      and not is_nearest(@attempt.figure, @exercise.question.answer(@exercise.market)) {
    result == [slip]
  }

  @diagnosis()?.slips else []
}

pub data Tally { right: Size, out_of: Size }

// The three are never added together.
pub data Score { cells: Tally, arithmetic: Tally, verdicts: Tally }

pub fn Score.of(answers: [Answered]) -> Score {
  claim result.cells.out_of == answers.size and result.arithmetic.out_of == answers.size
  claim result.cells.right == answers.count(answer => answer.marks().cells)
  claim result.arithmetic.right == answers.count(answer => answer.marks().arithmetic)
  claim result.verdicts.out_of == answers.count(answer => answer.marks().verdict is not none)
  claim result.verdicts.right == answers.count(answer => answer.marks().verdict == true)

  marks = answers.map(answer => answer.marks())
  Score {
    cells: tally(marks.map(mark => mark.cells)),
    arithmetic: tally(marks.map(mark => mark.arithmetic)),
    verdicts: tally_verdicts(marks),
  }
}

fn tally_verdicts(marks: [Marks]) -> Tally {
  Tally {
    right: marks.count(mark => mark.verdict == true),
    out_of: marks.count(mark => mark.verdict is not none),
  }
}

fn tally(marks: [Bool]) -> Tally {
  Tally { right: marks.count(is_right => is_right), out_of: marks.size }
}

pub fn Tally.text(self) -> Text {
  if @out_of == 0 { "–" } else { "{@right} of {@out_of}" }
}

pub fn Score.by_name(self) -> List<(Text, Tally)> {
  [("Cells", @cells), ("Arithmetic", @arithmetic), ("Verdicts", @verdicts)]
}
