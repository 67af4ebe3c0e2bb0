// Owns up, once it's answered, that a table was shaped for a slip. The slip isn't named here, since
// it may not be what gave this figure.
import icons { Icon }
import ../rules/exercise { Marks }
import ../rules/score { Answered }
import ../rules/slip { Slip }
import ../rules/trap { outcome_of }
import ../words/sentence { short_text }
import ../words/takeaway { takeaway }

pub view TrapReveal(answer: Answered, slip: Slip) {
  exercise = answer.exercise
  outcome = outcome_of(slip, exercise) else return
  slipped = short_text(outcome.figure, exercise.question.measure)
  marks = answer.marks()

  <section class="trap-reveal">
    <h3 class="eyebrow">
      <Icon name={icons.crosshair}/>" This table was shaped around a slip of yours"
    </h3>
    <p>
      if answer.slips() == [slip] {
        "It caught you again. Your figure tells the reader that"
      } else if marks.are_full() {
        "You didn’t repeat it. It would have given {slipped}, telling the reader that"
      } else if answer.has_right_figure() {
        "Your figure is right, but this table didn’t count, because {what_was_wrong(marks)}. "
        "The slip it was shaped for would have given {slipped}, telling the reader that"
      } else {
        "By itself, that slip would have given {slipped}, telling the reader that"
      }
    </p>
    <blockquote>"{takeaway(exercise, outcome.line, outcome.is_above)}."</blockquote>
    <p>"In fact, {takeaway(exercise, outcome.line, not outcome.is_above)}."</p>
  </section>
}

// Says why a right figure didn't get full marks.
fn what_was_wrong(marks: Marks) -> Text {
  if marks.cells { return "your verdict was wrong" }
  if marks.verdict == false {
    "your cells and your verdict were wrong"
  } else {
    "your cells were wrong"
  }
}
