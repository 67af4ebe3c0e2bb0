import ../rules/carried { Carried, carry }
import ../rules/entry { Entry, Misreading, read_entry }
import ../rules/exercise { Verdict }
import ../rules/paragraph { measure_at }
import ../rules/question { Unit }
import ../rules/work { Work }
import ../session
import ../words/merger_words
import ../words/sentence

const operators: List<Text> = ["+", "−", "÷", "(", ")", "× 100"]

type Reading = read(Entry) | refused(Misreading)

fn reading_of(typed: Str, asked: Unit, carried: [Carried]) -> Reading {
  :read(read_entry(typed, asked, carried: carried) catch misreading { return :refused(misreading) })
}

pub view FigureForm(work: Work, submit_label: Str) {
  var typed = ""
  var verdict: Verdict? = none

  // Half a sum isn't a mistake, so nothing is complained of until they ask for a check.
  var has_tried = false

  live exercise = work.exercise
  live carried = carry(work.earlier)
  live reading = reading_of(@typed, @exercise.question.measure.unit(), @carried)
  live has_sum = @reading is :read(entry) and not entry.kind.restates_a_number()
  live problem = find_problem(work, @typed, @reading, @verdict)

  fn check() {
    @has_tried = true
    if @reading is :read(entry) and @problem is none {
      session.submit(entry.figure, @verdict, entry.unrounded)
    }
  }

  <form on.submit={check()}>
    <input
      aria-label="Your figure"
      aria-describedby="reading"
      placeholder="A figure, or the sum that gives it"
      autocomplete="off"
      value={edit @typed}
      on.input={@has_tried = false}
    />
    <Keypad
      work={work}
      carried={@carried}
      on.press={
        @typed = "{@typed} {value}".trim()
        @has_tried = false
      }
    />
    <div id="reading">
      <p>
        if @reading is :read(entry) {
          "That says: " <q>{sentence.with_figure(@exercise, entry.figure).text()}</q>
        } else {
          if not work.will_be_carried { "One decimal place is plenty. " }
          "Use a minus sign for a fall, or for less."
        }
      </p>
      if work.will_be_carried and not @has_sum {
        <p>"Give the sum if you’ll carry this answer, since a typed number is carried as typed."</p>
      }
    </div>
    if @exercise.draft is not none { <VerdictChoice verdict={edit @verdict}/> }
    <div class="row">
      <button class="primary">{submit_label}</button>
      if @has_tried and @problem is some(problem) { <p role="alert">{problem}</p> }
    </div>
  </form>
}

fn find_problem(work: Work, typed: Str, reading: Reading, verdict: Verdict?) -> Text? {
  if not work.can_take_figure() { return "Click the other cells that you used." }
  if typed.is_blank() { return "Type your figure." }
  if reading is :refused(misreading) { return misreading.message }
  lacks_verdict = work.exercise.draft is not none and verdict is none
  if lacks_verdict { "Say whether the draft is right." } else { none }
}

view Keypad(work: Work, carried: List<Carried>, on.press: Text) {
  <div class="keypad" role="group" aria-label="Keypad">
    for i, cell in work.picks.all() key i {
      number = "{work.exercise.market.at(cell)}"
      <button
        type="button"
        class={if work.picks.base.has(cell) { "base-key" } else { "part-key" }}
        on.click={on.press(number)}
      >
        {number}
      </button>
    }
    for operator in operators {
      <button type="button" on.click={on.press(operator)}>{operator}</button>
    }
    if not carried.is_empty() {
      <AnswerKeys carried={carried} on.press={on.press(value)}/>
    }
  </div>
}

view AnswerKeys(carried: List<Carried>, on.press: Text) {
  <div class="answer-keys">
    for position, answer in carried key position {
      <button type="button" on.click={on.press(answer.symbol)}>
        "{merger_words.subject_at(position)} "
        <b>{sentence.short_text(answer.figure, measure_at(position))}</b>
      </button>
    }
    <small>
      "These carry a sum in full, and a typed number as it was typed. They pick no cells. "
      "Still click every cell that this sentence rests on."
    </small>
  </div>
}

view VerdictChoice(edit verdict: Verdict?) {
  <div class="verdicts" role="radiogroup" aria-label="Your verdict">
    for choice in Verdict.all {
      <label>
        <input
          type="radio"
          name="verdict"
          checked={@verdict == choice}
          on.change={@verdict = choice}
        />
        if choice == :stands { "The draft is right" } else { "The draft is wrong" }
      </label>
    }
    <small>"A draft is right if it’s right to the nearest whole number."</small>
  </div>
}
