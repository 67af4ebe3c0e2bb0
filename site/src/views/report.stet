// The end of a round.
import fields
import extra/data_table
import ../rules/score { Answered, Score, Tally }
import ../session
import ../words/sentence
import ./note_offer { NoteOffer }
import ./tick { Tick }

pub view Report() {
  live drill = session.drill
  live score = Score.of(@drill.answers)

  <main class="report">
    <header tabindex="-1" autofocus>
      <h2 class="eyebrow">"End of round {@drill.round_number()}"</h2>
      <p class="summary">{summary(@drill.answers)}</p>
    </header>
    <Tallies score={@score} earlier={@drill.last_round()}/>
    <p class="notes">{about_notes(@drill.conclusions)}</p>
    <AnswerTable answers={@drill.answers}/>
    // They're at the foot, where a double click on the last table's Next can't reach them.
    <div class="row">
      <button class="primary" on.click={session.start_next_round()}>
        "Start round {@drill.round_number() + 1}"
      </button>
      <NoteOffer/>
    </div>
  </main>
}

fn summary(answers: [Answered]) -> Text {
  wrong = answers.count(answer => not answer.has_right_figure())
  if wrong == 0 { return "Every one of your figures was fit to publish." }
  "{wrong} of your {answers.size} figures would have needed a correction."
}

fn about_notes(conclusions: Tally) -> Text {
  if conclusions.out_of == 0 { return "You haven’t checked a merger note yet." }
  "Of all your merger notes, {conclusions.text()} had the right conclusion."
}

pub view Tallies(score: Score, earlier: Score? = none) {
  <div class="tallies">
    for i, (name, tally) in score.by_name() key i {
      <TallyCard name={name} tally={tally} earlier={earlier?.by_name()[i].1}/>
    }
  </div>
}

view TallyCard(name: Str, tally: Tally, earlier: Tally?) {
  <section class="sheet">
    <h3 class="eyebrow">{name}</h3>
    <p class="tally">{tally.text()}</p>
    if earlier is some(last) { <small class="muted">"Last round: {last.text()}"</small> }
  </section>
}

data AnswerLine { index: Size }
AnswerLine is fields.Fields

table Heading | label: Str {
  sentence    | "The true sentence"
  figure      | "Your figure"
  cells       | "Cells"
  arithmetic  | "Arithmetic"
  verdict     | "Verdict"
}

fn column_for(heading: Heading) -> data_table.Column {
  cell_class: HtmlName? = if heading is :sentence | :figure { "wrap" } else { none }
  data_table.column(heading.name, heading.label, cell_class: cell_class, has_data: false)
}

view AnswerTable(answers: List<Answered>) {
  live columns = Heading.all.map(column_for)
  live table = data_table.table(
    List.filled_by(answers.size, index => AnswerLine { index }),
    line => "{line.index}",
    @columns,
  )

  <section class="sheet answers">
    <data_table.Table table={@table} label="This round’s answers">
      view cell(line, field) {
        if answers.get(line.index) is some(answer) and Heading.from_name(field) is some(heading) {
          <AnswerCell answer={answer} heading={heading}/>
        }
      }
    </data_table.Table>
  </section>
}

view AnswerCell(answer: Answered, heading: Heading) {
  marks = answer.marks()

  match heading {
    :sentence => <span class="true-sentence">
      {sentence.with_figure(answer.exercise, answer.right_figure()).text()}
    </span>
    :figure => <div class="typed" class.wrong={not answer.has_right_figure()}>
      <b>{sentence.short_text(answer.attempt.figure, answer.exercise.question.measure)}</b>
      for slip in answer.slips() { <small>{slip.title}</small> }
    </div>
    :cells => <Tick is_right={marks.cells} label={heading.label}/>
    :arithmetic => <Tick is_right={marks.arithmetic} label={heading.label}/>
    :verdict => if marks.verdict is some(is_right) {
      <Tick is_right={is_right} label={heading.label}/>
    } else {
      "–"
    }
  }
}
