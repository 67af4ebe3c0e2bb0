// A merger note while it's being worked. Nothing here is given a mark, or a true figure, to show.
import ../rules/merger { Conclusion }
import ../rules/note { Note }
import ../rules/paragraph { measure_at, sentence_count }
import ../session
import ../words/merger_words
import ../words/sentence { as_set, short_text }
import ./sales_table { SalesTable }
import ./steps { Steps }

pub view NoteDesk(note: Note) {
  live work = note.work()

  <main class="desk">
    <Draft note={note}/>
    <SalesTable market={note.paragraph.merger.market} work={@work}/>
    <div class="working-column">
      if not note.attempts.is_empty() { <EarlierFigures note={note}/> }
      if @work is some(work) {
        <Steps work={work} submit_label="Lock in this answer"/>
      } else {
        <ConclusionChoice/>
      }
    </div>
  </main>
}

view Draft(note: Note) {
  live current = note.position()

  <section class="draft" tabindex="-1" autofocus={@current is not none}>
    <h2 class="eyebrow">
      "Merger note · "
      if @current is some(position) {
        "Sentence {position + 1} of {sentence_count}"
      } else {
        "Conclusion"
      }
    </h2>
    <p class="paragraph">
      for position, exercise in note.paragraph.exercises() key position {
        written = as_set(exercise)
        <span aria-current={if @current == position { "step" } else { "false" }}>
          {written.before} <strong>{written.amount}</strong> {written.after}
        </span>
        " "
      }
    </p>
    <small class="muted">"Nothing is marked until you’ve given your conclusion."</small>
  </section>
}

view EarlierFigures(note: Note) {
  <section class="sheet earlier">
    <h2 class="eyebrow">"Your figures"</h2>
    <dl>
      for position, attempt in note.attempts key position {
        <div>
          <dt>{merger_words.subject_at(position)}</dt>
          <dd>{short_text(attempt.figure, measure_at(position))}</dd>
        </div>
      }
    </dl>
  </section>
}

view ConclusionChoice() {
  <section class="choice">
    <h2 tabindex="-1" autofocus>"What follows?"</h2>
    <p>{merger_words.rule}</p>
    <div class="row">
      for conclusion in Conclusion.all {
        // The second half of a double click on the last answer's button mustn't choose one.
        <button on.click={if event.click_count < 2 { session.conclude_note(conclusion) }}>
          {conclusion.label}
        </button>
      }
    </div>
  </section>
}
