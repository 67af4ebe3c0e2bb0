// A merger note once it has its conclusion, with all its marks.
import icons { Icon }
import ../rules/note { Review }
import ../rules/paragraph { sentence_count }
import ../rules/score { Answered, Score }
import ../session
import ../words/merger_words
import ../words/sentence
import ./base_chart { BaseChart }
import ./claim_card { Proofread }
import ./feedback { MarkList }
import ./report { Tallies }
import ./sales_table { SalesTable }
import ./tick { Tick }
import ./working { DraftWorking, RightWorking, WrongWorking }

pub view NoteReview(review: Review) {
  live drill = session.drill

  <main class="review">
    <header tabindex="-1" autofocus>
      <h2 class="eyebrow">"The corrected note"</h2>
      <p class="paragraph">
        for position, answer in review.answers key position {
          if answer.exercise.right_verdict() == :stands {
            {sentence.as_set(answer.exercise).text()}
          } else {
            <ins>{sentence.with_figure(answer.exercise, answer.right_figure()).text()}</ins>
          }
          " "
        }
      </p>
    </header>
    <ConclusionMark review={review}/>
    <Tallies score={Score.of(review.answers)}/>
    for position, answer in review.answers key position {
      <MarkedSentence number={position + 1} answer={answer}/>
    }
    // It's at the foot, where a double click on a conclusion can't reach it.
    <button class="primary" on.click={session.close_note()}>
      <Icon name={icons.arrow_left}/>
      if @drill.stage == :round_over {
        "Back to the report"
      } else {
        "Back to table {@drill.table_number()}"
      }
    </button>
  </main>
}

view ConclusionMark(review: Review) {
  <section class="sheet conclusion">
    <Tick is_right={review.has_right_conclusion()} label="Conclusion"/>
    <div>
      <h2>{merger_words.about_conclusion(review)}</h2>
      <ul>
        for line in merger_words.deciding_figures(review.merger) { <li>{line}</li> }
      </ul>
      <small class="muted">{merger_words.rule}</small>
    </div>
  </section>
}

view MarkedSentence(number: Int, answer: Answered) {
  <section class="desk marked-sentence">
    <header>
      <h2 class="eyebrow">"Sentence {number} of {sentence_count}"</h2>
      <Proofread answer={answer}/>
    </header>
    <div class="evidence">
      // It's the same table each time, so it's folded away unless it has cells to correct.
      <details open={not answer.marks().cells}>
        <summary>"Your cells in the table"</summary>
        <SalesTable market={answer.exercise.market} answer={copy answer}/>
      </details>
      <BaseChart answer={answer}/>
    </div>
    <div class="evidence remarks">
      <MarkList answer={answer}/>
      if not answer.has_right_figure() { <WrongWorking answer={answer}/> }
      <DraftWorking exercise={answer.exercise}/>
      <RightWorking answer={answer}/>
    </div>
  </section>
}
