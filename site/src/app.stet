import site
import widgets/dialog
import ./session
import ./views/base_chart { BaseChart }
import ./views/claim_card { ClaimCard }
import ./views/feedback { Feedback }
import ./views/masthead { Masthead }
import ./views/note_desk { NoteDesk }
import ./views/note_review { NoteReview }
import ./views/report { Report }
import ./views/sales_table { SalesTable }
import ./views/steps { Steps }
import ./views/watch_list { WatchList }

const config = site.Config { base: "./" }

claim before session.start_over() { dialog.confirm returned true }

view Page() {
  <div class="page">
    <Masthead/>
    if session.drill.note?.review() is some(review) {
      <NoteReview review={review}/>
    } else if session.drill.note is some(note) {
      <NoteDesk note={note} key={(session.drill.seed, note.attempts.size)}/>
    } else if session.drill.stage == :round_over {
      <Report/>
    } else {
      <Desk key={(session.drill.seed, session.drill.dealt)}/>
    }
    <WatchList/>
  </div>
}

view Desk() {
  live answer = session.drill.marked_answer()
  live work = session.drill.work()

  <main class="desk">
    <ClaimCard exercise={session.drill.exercise} answer={@answer}/>
    <div class="evidence">
      <SalesTable market={session.drill.exercise.market} work={@work} answer={@answer}/>
      if @answer is some(answer) { <BaseChart answer={answer}/> }
    </div>
    if @answer is some(answer) {
      <Feedback answer={answer}/>
    } else if @work is some(work) {
      <Steps work={work}/>
    }
  </main>
}
