// What's said about an answer once it has been marked.
import icons { Icon }
import ../rules/score { Answered }
import ../session
import ../words/advice
import ./note_offer { NoteOffer }
import ./tick { Tick }
import ./trap_reveal { TrapReveal }
import ./working { RightWorking, WrongWorking }

pub view Feedback(answer: Answered) {
  <section class="feedback">
    <header>
      // The focus comes here and not to the button, so that a second Enter can't skip the marks.
      <h2 tabindex="-1" autofocus>{headline(answer)}</h2>
      <button class="primary" on.click={session.go_on()}>
        "Next"<Icon name={icons.arrow_right}/>
      </button>
    </header>
    <MarkList answer={answer}/>
    if answer.trap is some(slip) { <TrapReveal answer={answer} slip={slip}/> }
    if not answer.has_right_figure() { <WrongWorking answer={answer}/> }
    <RightWorking answer={answer}/>
    <div class="row"><NoteOffer/></div>
  </section>
}

pub view MarkList(answer: Answered) {
  live marks = answer.marks()

  <ul class="marks">
    <Mark title="Cells" is_right={@marks.cells} note={advice.about_cells(answer)}/>
    <Mark title="Arithmetic" is_right={@marks.arithmetic} note={advice.about_arithmetic(answer)}/>
    if @marks.verdict is some(is_right) {
      <Mark title="Verdict" is_right={is_right} note={advice.about_verdict(answer)}/>
    }
  </ul>
}

fn headline(answer: Answered) -> Text {
  if answer.marks().are_full() {
    return if answer.exercise.right_verdict() == :falls {
      "Well caught"
    } else {
      "Ready to publish"
    }
  }

  if answer.has_right_figure() {
    "The right figure, but look again"
  } else {
    "That figure would need a correction"
  }
}

view Mark(title: Str, is_right: Bool, note: Str) {
  <li><Tick is_right={is_right} label={title}/><span><b>"{title}."</b>" {note}"</span></li>
}
