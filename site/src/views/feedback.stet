// What's said about an answer once it has been marked.
import icons { Icon }
import ../rules/score { Answered }
import ../session
import ./tick { Tick }

pub view Feedback(answer: Answered) {
  live marks = answer.marks()

  <section class="feedback">
    <header>
      // The focus comes here and not to the button, so that a second Enter can't skip the marks.
      <h2 tabindex="-1" autofocus>{headline(answer)}</h2>
      <button class="primary" on.click={session.go_on()}>
        "Next"<Icon name={icons.arrow_right}/>
      </button>
    </header>
    <ul class="marks">
      <Mark title="Cells" is_right={@marks.cells}/>
      <Mark title="Arithmetic" is_right={@marks.arithmetic}/>
      if @marks.verdict is some(is_right) { <Mark title="Verdict" is_right={is_right}/> }
    </ul>
  </section>
}

fn headline(answer: Answered) -> Text {
  if answer.marks().are_full() { return "Ready to publish" }
  if answer.has_right_figure() {
    "The right figure, but look again"
  } else {
    "That figure would need a correction"
  }
}

view Mark(title: Str, is_right: Bool) {
  <li><Tick is_right={is_right} label={title}/><b>{title}</b></li>
}
