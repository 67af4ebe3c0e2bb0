import ../rules/drill { round_size }
import ../rules/score { Score }
import ../session
import ./help { HelpButtons }

pub view Masthead() {
  live score = Score.of(session.drill.answers)

  <header class="masthead">
    <h1>"Percent of " <mark>"what?"</mark></h1>
    <Progress/>
    <dl class="scores">
      for (name, tally) in @score.by_name() key name {
        <div><dt>{name}</dt><dd>{tally.text()}</dd></div>
      }
    </dl>
    <HelpButtons/>
  </header>
}

view Progress() {
  live drill = session.drill

  <div class="progress">
    <p>"Round {@drill.round_number()} · Table {@drill.table_number()} of {round_size}"</p>
    <div class="pips" aria-hidden="true">
      for i in 0..round_size {
        is_full = @drill.answers.get(i)?.marks().are_full()
        <span
          class.full={is_full == true}
          class.short={is_full == false}
          class.current={i + 1 == @drill.table_number()}
        ></span>
      }
    </div>
  </div>
}
