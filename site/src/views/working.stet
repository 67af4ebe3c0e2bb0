// The calculation behind a wrong figure, and the one behind the right one.
import ../rules/calculation { Calculation }
import ../rules/market { Market }
import ../rules/method { right_calculation }
import ../rules/score { Answered }
import ../words/advice
import ../words/sentence { short_text }

pub view WrongWorking(answer: Answered) {
  live typed = short_text(answer.attempt.figure, answer.exercise.question.measure)

  <section class="sheet wrong-working">
    <h3 class="eyebrow">"How you may have got there"</h3>
    if answer.diagnosis() is some(found) {
      for slip in found.slips {
        <p><strong>"{slip.title}."</strong>" {advice.about_slip(slip)}"</p>
      }
      if found.slips.is_empty() {
        <p>"This calculation on the cells you clicked gives your figure."</p>
      }
      <Lines calculation={found.calculation} market={answer.exercise.market} figure={@typed}/>
    } else {
      <p>
        "None of the short calculations that were tried gives {@typed}. Check your sum against the working below."
      </p>
    }
  </section>
}

pub view RightWorking(answer: Answered) {
  exercise = answer.exercise

  <section class="sheet right-working">
    <h3 class="eyebrow">"The working"</h3>
    <p>{advice.about_base(exercise)}</p>
    <Lines
      calculation={right_calculation(exercise.question)}
      market={exercise.market}
      figure={short_text(answer.right_figure(), exercise.question.measure)}
    />
  </section>
}

view Lines(calculation: Calculation, market: Market, figure: Str) {
  <div class="lines">
    <ol>
      for line in calculation.steps(market) { <li>{line}</li> }
    </ol>
    <b>"→ {figure}"</b>
  </div>
}
