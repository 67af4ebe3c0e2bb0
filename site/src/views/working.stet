// The calculation behind a wrong figure or a false draft, and the one behind the right one.
import ../rules/calculation { Calculation }
import ../rules/diagnosis { diagnose_draft }
import ../rules/exercise { Exercise }
import ../rules/figure { Figure }
import ../rules/market { Market }
import ../rules/method { right_calculation }
import ../rules/score { Answered }
import ../rules/slip { Slip }
import ../words/advice
import ../words/sentence { short_text }

pub view WrongWorking(answer: Answered) {
  live typed = short_text(answer.attempt.figure, answer.exercise.question.measure)

  <section class="sheet wrong-working">
    <h3 class="eyebrow">"How you may have got there"</h3>
    if answer.diagnosis() is some(found) {
      for slip in found.slips { <SlipAdvice slip={slip}/> }
      if found.slips.is_empty() {
        <p>"This calculation on the cells you clicked gives your figure."</p>
      }
      <Lines calculation={found.calculation} market={answer.exercise.market} figure={@typed}/>
    } else {
      <p>
        "None of the short calculations that were tried gives {@typed}. Check your sum against the working below."
      </p>
    }
  </section>
}

// This shows nothing if the draft is true.
pub view DraftWorking(exercise: Exercise) {
  found = diagnose_draft(exercise) else return
  drafted = short_text(Figure.whole(exercise.draft else return), exercise.question.measure)

  <section class="sheet draft-working">
    <h3 class="eyebrow">"Your colleague’s slip"</h3>
    for slip in found.slips { <SlipAdvice slip={slip}/> }
    <Lines calculation={found.calculation} market={exercise.market} figure={drafted}/>
  </section>
}

view SlipAdvice(slip: Slip) {
  <p><strong>"{slip.title}."</strong>" {advice.about_slip(slip)}"</p>
}

pub view RightWorking(answer: Answered) {
  exercise = answer.exercise

  <section class="sheet right-working">
    <h3 class="eyebrow">"The working"</h3>
    <p>{advice.about_base(exercise)}</p>
    <Lines
      calculation={right_calculation(exercise.question)}
      market={exercise.market}
      figure={short_text(answer.right_figure(), exercise.question.measure)}
    />
  </section>
}

view Lines(calculation: Calculation, market: Market, figure: Str) {
  <div class="lines">
    <ol>
      for line in calculation.steps(market) { <li>{line}</li> }
    </ol>
    <b>"→ {figure}"</b>
  </div>
}
