import ../rules/exercise { Exercise }
import ../rules/score { Answered }
import ../words/sentence { Sentence }

pub view ClaimCard(exercise: Exercise, answer: Answered?) {
  <section class="claim-card" tabindex="-1" autofocus={answer is none}>
    <h2 class="eyebrow">
      if exercise.draft is none {
        "Fill in this sentence"
      } else {
        "A colleague drafted this. Is it right?"
      }
    </h2>
    if answer is some(marked) {
      <Proofread answer={marked}/>
    } else {
      <p class="claim"><SentenceText sentence={sentence.as_set(exercise)}/></p>
    }
  </section>
}

// The sentence as it was written, which is struck out and corrected if it's false.
pub view Proofread(answer: Answered) {
  exercise = answer.exercise
  (written, is_true) = if exercise.draft is none {
    (sentence.with_figure(exercise, answer.attempt.figure), answer.has_right_figure())
  } else {
    (sentence.as_set(exercise), exercise.right_verdict() == :stands)
  }

  if not is_true {
    <p class="claim"><del><SentenceText sentence={written}/></del></p>
  }
  <p class="claim corrected">
    <SentenceText
      sentence={
        if is_true { written } else { sentence.with_figure(exercise, answer.right_figure()) }
      }
    />
  </p>
}

view SentenceText(sentence: Sentence) {
  {sentence.before} <strong>{sentence.amount}</strong> {sentence.after}
}
