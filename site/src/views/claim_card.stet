import ../rules/exercise { Exercise }
import ../words/sentence { Sentence }

pub view ClaimCard(exercise: Exercise) {
  <section class="claim-card">
    <h2 class="eyebrow">
      if exercise.draft is none {
        "Fill in this sentence"
      } else {
        "A colleague drafted this. Is it right?"
      }
    </h2>
    <p class="claim"><SentenceText sentence={sentence.as_set(exercise)}/></p>
  </section>
}

view SentenceText(sentence: Sentence) {
  {sentence.before} <strong>{sentence.amount}</strong> {sentence.after}
}
