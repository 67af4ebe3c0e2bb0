// A merger note that's being checked. As in a round, a step at the wrong time does nothing.
// The claims about its steps write 4 for `sentence_count`, so that they'd catch a wrong constant.
import json { Json }
import ./exercise { Attempt, Verdict }
import ./figure { Figure }
import ./fraction { Fraction }
import ./market { Cell }
import ./merger { Conclusion, Merger }
import ./paragraph { Paragraph, Position, sentence_count }
import ./picks { Picks }
import ./score { Answered }
import ./work { Work }

pub type Note {
  pub readonly paragraph: Paragraph,
  // These are the first sentences' answers. They aren't marked until there's a conclusion.
  pub readonly attempts: List<Attempt> = [],
  pub readonly picks: Picks = Picks {},
  // A Drill keeps this in its `stage`. work.stet says why there are both.
  pub readonly is_locked: Bool = false,
  pub readonly conclusion: Conclusion? = none,
}
  claim @attempts.size <= sentence_count
  claim @conclusion is none or @attempts.size == sentence_count
  claim every pub method { @carries_on_from(old self) }

// It has the same paragraph, the same earlier answers and any conclusion that was given. Until its
// sentence is answered, a base that was locked is still locked, and unchanged.
pub spec fn Note.carries_on_from(self, was: Note) -> Bool {
  identical(@paragraph, was.paragraph)
    and @attempts.size >= was.attempts.size
    and identical(@attempts[..was.attempts.size], was.attempts[..])
    and (was.conclusion is none or @conclusion == was.conclusion)
    and if was.is_locked and @attempts.size == was.attempts.size {
      @is_locked and identical(@picks.base, was.picks.base)
    }
}

pub Note is Json

pub fn Note.new(paragraph: Paragraph) -> Note { Note { paragraph } }

// The sentence that's being worked, which is none once they've all been answered.
pub fn Note.position(self) -> Position? { Position.of(@attempts.size) }

pub fn Note.work(self) -> Work? {
  Work {
    exercise: @paragraph.exercise(try @position()),
    picks: @picks,
    is_locked: @is_locked,
    earlier: @attempts,
    will_be_carried: @attempts.size + 1 < sentence_count,
  }
}

pub fn Note.toggle(edit self, cell: Cell) {
  claim identical(self, Note { ..old self, picks: @picks })
  claim identical(@picks, (old self).work()?.picks_after(cell) else old @picks)

  if @work() is some(work) { @picks = work.picks_after(cell) }
}

pub fn Note.lock_base(edit self) {
  claim identical(self, Note {
    ..old self,
    is_locked: old @is_locked or (@attempts.size < 4 and not @picks.base.is_empty()),
  })

  if @work() is some(work) and work.can_lock() { @is_locked = true }
}

pub fn Note.submit(edit self, figure: Figure, verdict: Verdict?, unrounded: Fraction?) {
  // No figure is taken before its own base is locked, and the next sentence starts clean.
  claim if old @is_locked and (old @picks).are_enough() and old @attempts.size < 4 {
    identical(
      @attempts,
      old @attempts + [Attempt { picks: old @picks, figure, verdict, unrounded }],
    )
      and @picks == Picks {}
      and not @is_locked
      and @conclusion is none
  } else {
    identical(self, old self)
  }

  work = @work() else return
  if not work.can_take_figure() { return }
  @attempts.push(Attempt { picks: @picks, figure, verdict, unrounded })
  @picks = Picks {}
  @is_locked = false
}

pub fn Note.awaits_conclusion(self) -> Bool { @position() is none and @conclusion is none }

pub fn Note.conclude(edit self, conclusion: Conclusion) {
  claim if old @attempts.size == 4 and old @conclusion is none {
    identical(self, Note { ..old self, conclusion })
  } else {
    identical(self, old self)
  }

  if @awaits_conclusion() { @conclusion = conclusion }
}

// What a finished note is marked by. `conclusion` is the one that was given.
pub data Review { merger: Merger, answers: List<Answered>, conclusion: Conclusion }

pub fn Review.has_right_conclusion(self) -> Bool { @conclusion == @merger.right_conclusion() }

pub fn Note.review(self) -> Review? {
  // There's nothing to mark until the conclusion is given.
  claim (result is none) == (@conclusion is none)

  // Then each answer is marked against its own sentence, as on a table that wasn't shaped.
  claim if result is some(review) {
    identical(review.merger, @paragraph.merger)
      and review.conclusion == @conclusion
      and review.answers.size == 4
      and every position in 0..4 {
        identical(review.answers[position], Answered {
          exercise: @paragraph.exercise(position),
          attempt: @attempts[position],
          trap: none,
        })
      }
  }

  conclusion = try @conclusion
  answers = List.filled_by(sentence_count, position => {
    Answered { exercise: @paragraph.exercise(position), attempt: @attempts[position] }
  })

  Review { merger: @paragraph.merger, answers, conclusion }
}
