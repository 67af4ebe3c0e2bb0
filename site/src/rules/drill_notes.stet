// Opens, concludes and closes a merger note. Its sentences are worked by the round's own steps,
// which hand them on to note.stet.
part of drill

pub fn Drill.start_note(edit self) {
  claim if (old @note) is none and (old @stage) is :marked | :round_over {
    @note is some(note)
      and is_well_set(note.paragraph)
      and identical(self, Drill { ..old self, note: Note(note.paragraph) })
  } else {
    identical(self, old self)
  }

  // The tables count up through the seed's streams and the notes count down, so that a note makes
  // no difference to which table is next.
  var rng = random.stream(@seed, -1 - @conclusions.out_of)
  @start_note_on(invent_paragraph(edit rng))
}

pub fn Drill.start_note_on(edit self, paragraph: Paragraph) {
  if @note is none and @stage is :marked | :round_over { @note = Note(paragraph) }
}

pub fn Drill.conclude_note(edit self, conclusion: Conclusion) {
  // A note is counted once, and its own slips are recorded then.
  claim if old @note is some(was) and was.attempts.size == 4 and was.conclusion is none {
    is_right = conclusion == was.paragraph.merger.right_conclusion()
    @note?.review() is some(review)
      and @note?.conclusion == conclusion
      and @conclusions.out_of == old @conclusions.out_of + 1
      and @conclusions.right == old @conclusions.right + (if is_right { 1 } else { 0 })
      and has_learned_in_order(old @habits, review.answers, @habits)
  } else {
    identical(self, old self)
  }

  // Nobody is let off a slip by a note, or comes any nearer to that.
  claim every slip: Slip {
    @habits.passes(slip) <= (old @habits).passes(slip)
      and (@habits.is_watching(slip) or not (old @habits).is_watching(slip))
  }

  edit note = @note else return
  if not note.awaits_conclusion() { return }
  note.conclude(conclusion)
  review = note.review() else panic("it has just been concluded")
  learn_in_order(edit @habits, review.answers)
  @conclusions.out_of += 1
  if review.has_right_conclusion() { @conclusions.right += 1 }
}

pub fn Drill.close_note(edit self) {
  claim if (old @note)?.conclusion is none {
    identical(self, old self)
  } else {
    identical(self, Drill { ..old self, note: none })
  }

  if @note?.conclusion is not none { @note = none }
}
