// What a colleague wrote about a merger: four drafts about one table.
import ./exercise { Exercise }
import ./merger { Merger }
import ./question { Measure }

pub const sentence_count = 4

pub type Position = Int where 0 <= it < sentence_count

pub table measure_at(position: Position) -> Measure {
  0    => :combined_share
  1    => :combined_points
  2    => :takeover_points
  else => :takeover
}

pub data Paragraph { merger: Merger, drafts: List<Int> } where drafts.size == sentence_count

// Each sentence is an exercise like any other, so it keeps the rules of a single table.
pub fn Paragraph.exercise(self, position: Position) -> Exercise {
  Exercise {
    market: @merger.market,
    question: @merger.question(measure_at(position)),
    draft: @drafts[position],
  }
}

pub fn Paragraph.exercises(self) -> List<Exercise> {
  List.filled_by(sentence_count, position => @exercise(position))
}
