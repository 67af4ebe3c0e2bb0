// What a reader would take away from a figure on one side or the other of a trap's line.
import ../rules/exercise { Exercise }
import ../rules/trap { DividingLine }
import ./sentence { Names }

pub fn takeaway(exercise: Exercise, line: DividingLine, is_above: Bool) -> Text {
  Names { firm, other, .. } = Names.of(exercise)
  match exercise.question.measure {
    :share => "{firm} {of_share(line, is_above)}"
    :combined_share => "{firm} and {other} together {of_share(line, is_above)}"
    :growth => "{firm}’s sales {of_change(line, is_above)}"
    :combined_growth => "their combined sales {of_change(line, is_above)}"
    :share_growth => "{firm}’s share {of_change(line, is_above)}"
    :share_points => "{firm} {of_points(line, is_above)}"
    :combined_points => "the pair {of_points(line, is_above)}"
    :comparison => "{firm} sold {of_comparison(line, is_above, other)}"
    :takeover if is_above => "the deal would more than double {firm}’s share"
    :takeover => "the deal would fall short of doubling {firm}’s share"
    :takeover_points => "the deal would add {of_addition(line, is_above)}"
  }
}

table of_share(line: DividingLine, is_above: Bool) -> Str {
  :whole | true  => "sold more than the whole market"
  :whole | false => "had only part of the market"
  _      | true  => "had most of the market"
  _      | false => "had less than half of the market"
}

table of_change(line: DividingLine, is_above: Bool) -> Str {
  :all_lost | true  => "stayed above zero"
  :all_lost | false => "fell to less than nothing"
  :whole    | true  => "more than doubled"
  :whole    | false => "fell short of doubling"
  _         | true  => "rose"
  _         | false => "fell"
}

table of_points(line: DividingLine, is_above: Bool) -> Str {
  :whole      | true  => "gained more than the whole market"
  :whole      | false => "has only part of the market"
  :ten_points | true  => "gained over a tenth of the market"
  :ten_points | false => "barely moved"
  _           | true  => "gained ground"
  _           | false => "lost ground"
}

table of_addition(line: DividingLine, is_above: Bool) -> Str {
  :whole | true  => "more than the whole market"
  :whole | false => "only part of the market"
  :half  | true  => "most of the market"
  :half  | false => "less than half of the market"
  _      | true  => "over a tenth of the market"
  _      | false => "under a tenth of the market"
}

fn of_comparison(line: DividingLine, is_above: Bool, rival: Str) -> Text {
  side = if is_above { "more" } else { "less" }
  match line {
    :all_lost => "{side} than nothing"
    :whole => "{side} than twice as much as {rival}"
    else => "{side} than {rival}"
  }
}
