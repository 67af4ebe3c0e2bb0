// What the drill says about a base, a slip and a mark.
import ../rules/exercise { Exercise }
import ../rules/score { Answered }
import ../rules/slip { Slip }
import ./sentence { Names }

pub fn about_base(exercise: Exercise) -> Text {
  Names { firm, other, year, earlier, .. } = Names.of(exercise)
  match exercise.question.measure {
    :share => "The base is the whole market in {year}, including {firm}."
    :combined_share => "The base is the whole market in {year}, which already includes both firms."
    :growth => "The base is where {firm} started: its sales in {earlier}."
    :combined_growth =>
      "The base is where the pair started: both firms’ sales in {earlier}, added up."
    :share_growth => "The base is {firm}’s share in {earlier}: its sales over that year’s total."
    :share_points =>
      "Each share has its own year’s total as its base. Points are the gap between the two."
    :combined_points => "Each year’s total is the base for that year’s combined share. Points are the gap between the two."
    :comparison => "The base is what follows “than”: {other}’s sales in {year}."
    :takeover =>
      "The base is what {firm} has alone. A deal leaves the total as it is, so sales will do."
    :takeover_points =>
      "The base is the whole market in {year}. The deal adds {other}’s share of it."
  }
}

pub table about_slip(slip: Slip) -> Str {
  :points_for_percent                     => "That’s a gap in points. For a percentage, divide it by the share it’s measured from."
  :percent_for_points                     => "That’s the change relative to the old share. For points, just subtract."
  :wrong_end                              => "Divide by what you start from, or by what follows “than”."
  :sales_for_share                        => "That’s the change in sales. The market changed size too."
  :ratio_for_change                       => "That’s one as a percentage of the other. The difference is 100 less."
  :level_for_change                       => "That’s where the share ends up, and not how far it moves."
  :rates_added                            => "The two rates have different bases. Add the sales first."
  :averaged                               => "Treat the two as one firm, and add their sales first."
  :partner_left_out                       => "The sentence is about both firms, so add their sales first."
  :counted_twice                          => "The market total already includes both firms."
  :rivals_only                            => "A firm is part of its own market, so divide by the whole total."
  :market_as_base                         => "Growth is measured against a firm’s own earlier sales."
  :wrong_total or :later_total_twice      => "Divide each year’s sales by that same year’s total."
  :wrong_year                             => "The sentence is about the other column."
  :backwards                              => "Take the base from the other figure, so that a fall comes out negative."
  :money_for_percent                      => "That’s millions of euros. It still has to be divided by the base."
  :unscaled                               => "That’s a fraction of 1. A percentage is a hundred times that."
  :rounded_to_whole or :rounded_to_tenths => "Keep every digit of the shares, and round only the answer."
}

pub fn about_cells(answer: Answered) -> Text {
  match answer.attempt.picks.choice_for(answer.exercise.question) {
    :right => "You had the right base, and the right cells to set against it."
    :wrong_base => "That wasn’t the base."
    :part_of_base => "That was only part of the base."
    :wrong_others => "You had the right base, but not the right cells to set against it."
  }
}

pub fn about_arithmetic(answer: Answered) -> Text {
  measure = answer.exercise.question.measure
  typed = sentence.short_text(answer.attempt.figure, measure)
  right = sentence.short_text(answer.right_figure(), measure)
  if answer.has_right_figure() { return "{typed} is right." }
  if answer.marks().arithmetic {
    return "{typed} follows from the cells you chose, but the answer is {right}."
  }

  "You gave {typed}, and the answer is {right}."
}

pub fn about_verdict(answer: Answered) -> Text {
  truth = if answer.exercise.right_verdict() == :stands { "right" } else { "wrong" }
  if answer.marks().verdict == true { return "The draft is {truth}, as you said." }
  "The draft is {truth}, though you said it wasn’t."
}
