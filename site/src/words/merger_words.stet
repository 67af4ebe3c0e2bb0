// What the drill says about a merger note and its conclusion.
import ../rules/figure { Figure }
import ../rules/merger { Merger, points_threshold, reaches, share_threshold }
import ../rules/note { Review }
import ../rules/paragraph { Position }
import ./sentence { short_text }

pub const rule = "A deal needs a closer look just when the later year’s combined share is {share_threshold}% or more and the deal adds {points_threshold} points or more. The exact shares decide it, whatever was drafted or typed."

pub table subject_at(position: Position) -> Str {
  0    => "Combined share"
  1    => "Its change"
  2    => "Points added"
  else => "Rise in the buyer’s share"
}

pub fn about_conclusion(review: Review) -> Text {
  needs_one = review.merger.right_conclusion() == :closer_look
  truth = if needs_one { "The deal needs a closer look" } else { "The deal needs no closer look" }
  if review.has_right_conclusion() { return "{truth}, as you said." }
  if needs_one { "{truth}, though you said it didn’t." } else { "{truth}, though you said it did." }
}

pub fn deciding_figures(merger: Merger) -> List<Text> {
  (share, points) = (merger.combined_share(), merger.added_points())
  share_text = short_text(Figure.rounded(share, 1), :combined_share)
  points_text = short_text(Figure.rounded(points, 1), :takeover_points)
  [
    "The combined share is {share_text}, which is {side(reaches(share, share_threshold))} {share_threshold}%.",
    "The deal adds {points_text}, which is {side(reaches(points, points_threshold))} {points_threshold} points.",
  ]
}

fn side(is_reached: Bool) -> Str {
  if is_reached { "at least" } else { "under" }
}
