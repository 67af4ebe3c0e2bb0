// What the drill says about a merger note and its conclusion.
import ../rules/merger { points_threshold, share_threshold }
import ../rules/paragraph { Position }

pub const rule = "A deal needs a closer look just when the later year’s combined share is {share_threshold}% or more and the deal adds {points_threshold} points or more. The exact shares decide it, whatever was drafted or typed."

pub table subject_at(position: Position) -> Str {
  0    => "Combined share"
  1    => "Its change"
  2    => "Points added"
  else => "Rise in the buyer’s share"
}
