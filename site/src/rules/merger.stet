// One firm's purchase of another, and the regulator's rule for whether it needs a closer look.
import ./fraction { Fraction }
import ./market { Market, Row }
import ./question { Measure, Question }

// The claims write the regulator's 40 and 5 for these, so that they'd catch a wrong constant.
pub const share_threshold = 40
pub const points_threshold = 5

pub table Conclusion | label: Str {
  closer_look        | "Needs a closer look"
  no_closer_look     | "No closer look"
}

pub data Merger { market: Market, buyer: Row, target: Row } where buyer != target

// Everything that's asked about a merger is asked of the later year.
pub fn Merger.question(self, measure: Measure) -> Question {
  Question { measure, firm: @buyer, other: @target }
}

pub fn Merger.combined_share(self) -> Fraction { @question(:combined_share).answer(@market) }
pub fn Merger.added_points(self) -> Fraction { @question(:takeover_points).answer(@market) }

pub fn reaches(figure: Fraction, threshold: Int) -> Bool {
  claim result == (figure.top() >= threshold * figure.bottom())

  not figure.is_below(Fraction(threshold))
}

pub fn conclusion_from(combined_share: Fraction, added_points: Fraction) -> Conclusion {
  if reaches(combined_share, share_threshold) and reaches(added_points, points_threshold) {
    :closer_look
  } else {
    :no_closer_look
  }
}

pub fn Merger.right_conclusion(self) -> Conclusion {
  spec buyers = @market.at(:sales(@buyer, :later))
  spec targets = @market.at(:sales(@target, :later))
  spec total = @market.at(:total(:later))

  // This compares whole numbers of sales, so it leaves no room for any rounding.
  claim (result == :closer_look)
    == (100 * (buyers + targets) >= 40 * total and 100 * targets >= 5 * total)

  conclusion_from(@combined_share(), @added_points())
}

// Selling more, in a market of the same size, never gets a deal out of a closer look.
pub proof fn a_larger_deal_is_never_let_off(smaller: Merger, larger: Merger) {
  require larger.market.at(:total(:later)) == smaller.market.at(:total(:later))
  require larger.market.at(:sales(larger.buyer, :later))
    >= smaller.market.at(:sales(smaller.buyer, :later))
  require larger.market.at(:sales(larger.target, :later))
    >= smaller.market.at(:sales(smaller.target, :later))
  claim if smaller.right_conclusion() == :closer_look { larger.right_conclusion() == :closer_look }
}
