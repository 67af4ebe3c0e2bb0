// Lays out the bars that show a figure against its base. Every length is in percent of the base.
import ../rules/exercise { Exercise }
import ../rules/figure { Figure }
import ../rules/fraction { Fraction }
import ../rules/question { Question }
import ../rules/score { Answered }
import ../words/sentence { Names, short_text }

// A wild figure runs off the edge, so that it doesn't squeeze the true bars to nothing.
const most_overhang = 300.0

pub type Tone = base | plain | truth | yours

// A bar is solid from 0 to `from`, and its stretch from there to `to` is what the figure measures.
pub data Bar { key tone: Tone, label: Text, figure: Text, from: F64, to: F64 }

pub data Chart { bars: List<Bar>, low: F64, high: F64 }

pub fn Chart.of(answer: Answered) -> Chart {
  var bars = true_bars(answer)
  truth = copy bars[bars.size - 1]
  high = max(100.0, truth.to)
  if answer.has_right_figure() { return Chart { bars, low: 0.0, high } }

  typed = answer.attempt.figure
  to = (truth.from + length(typed.value())).clamp(-most_overhang, high + most_overhang)
  figure = short_text(typed, answer.exercise.question.measure)
  bars.push(Bar { ..truth, tone: :yours, label: "If your figure were true", figure, to })
  Chart { bars, low: min(0.0, to), high: max(high, to) }
}

// How far across the chart a length comes, from 0 to 100.
pub fn Chart.position(self, at: F64) -> F64 { (at - @low) / (@high - @low) * 100.0 }

fn true_bars(answer: Answered) -> List<Bar> {
  Exercise { market, question, .. } = answer.exercise
  names = Names.of(answer.exercise)
  (base_label, label) = labels(question, names)
  var bars: List<Bar> = [
    Bar { tone: :base, label: base_label, figure: "100%", from: 100.0, to: 100.0 },
  ]
  var from = if question.measure.is_share() { 0.0 } else { 100.0 }
  if starting_share(question, names) is some((start, start_label)) {
    share = start.answer(market)
    from = length(share)
    bars.push(Bar {
      tone: :plain,
      label: start_label,
      figure: short_text(Figure.rounded(share, 1), :share),
      from,
      to: from,
    })
  }

  figure = short_text(answer.right_figure(), question.measure)
  bars + [Bar { tone: :truth, label, figure, from, to: from + length(question.answer(market)) }]
}

// The share that points are counted from, and its label.
fn starting_share(question: Question, names: Names) -> (Question, Text)? {
  before = Question { ..question, measure: :share, year: :earlier }
  match question.measure {
    :share_points => (before, "{names.firm}’s share in {names.earlier}")
    :combined_points =>
      (Question { ..before, measure: :combined_share }, "Their share in {names.earlier}")
    :takeover_points => (Question { ..question, measure: :share }, "{names.firm} alone")
    else => none
  }
}

fn labels(question: Question, names: Names) -> (Text, Text) {
  Names { firm, other, year, earlier, later } = names
  match question.measure {
    :share => ("The whole market in {year}", firm)
    :combined_share => ("The whole market in {year}", "{firm} and {other}")
    :growth => ("{firm}’s sales in {earlier}", "{firm}’s sales in {later}")
    :combined_growth => ("Their sales in {earlier}", "Their sales in {later}")
    :share_growth => ("{firm}’s share in {earlier}", "{firm}’s share in {later}")
    :share_points => ("Each year’s whole market", "{firm}’s share in {later}")
    :combined_points => ("Each year’s whole market", "Their share in {later}")
    :comparison => ("{other}’s sales", "{firm}’s sales")
    :takeover => ("{firm} alone", "{firm} with {other}")
    :takeover_points => ("The whole market in {year}", "{firm} with {other}")
  }
}

fn length(exact: Fraction) -> F64 {
  exact.numerator.divide_to_float(exact.denominator) else panic("no figure is too long for a float")
}
