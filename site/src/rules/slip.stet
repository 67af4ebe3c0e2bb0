// The errors that the drill knows by name. method.stet says what each does to a calculation.
import ./question { Measure }

// Where two give the same figure, `diagnose` chooses. It prefers a trap's own slip, then `unscaled`
// for an exact hundredth, and then those that fit the cells that were clicked. This order only
// breaks the ties that are left. It also decides the slips that false drafts are made from, which
// are the first three that a measure allows.
pub table Slip       | title: Str {
  points_for_percent | "Points given as a percentage"
  percent_for_points | "A percentage given as points"
  wrong_end          | "Measured from the wrong end"
  sales_for_share    | "Sales taken for share"
  ratio_for_change   | "The whole amount, not the difference"
  level_for_change   | "The new share, not the change"
  rates_added        | "Growth rates added together"
  averaged           | "Averaged instead of combined"
  partner_left_out   | "One firm left out"
  counted_twice      | "A firm counted twice in the market"
  rivals_only        | "Divided by the rivals alone"
  market_as_base     | "Measured against the whole market"
  wrong_total        | "The other year’s market total"
  later_total_twice  | "The later total used for both years"
  wrong_year         | "Read from the wrong year"
  backwards          | "Subtracted the wrong way round"
  money_for_percent  | "Money given as a percentage"
  unscaled           | "Not multiplied by 100"
  rounded_to_whole   | "Shares rounded to whole numbers first"
  rounded_to_tenths  | "Shares rounded to one decimal first"
}

pub fn Slip.is_rounding(self) -> Bool { self is :rounded_to_whole | :rounded_to_tenths }

fn can_happen(slip: Slip, measure: Measure) -> Bool {
  match slip {
    :points_for_percent => measure is :share_growth | :comparison | :takeover
    :percent_for_points => measure.unit() == :points
    :later_total_twice => measure.is_yearly_points()
    :wrong_end | :ratio_for_change => not measure.is_share() and measure.unit() == :percent
    :sales_for_share => measure is :share_growth | :share_points | :combined_points
    :level_for_change => measure is :share_growth | :takeover or measure.unit() == :points
    :rates_added => measure is :combined_growth
    :averaged => measure is :combined_share | :combined_growth
    :partner_left_out => measure.is_combined
    :counted_twice => measure is :combined_share
    :rivals_only => measure.is_share()
    :market_as_base => measure is :growth | :combined_growth
    :wrong_total => measure.is_share() or measure.unit() == :points
    :wrong_year => not measure.spans_years
    :backwards => measure.spans_years or measure == :comparison
    :money_for_percent => measure is :growth | :combined_growth | :comparison
    :unscaled => true
    :rounded_to_whole | :rounded_to_tenths =>
      measure is :share_growth | :share_points | :combined_share | :combined_points
  }
}

pub fn slips_for(measure: Measure) -> List<Slip> {
  Slip.all.filter(slip => can_happen(slip, measure))
}
