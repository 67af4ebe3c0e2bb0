// What can be asked about a table, and the exact answer.
import big { Integer }
import ./fraction { Fraction }
import ./market { Market, Row, Year }

pub table Measure | spans_years: Bool | is_combined: Bool {
  share           | false             | false
  growth          | true              | false
  // A change of share, as a percentage of the earlier share.
  share_growth    | true              | false
  // The same change, in percentage points.
  share_points    | true              | false
  combined_share  | false             | true
  combined_growth | true              | true
  // How much more or less one firm sold than another.
  comparison      | false             | false
  // How much buying another firm would raise a share, as a percentage of that share.
  takeover        | false             | false
  // The change in two firms' combined share, in percentage points.
  combined_points | true              | true
  // How much buying another firm would raise a share, in percentage points.
  takeover_points | false             | false
}

pub fn Measure.is_share(self) -> Bool { self is :share | :combined_share }
pub fn Measure.compares_firms(self) -> Bool { self is :comparison | :takeover }

// Its base is one year's whole market.
pub fn Measure.is_part_of_market(self) -> Bool { @is_share() or self == :takeover_points }

// The gap in points between one year's share and the next's.
pub fn Measure.is_yearly_points(self) -> Bool { self is :share_points | :combined_points }

pub fn Measure.is_change_of_share(self) -> Bool { @is_yearly_points() or self == :share_growth }

pub type Unit = percent | points

pub fn Measure.unit(self) -> Unit {
  if @is_yearly_points() or self == :takeover_points { :points } else { :percent }
}

// `firm` is the sentence's subject. `other` is its partner, rival or target, if the measure has
// one. A change from one year to the next is a question about the later one.
pub data Question { measure: Measure, firm: Row, other: Row, year: Year = :later }
  where firm != other and (year == :later or not measure.spans_years)

// The fraction is exactly `part` as a percentage of `base`.
pub spec fn is_percentage(exact: Fraction, part: Int, base: Int) -> Bool {
  exact.top() * base == 100 * part * exact.bottom()
}

pub fn Question.answer(self, market: Market) -> Fraction {
  spec own = market.at(:sales(@firm, @year))
  spec others = market.at(:sales(@other, @year))
  spec total = market.at(:total(@year))
  spec own_before = market.at(:sales(@firm, :earlier))
  spec others_before = market.at(:sales(@other, :earlier))
  spec total_before = market.at(:total(:earlier))

  // These are equations between whole numbers, so they leave no room for any rounding.
  claim match @measure {
    :share => is_percentage(result, own, total)
    :combined_share => is_percentage(result, own + others, total)
    :growth => is_percentage(result, own - own_before, own_before)
    :combined_growth =>
      is_percentage(result, own + others - own_before - others_before, own_before + others_before)
    :share_points =>
      is_percentage(result, own * total_before - own_before * total, total * total_before)
    :combined_points => is_percentage(
      result,
      (own + others) * total_before - (own_before + others_before) * total,
      total * total_before,
    )
    :share_growth =>
      is_percentage(result, own * total_before - own_before * total, own_before * total)
    :comparison => is_percentage(result, own - others, others)
    :takeover => is_percentage(result, others, own)
    :takeover_points => is_percentage(result, others, total)
  }

  // The drill never teaches a share of over 100%, or a fall of more than all there was.
  claim if @measure.is_share() { 0 < result.top() < 100 * result.bottom() }
  claim result.top() > -100 * result.bottom()

  (sales, sales_before) = (@sales(market, @year), @sales(market, :earlier))
  (size, size_before) = (market.at(:total(@year)), market.at(:total(:earlier)))
  other_sales = market.at(:sales(@other, @year))

  // The earlier share was under 100%, so it can't have lost 100 points.
  prove sales_before * size < size_before * size and sales * size_before > 0
  match @measure {
    :share | :combined_share => percent(sales, size)
    :growth | :combined_growth => percent_change(sales_before, sales)
    :share_points | :combined_points =>
      percent(sales, size).minus(percent(sales_before, size_before))
    // Over a common denominator, the two shares differ just as their numerators do.
    :share_growth => percent_change(sales_before * size, sales * size_before)
    :comparison => percent_change(other_sales, sales)
    :takeover => percent(other_sales, sales)
    :takeover_points => percent(other_sales, size)
  }
}

fn Question.sales(self, market: Market, year: Year) -> Int {
  own = market.at(:sales(@firm, year))
  if @measure.is_combined { own + market.at(:sales(@other, year)) } else { own }
}

fn percent(part: Int, base: Int) -> Fraction {
  proved require base > 0

  Fraction.of(Integer.from_int(100 * part), base)
}

fn percent_change(from: Int, to: Int) -> Fraction {
  proved require from > 0

  percent(to - from, from)
}
