// A plain model of what each slip's name means, in floats. It shares nothing with method.stet.
import ./market { Market }
import ./method { calculation_with }
import ./question { Question }

data Column { own: F64, theirs: F64, total: F64 }

fn column(market: Market, question: Question, is_later: Bool) -> Column {
  sales = market.firms.map(firm => F64(if is_later { firm.later } else { firm.earlier }))
  Column { own: sales[question.firm], theirs: sales[question.other], total: sales.sum() }
}

fn percent(part: F64, base: F64) -> F64 { 100.0 * part / base }
fn growth(from: F64, to: F64) -> F64 { percent(to - from, from) }

fn share(sales: F64, total: F64, slip: Slip) -> F64 {
  match slip {
    :rounded_to_whole => percent(sales, total).round()
    :rounded_to_tenths => percent(10.0 * sales, total).round() / 10.0
    else => percent(sales, total)
  }
}

fn change(from: F64, to: F64, slip: Slip) -> F64 {
  match slip {
    :wrong_end => percent(to - from, to)
    :ratio_for_change => percent(to, from)
    :backwards => -growth(from, to)
    :points_for_percent | :money_for_percent => to - from
    :level_for_change => to
    else => growth(from, to)
  }
}

// `now` is the column that the question is about, and `then` is the other one.
fn modeled(slip: Slip, measure: Measure, now: Column, then: Column) -> F64 {
  pair =
    measure is :combined_share | :combined_growth | :combined_points and slip != :partner_left_out
  sales = now.own + if pair { now.theirs } else { 0.0 }
  sales_then = then.own + if pair { then.theirs } else { 0.0 }
  (own_share, their_share) = (share(now.own, now.total, slip), share(now.theirs, now.total, slip))
  (share_now, share_then) = (share(sales, now.total, slip), share(sales_then, then.total, slip))
  rates = growth(then.own, now.own) + growth(then.theirs, now.theirs)
  match (measure, slip) {
    (_, :sales_for_share) => growth(sales_then, sales)
    (_, :market_as_base) => percent(sales - sales_then, then.total)
    (_, :rivals_only) => percent(sales, now.total - sales)
    (_, :counted_twice) => percent(sales, now.total + now.theirs)
    (_, :rates_added) => rates
    (:combined_growth, :averaged) => rates / 2.0
    (:growth | :combined_growth, _) => change(sales_then, sales, slip)
    (:share | :combined_share, :wrong_total) => percent(sales, then.total)
    (:share | :combined_share, :wrong_year) => percent(sales_then, then.total)
    (:combined_share, :averaged) => (own_share + their_share) / 2.0
    (:share | :combined_share, _) => own_share + if pair { their_share } else { 0.0 }
    (:share_growth, _) => change(share_then, own_share, slip)
    (:share_points | :combined_points, _) => match slip {
      :percent_for_points => growth(share_then, share_now)
      :level_for_change => share_now
      :wrong_total => percent(sales - sales_then, then.total)
      :later_total_twice => percent(sales - sales_then, now.total)
      :backwards => share_then - share_now
      else => share_now - share_then
    }
    (:comparison, :wrong_year) => growth(then.theirs, then.own)
    (:comparison, :points_for_percent) => own_share - their_share
    (:comparison, _) => change(now.theirs, now.own, slip)
    (:takeover_points, :percent_for_points) => growth(own_share, own_share + their_share)
    (:takeover_points, :level_for_change) => own_share + their_share
    (:takeover_points, :wrong_year) => percent(then.theirs, then.total)
    (:takeover_points, :wrong_total) => percent(now.theirs, then.total)
    (:takeover_points, _) => their_share
    (:takeover, :wrong_year) => percent(then.theirs, then.own)
    (:takeover, _) => change(own_share, own_share + their_share, slip)
  }
}

test "every slip does what its name says" (market: Market, question: Question) {
  now = column(market, question, is_later: question.year == :later)
  then = column(market, question, is_later: question.year != :later)
  for measure in Measure.all.filter(measure => question.year == :later or not measure.spans_years) {
    for slip in slips_for(measure) {
      expected = modeled(slip, measure, now, then) / if slip == :unscaled { 100.0 } else { 1.0 }
      exact = calculation_with(Question { ..question, measure }, [slip]).value(market)
      expect (exact is not none) == expected.is_finite()
      value = exact else continue
      found = value.numerator.divide_to_float(value.denominator) else panic("it's too large")

      // The floats are only out by their own rounding.
      expect (found - expected).abs() <= 1e-9 * max(1.0, expected.abs())
    }
  }
}
