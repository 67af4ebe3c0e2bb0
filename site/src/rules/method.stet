// A method is a way of answering a question. With no slips it's the right way, and each slip bends
// one part of it, so that slips can be combined.
import ./calculation { Calculation }
import ./market { Market, Row, Year }
import ./meaning { meaning }
import ./question { Question, is_percentage }
import ./slip { Slip }

part method_proofs

type Method { question: Question, slips: [Slip] }

pub fn right_calculation(question: Question) -> Calculation { calculation_with(question, []) }

pub fn calculation_with(question: Question, slips: [Slip]) -> Calculation {
  method = Method { question, slips }
  match question.measure {
    :share => method.share([question.firm], method.year())
    :combined_share => method.combined_share()
    :growth => method.growth([question.firm])
    :combined_growth => method.combined_growth()
    :share_points | :combined_points =>
      method.share_change(in_points: not slips.has(:percent_for_points))
    :share_growth => method.share_change(in_points: slips.has(:points_for_percent))
    :comparison => method.comparison()
    :takeover => method.takeover(in_points: slips.has(:points_for_percent))
    :takeover_points => method.takeover(in_points: not slips.has(:percent_for_points))
  }
}

fn sales(rows: [Row], year: Year) -> Calculation {
  Calculation.sum(rows.map(row => Calculation.cell(:sales(row, year))))
}

fn Method.has(self, slip: Slip) -> Bool { @slips.has(slip) }

fn Method.year(self) -> Year {
  if @has(:wrong_year) { @question.year.other() } else { @question.year }
}

fn Method.partners(self) -> List<Row> {
  if @has(:partner_left_out) { [@question.firm] } else { [@question.firm, @question.other] }
}

fn Method.percent(self, take part: Calculation, take base: Calculation) -> Calculation {
  if @has(:unscaled) { :quotient(part, base) } else { :percent(part, base) }
}

fn Method.difference(self, from: Calculation, to: Calculation) -> Calculation {
  if @has(:backwards) { :minus(from, to) } else { :minus(to, from) }
}

fn Method.percent_change(self, from: Calculation, to: Calculation) -> Calculation {
  if @has(:money_for_percent) { return @difference(from, to) }
  base = if @has(:wrong_end) { to } else { from }
  compared = if @has(:wrong_end) { from } else { to }
  part = if @has(:ratio_for_change) { compared } else { @difference(from, to) }
  @percent(part, if @has(:market_as_base) { :cell(:total(:earlier)) } else { base })
}

fn Method.market_size(self, rows: [Row], year: Year) -> Calculation {
  total = Calculation.cell(:total(@year_of_total(year)))
  if @has(:rivals_only) { return :minus(total, sales(rows, year)) }
  if @has(:counted_twice) { return :plus(total, sales([@question.other], year)) }
  total
}

fn Method.year_of_total(self, year: Year) -> Year {
  if @has(:wrong_total) { return @year().other() }
  if @has(:later_total_twice) { :later } else { year }
}

fn Method.share(self, rows: [Row], year: Year) -> Calculation {
  exact = @percent(sales(rows, year), @market_size(rows, year))
  if not @slips.any(slip => slip.is_rounding()) { return exact }
  places = if @has(:rounded_to_whole) { 0 } else { 1 }
  :rounded(exact, if @has(:unscaled) { places + 2 } else { places })
}

fn Method.combined_share(self) -> Calculation {
  added = Calculation.sum(@partners().map(row => @share([row], @year())))
  if @has(:averaged) { return :half(added) }
  if @slips.any(slip => slip.is_rounding()) { added } else { @share(@partners(), @year()) }
}

fn Method.growth(self, rows: [Row]) -> Calculation {
  @percent_change(sales(rows, :earlier), sales(rows, :later))
}

fn Method.combined_growth(self) -> Calculation {
  added = Calculation.sum(@partners().map(row => @growth([row])))
  if @has(:averaged) { return :half(added) }
  if @has(:rates_added) { added } else { @growth(@partners()) }
}

fn Method.share_change(self, in_points: Bool) -> Calculation {
  rows: List<Row> = if @question.measure.is_combined { @partners() } else { [@question.firm] }
  if @has(:sales_for_share) { return @growth(rows) }
  (before, after) = (@share(rows, :earlier), @share(rows, :later))
  if @has(:level_for_change) { return after }
  if in_points { @difference(before, after) } else { @percent_change(before, after) }
}

fn Method.comparison(self) -> Calculation {
  (firm, rival, year) = ([@question.firm], [@question.other], @year())
  if @has(:points_for_percent) { return @difference(@share(rival, year), @share(firm, year)) }
  @percent_change(sales(rival, year), sales(firm, year))
}

fn Method.takeover(self, in_points: Bool) -> Calculation {
  (buyer, target, year) = (@question.firm, @question.other, @year())
  if @has(:level_for_change) { return @share([buyer, target], year) }
  if in_points { return @share([target], year) }
  (alone, merged) = (sales([buyer], year), sales([buyer, target], year))
  (base, compared) = if @has(:wrong_end) { (merged, alone) } else { (alone, merged) }
  @percent(if @has(:ratio_for_change) { compared } else { sales([target], year) }, base)
}
