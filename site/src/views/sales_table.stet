import fields
import extra/data_table
import ../rules/market { Cell, Market, Row, Year, firm_count }
import ../session

// The last line of the table has no row, and is the market's total.
data Line { name: Text, row: Row? }
Line is fields.Fields

fn Line.cell(self, year: Year) -> Cell {
  if @row is some(row) { :sales(row, year) } else { :total(year) }
}

fn lines_of(market: Market) -> List<Line> {
  List.filled_by(firm_count, row => Line { name: market.firms[row].name, row })
    + [Line { name: market.row_name(:total(:later)), row: none }]
}

fn columns_of(market: Market) -> List<data_table.Column> {
  [data_table.column("name", "Firm", sortable: false)] + Year.all.map(year => {
    data_table.column(year.name, "{market.year_number(year)}", numeric: true, has_data: false)
  })
}

pub view SalesTable() {
  live market = session.drill.exercise.market
  live title = "Sales of {@market.product}"
  live table = data_table.table(lines_of(@market), line => line.name, columns_of(@market))

  <section class="sheet sales">
    <h2>{@title} <small>" € million"</small></h2>
    <data_table.Table table={@table} label={@title} cards={false}>
      view cell(line, field) {
        if Year.from_name(field) is some(year) {
          <CellButton cell={line.cell(year)}/>
        } else {
          {line.name}
        }
      }
    </data_table.Table>
  </section>
}

view CellButton(cell: Cell) {
  live market = session.drill.exercise.market
  live is_base = session.drill.picks.base.has(cell)
  live is_used = session.drill.picks.others.has(cell)

  <button
    class="plain cell"
    class.role-base={@is_base}
    class.role-used={@is_used}
    aria-label="{@market.cell_name(cell)}: {@market.at(cell)}"
    aria-pressed={@is_base or @is_used}
    disabled={not session.drill.can_toggle(cell)}
    on.click={session.toggle(cell)}
  >
    <small>
      if @is_base { "base" } else if @is_used { "used" }
    </small>
    <span>"{@market.at(cell)}"</span>
  </button>
}
