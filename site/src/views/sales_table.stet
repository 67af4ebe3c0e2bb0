import fields
import extra/data_table
import ../rules/market { Cell, Market, Row, Year, firm_count }
import ../rules/picks { Picks, Role }
import ../rules/score { Answered }
import ../rules/work { Work }
import ../session

// The last line of the table has no row, and is the market's total.
data SalesLine { name: Text, row: Row? }
SalesLine is fields.Fields

fn SalesLine.cell(self, year: Year) -> Cell {
  if @row is some(row) { :sales(row, year) } else { :total(year) }
}

fn lines_of(market: Market) -> List<SalesLine> {
  List.filled_by(firm_count, row => SalesLine { name: market.firms[row].name, row })
    + [SalesLine { name: market.row_name(:total(:later)), row: none }]
}

fn columns_of(market: Market) -> List<data_table.Column> {
  [data_table.column("name", "Firm", sortable: false)] + Year.all.map(year => {
    data_table.column(year.name, "{market.year_number(year)}", numeric: true, has_data: false)
  })
}

// Its cells can be clicked while there's `work`, and are corrected once there's an `answer`.
pub view SalesTable(market: Market, work: Work? = none, answer: Answered? = none) {
  live picks = work?.picks else answer?.attempt.picks else Picks {}

  // Until the answer is marked, the table mustn't give away which cells are needed.
  live shown = if answer is some(marked) {
    @picks.corrected(marked.exercise.question)
  } else {
    @picks
  }

  live title = "Sales of {market.product}"
  live table = data_table.table(lines_of(market), line => line.name, columns_of(market))

  <section class="sheet sales">
    <h2>{@title} <small>" € million"</small></h2>
    <data_table.Table table={@table} label={@title} cards={false}>
      view cell(line, field) {
        if Year.from_name(field) is some(year) {
          cell = line.cell(year)
          <CellButton
            market={market}
            cell={cell}
            picked={@picks.role_of(cell)}
            shown={@shown.role_of(cell)}
            is_open={work?.can_toggle(cell) else false}
          />
        } else {
          {line.name}
        }
      }
    </data_table.Table>
  </section>
}

table cell_note(picked: Role, needed: Role) -> Str {
  :base   | :base   => "base"
  _       | :base   => "true base"
  :base   | _       => "your base"
  :used   | :used   => "used"
  :unused | :used   => "missed"
  :used   | :unused => "not needed"
  :unused | :unused => ""
}

view CellButton(market: Market, cell: Cell, picked: Role, shown: Role, is_open: Bool) {
  <button
    class="plain cell role-{shown.name}"
    class.mistaken={picked != shown}
    aria-label="{market.cell_name(cell)}: {market.at(cell)}"
    aria-description={cell_note(picked, shown)}
    aria-pressed={picked != :unused}
    disabled={not is_open}
    on.click={session.toggle(cell)}
  >
    <small>{cell_note(picked, shown)}</small>
    <span>"{market.at(cell)}"</span>
  </button>
}
