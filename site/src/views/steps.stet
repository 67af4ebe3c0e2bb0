import icons { Icon }
import ../rules/market { Cell }
import ../session
import ./figure_form { FigureForm }

pub view Steps() {
  live is_locked = session.drill.stage != :choosing_base

  <ol class="steps">
    <BaseStep/>
    <li class="others-step" class.waiting={not @is_locked}>
      <h2 tabindex="-1" autofocus={@is_locked}>"Click the other cells you use"</h2>
      if @is_locked {
        <CellList cells={session.drill.picks.others} label="Your other cells"/>
      }
    </li>
    <li class.waiting={not @is_locked}>
      <h2>"Work out the true figure"</h2>
      if @is_locked { <FigureForm/> } else { <p>"No sums until the base is locked."</p> }
    </li>
  </ol>
}

view BaseStep() {
  live base = session.drill.picks.base
  live is_open = session.drill.stage == :choosing_base

  <li class="base-step">
    <h2>"Percent of what?"</h2>
    if @is_open {
      <p>
        "Click the " <mark>"base"</mark> " in the table: what you’ll divide by. "
        "That may be one cell, a sum of cells, the two cells of a share, or a cell for each year."
      </p>
    }
    <CellList cells={@base} label="Your base"/>
    if @is_open {
      <button class="primary" disabled={@base.is_empty()} on.click={session.lock_base()}>
        <Icon name={icons.lock}/>"Lock in the base"
      </button>
    }
  </li>
}

view CellList(cells: List<Cell>, label: Str) {
  live market = session.drill.exercise.market

  <ul class="chips" aria-label={label}>
    for i, cell in cells key i {
      <li>"{@market.cell_name(cell)} " <b>"{@market.at(cell)}"</b></li>
    }
    if cells.is_empty() { <li class="none-yet">"No cells yet"</li> }
  </ul>
}
