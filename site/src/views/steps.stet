import icons { Icon }
import ../rules/market { Cell, Market }
import ../rules/work { Work }
import ../session
import ./figure_form { FigureForm }

pub view Steps(work: Work, submit_label: Str = "Check") {
  <ol class="steps">
    <BaseStep work={work}/>
    <li class="others-step" class.waiting={not work.is_locked}>
      <h2 tabindex="-1" autofocus={work.is_locked}>"Click the other cells you use"</h2>
      if work.is_locked {
        <CellList market={work.exercise.market} cells={work.picks.others} label="Your other cells"/>
      }
    </li>
    <li class.waiting={not work.is_locked}>
      <h2>"Work out the true figure"</h2>
      if work.is_locked {
        <FigureForm work={work} submit_label={submit_label}/>
      } else {
        <p>"No sums until the base is locked."</p>
      }
    </li>
  </ol>
}

view BaseStep(work: Work) {
  live base = work.picks.base
  live is_open = not work.is_locked

  <li class="base-step">
    <h2>"Percent of what?"</h2>
    if @is_open {
      <p>
        "Click the " <mark>"base"</mark> " in the table: what you’ll divide by. "
        "That may be one cell, a sum of cells, the two cells of a share, or a cell for each year."
      </p>
    }
    <CellList market={work.exercise.market} cells={@base} label="Your base"/>
    if @is_open {
      <button class="primary" disabled={not work.can_lock()} on.click={session.lock_base()}>
        <Icon name={icons.lock}/>"Lock in the base"
      </button>
    }
  </li>
}

view CellList(market: Market, cells: List<Cell>, label: Str) {
  <ul class="chips" aria-label={label}>
    for i, cell in cells key i {
      <li>"{market.cell_name(cell)} " <b>"{market.at(cell)}"</b></li>
    }
    if cells.is_empty() { <li class="none-yet">"No cells yet"</li> }
  </ul>
}
