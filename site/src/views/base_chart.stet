import ../rules/score { Answered }
import ./bars { Bar, Chart }

pub view BaseChart(answer: Answered) {
  live chart = Chart.of(answer)

  <section class="sheet chart">
    <h2 class="eyebrow">"Measured against the base"</h2>
    for bar in @chart.bars { <BarRow chart={@chart} bar={bar}/> }
    <div class="axis" aria-hidden="true">
      <small style.left="{@chart.position(0.0)}%">"0"</small>
      <small style.right="{100.0 - @chart.position(100.0)}%">"base"</small>
    </div>
  </section>
}

view BarRow(chart: Chart, bar: Bar) {
  (low, high) = (min(bar.from, bar.to), max(bar.from, bar.to))
  sign = if 0.0 < bar.from < bar.to { "+" } else { "" }

  <div class="bar tone-{bar.tone.name}">
    <p><span>{bar.label}</span><b>"{sign}{bar.figure}"</b></p>
    <div class="track" aria-hidden="true">
      <Stretch class="solid" chart={chart} from={0.0} to={max(0.0, low)}/>
      <Stretch
        class={if bar.to < bar.from { "lost" } else { "gained" }}
        chart={chart}
        from={low}
        to={high}
      />
      <Stretch class="base-span" chart={chart} from={0.0} to={100.0}/>
    </div>
  </div>
}

view Stretch(chart: Chart, from: F64, to: F64, ...div) {
  (left, right) = (chart.position(from), chart.position(to))
  if right > left {
    <div style.left="{left}%" style.width="{right - left}%" ...></div>
  }
}
