import icons { Icon }
import widgets/dialog
import widgets/tooltips
import ../session
import ../words/merger_words

action ask_to_start_over() {
  skip if running

  detail = "This forgets your scores and your slips."
  if await dialog.confirm("Start over?", detail, accept: "Forget them", is_destructive: true) {
    session.start_over()
  }
}

pub view HelpButtons() {
  var is_open = false

  <div class="tools">
    <button
      class="ghost icon"
      aria-label="Start over"
      data-tip="Start over"
      on.click={ask_to_start_over()}
    >
      <Icon name={icons.rotate_ccw}/>
    </button>
    <button class="ghost" on.click={@is_open = true}><Icon name={icons.book_open}/>"Guide"</button>
  </div>
  if @is_open {
    <dialog.Dialog class="guide" aria-label="Guide" on.close={@is_open = false}>
      <Guide/>
      <button class="primary" on.click={@is_open = false}>"Back to the drill"</button>
    </dialog.Dialog>
  }
  <dialog.ConfirmDialog/>
  <tooltips.Tooltips/>
}

view Guide() {
  <article>
    <h2 tabindex="-1" autofocus>"One change, three true sentences"</h2>
    <p>"A firm’s sales go from 100 to 150, while its market goes from 500 to 625."</p>
    <dl>
      <dt>"Its sales rose by half."</dt>
      <dd>"Half of " <mark>"its earlier sales"</mark> ", which were 100."</dd>
      <dt>"Its share rose by 4 points."</dt>
      <dd>"From 20% to 24% of " <mark>"each year’s market"</mark> "."</dd>
      <dt>"Its share rose by a fifth."</dt>
      <dd>"A fifth of " <mark>"its earlier share"</mark> ", which was 100 out of 500."</dd>
    </dl>
    <p>"Only the base differs, which is why you lock it in before you calculate."</p>
    <h2>"How it’s marked"</h2>
    <p>
      "Cells and arithmetic are scored apart, so the right sum on the wrong cells still earns "
      "its mark. Round only at the end, or type the whole sum and the page will."
    </p>
    <p>
      "If a known slip gives your figure, later tables are shaped so that it leads somewhere "
      "plainly false. Full marks on two of those clear it: the right cells, the right figure, and "
      "the right verdict if there’s a draft. The right figure with the wrong cells or verdict "
      "neither adds to your count nor restarts it."
    </p>
    <h2>"Merger notes"</h2>
    <p>
      "From a marked table or a report, you can check a colleague’s note about one deal. It has four "
      "drafts, of which up to two are false. Work each in order, as you would any draft, and then say "
      "whether the deal needs a closer look."
    </p>
    <p>
      {merger_words.rule} " So 39.7% is under 40%, even where “two fifths” is a fair way to put it."
    </p>
    <p>
      "Each answer becomes a key on the keypad for the note’s later sums. It stands for your own "
      "answer, right or wrong, and picks no cells, so still click every cell that the sentence rests "
      "on. If you gave a sum, its key carries the result unrounded. If you typed a rounded figure, "
      "it carries only that, which can spoil a later answer."
    </p>
    <p>
      "Nothing is marked until you’ve given your conclusion, and you can’t change an earlier answer "
      "or go back to the round before then. Your own slips are recorded as usual, but a note never "
      "clears one. It has its own tallies, and leaves the round’s scores alone."
    </p>
  </article>
}
