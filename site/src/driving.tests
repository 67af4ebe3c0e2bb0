// Helpers for the page's tests.
import json
import test_tabs { BrowserTab, css, open_tab }
import ./rules/drill { Drill }
import ./rules/exercise { Exercise, Verdict }
import ./rules/figure { Figure }
import ./rules/market { Cell, Market }
import ./rules/method { calculation_with }
import ./rules/paragraph { Paragraph }
import ./rules/picks { needed_picks }
import ./rules/question { Measure }
import ./rules/samples {
  about_alder, alder_2024, alder_2025, alder_buys_brandt, cement, total_2024, total_2025,
}
import ./rules/slip { Slip }

// Opens the page on a question about Alder, in a sample table.
pub fn open_on(measure: Measure, draft: Int? = none, market: Market = cement()) -> BrowserTab {
  open_with(Exercise { market, question: about_alder(measure), draft })
}

pub fn open_with(exercise: Exercise) -> BrowserTab {
  tab = open_tab("/")
  tab.store(:local, "drill", json.encode(Drill.starting_with(exercise, 7)))
  tab.reload()
  tab
}

// The name of a cell's button in the table that's being worked, such as "Alder 2024: 100".
pub fn label_of(tab: BrowserTab, cell: Cell) -> Text {
  market = showing(tab).market
  "{market.cell_name(cell)}: {market.at(cell)}"
}

pub fn click_cells(tab: BrowserTab, cells: [Cell]) {
  for cell in cells { tab.click(label_of(tab, cell)) }
}

pub fn pick(tab: BrowserTab, base: [Cell], others: [Cell]) {
  click_cells(tab, base)
  tab.click("Lock in the base")
  click_cells(tab, others)
}

pub fn pick_for_growth(tab: BrowserTab) { pick(tab, [alder_2024], [alder_2025]) }

pub fn pick_for_share_growth(tab: BrowserTab) {
  pick(tab, [alder_2024, total_2024], [alder_2025, total_2025])
}

pub fn choose_verdict(tab: BrowserTab, verdict: Verdict) {
  tab.click(if verdict == :stands { "The draft is right" } else { "The draft is wrong" })
}

pub fn check(tab: BrowserTab, typed: Str, verdict: Verdict? = none) {
  if verdict is some(chosen) { choose_verdict(tab, chosen) }
  tab.type("Your figure", typed)
  tab.click(css("form button.primary"))
}

// Opens the page on a blank about Alder, and fills it in.
pub fn answered(
  market: Market,
  measure: Measure,
  base: [Cell],
  others: [Cell],
  typed: Str,
) -> BrowserTab {
  tab = open_on(measure, market: market)
  pick(tab, base, others)
  check(tab, typed)
  tab
}

pub fn marks_shown(tab: BrowserTab) -> List<Text> {
  List.filled_by(tab.count(css(".marks li")), i => {
    tab.name_of(css(".marks li:nth-child({i + 1}) .tick"))
  })
}

pub fn saved_drill(tab: BrowserTab) -> Drill {
  json.decode<Drill>(tab.stored(:local, "drill") else "")
}

fn showing(tab: BrowserTab) -> Exercise {
  saved_drill(tab).work()?.exercise else panic("nothing is being worked")
}

pub fn pick_needed(tab: BrowserTab) {
  needed = needed_picks(showing(tab).question)
  pick(tab, needed.base, needed.others)
}

// Picks the needed cells in each other's roles.
pub fn pick_swapped(tab: BrowserTab) {
  needed = needed_picks(showing(tab).question)
  pick(tab, needed.others, needed.base)
}

// Gives the figure that these slips lead to, and a verdict if there's a draft.
pub fn give_answer(tab: BrowserTab, slips: [Slip], misjudges: Bool = false) {
  exercise = showing(tab)
  Exercise { market, question, .. } = exercise
  var verdict = exercise.right_verdict()
  if misjudges { verdict = Verdict.all.first_where(other => other != verdict) }
  exact = calculation_with(question, slips).value(market) else panic("it has no value")
  check(tab, Figure.rounded(exact, 1).text(), verdict: verdict)
}

// Answers whatever is showing with the right cells and verdict, and the figure that these slips
// give.
pub fn answer_with(tab: BrowserTab, slips: [Slip]) {
  pick_needed(tab)
  give_answer(tab, slips)
}

pub fn play(tab: BrowserTab, slips: [Slip] = []) {
  answer_with(tab, slips)
  tab.click("Next")
}

// Opens the sample note from the marked table or the report that's showing.
pub fn open_sample_note(tab: BrowserTab) { open_note(tab, alder_buys_brandt()) }

fn open_note(tab: BrowserTab, paragraph: Paragraph) {
  var drill = saved_drill(tab)
  drill.start_note_on(paragraph)
  tab.store(:local, "drill", json.encode(drill))
  tab.reload()
}

pub fn open_on_note() -> BrowserTab { open_with_note(alder_buys_brandt()) }

pub fn open_with_note(paragraph: Paragraph) -> BrowserTab {
  tab = open_on(:growth)
  answer_with(tab, [])
  open_note(tab, paragraph)
  tab
}

// Answers a note's next sentences with the right cells and verdicts, and these figures.
pub fn give_figures(tab: BrowserTab, figures: [Str]) {
  for figure in figures {
    pick_needed(tab)
    check(tab, figure, verdict: showing(tab).right_verdict())
  }
}

pub fn answer_keys(tab: BrowserTab) -> List<Text> { tab.texts(css(".answer-keys button")) }

// Gives a note's sentence whatever is in the field.
pub fn lock_in(tab: BrowserTab, verdict: Verdict) {
  choose_verdict(tab, verdict)
  tab.click("Lock in this answer")
}

// A target inside one sentence of a note that has been marked. They're numbered from 1.
pub fn in_sentence(number: Int, selector: Str) -> Text {
  css(":nth-child({number} of .marked-sentence) {selector}")
}
