// Helpers for the page's tests.
import json
import test_tabs { BrowserTab, css, open_tab }
import ./rules/drill { Drill }
import ./rules/exercise { Exercise }
import ./rules/figure { Figure }
import ./rules/method { calculation_with }
import ./rules/paragraph { Paragraph }
import ./rules/picks { Picks, needed_picks }
import ./rules/question { Measure }
import ./rules/samples { about_alder, alder_buys_brandt, cement }
import ./rules/slip { Slip }

// Opens the page on a question about the sample table.
pub fn open_on(measure: Measure, draft: Int? = none) -> BrowserTab {
  open_with(Exercise { market: cement(), question: about_alder(measure), draft })
}

pub fn open_with(exercise: Exercise) -> BrowserTab {
  tab = open_tab("/")
  tab.store(:local, "drill", json.encode(Drill.starting_with(exercise, 7)))
  tab.reload()
  tab
}

pub fn pick(tab: BrowserTab, base: [Str], others: [Str]) {
  for cell in base { tab.click(cell) }
  tab.click("Lock in the base")
  for cell in others { tab.click(cell) }
}

pub fn pick_for_growth(tab: BrowserTab) { pick(tab, ["Alder 2024: 100"], ["Alder 2025: 150"]) }

pub fn pick_for_share_growth(tab: BrowserTab) {
  pick(
    tab,
    ["Alder 2024: 100", "Market total 2024: 500"],
    ["Alder 2025: 150", "Market total 2025: 625"],
  )
}

pub fn check(tab: BrowserTab, figure: Str) {
  tab.type("Your figure", figure)
  tab.click(css("form button.primary"))
}

pub fn marks_shown(tab: BrowserTab) -> List<Text> {
  List.filled_by(tab.count(css(".marks li")), i => {
    tab.name_of(css(".marks li:nth-child({i + 1}) .tick"))
  })
}

pub fn saved_drill(tab: BrowserTab) -> Drill {
  json.decode<Drill>(tab.stored(:local, "drill") else "")
}

fn showing(tab: BrowserTab) -> Exercise {
  saved_drill(tab).work()?.exercise else panic("nothing is being worked")
}

pub fn pick_cells(tab: BrowserTab, picks: Picks) {
  market = showing(tab).market
  for cell in picks.base { tab.click("{market.cell_name(cell)}: {market.at(cell)}") }
  tab.click("Lock in the base")
  for cell in picks.others { tab.click("{market.cell_name(cell)}: {market.at(cell)}") }
}

pub fn pick_needed(tab: BrowserTab) { pick_cells(tab, needed_picks(showing(tab).question)) }

// Picks the needed cells in each other's roles.
pub fn pick_swapped(tab: BrowserTab) {
  needed = needed_picks(showing(tab).question)
  pick_cells(tab, Picks { base: needed.others, others: needed.base })
}

// Gives the figure that these slips lead to, and a verdict if there's a draft.
pub fn give_answer(tab: BrowserTab, slips: [Slip], misjudges: Bool = false) {
  exercise = showing(tab)
  Exercise { market, question, .. } = exercise
  if exercise.right_verdict() is some(verdict) {
    agrees = (verdict == :stands) != misjudges
    tab.click(if agrees { "The draft is right" } else { "The draft is wrong" })
  }

  exact = calculation_with(question, slips).value(market) else panic("it has no value")
  check(tab, Figure.rounded(exact, 1).text())
}

// Answers whatever is showing with the right cells and verdict, and the figure that these slips
// give.
pub fn answer_with(tab: BrowserTab, slips: [Slip]) {
  pick_needed(tab)
  give_answer(tab, slips)
}

pub fn play(tab: BrowserTab, slips: [Slip] = []) {
  answer_with(tab, slips)
  tab.click("Next")
}

// Opens the sample note from the marked table or the report that's showing.
pub fn open_sample_note(tab: BrowserTab) { open_note(tab, alder_buys_brandt()) }

fn open_note(tab: BrowserTab, paragraph: Paragraph) {
  var drill = saved_drill(tab)
  drill.start_note_on(paragraph)
  tab.store(:local, "drill", json.encode(drill))
  tab.reload()
}

pub fn open_on_note() -> BrowserTab { open_with_note(alder_buys_brandt()) }

pub fn open_with_note(paragraph: Paragraph) -> BrowserTab {
  tab = open_on(:growth)
  answer_with(tab, [])
  open_note(tab, paragraph)
  tab
}

// Answers a note's next sentences with the right cells and verdicts, and these figures.
pub fn give_figures(tab: BrowserTab, figures: [Str]) {
  for figure in figures {
    pick_needed(tab)
    is_true = showing(tab).right_verdict() == :stands
    tab.click(if is_true { "The draft is right" } else { "The draft is wrong" })
    check(tab, figure)
  }
}
