// Helpers for the page's tests.
import json
import test_tabs { BrowserTab, css, open_tab }
import ./rules/drill { Drill }
import ./rules/exercise { Exercise }
import ./rules/figure { Figure }
import ./rules/method { calculation_with }
import ./rules/picks { needed_picks }
import ./rules/question { Measure }
import ./rules/samples { about_alder, cement }
import ./rules/slip { Slip }

// Opens the page on a question about the sample table.
pub fn open_on(measure: Measure, draft: Int? = none) -> BrowserTab {
  open_with(Exercise { market: cement(), question: about_alder(measure), draft })
}

pub fn open_with(exercise: Exercise) -> BrowserTab {
  tab = open_tab("/")
  tab.store(:local, "drill", json.encode(Drill.starting_with(exercise, 7)))
  tab.reload()
  tab
}

pub fn pick(tab: BrowserTab, base: [Str], others: [Str]) {
  for cell in base { tab.click(cell) }
  tab.click("Lock in the base")
  for cell in others { tab.click(cell) }
}

pub fn pick_for_growth(tab: BrowserTab) { pick(tab, ["Alder 2024: 100"], ["Alder 2025: 150"]) }

pub fn pick_for_share_growth(tab: BrowserTab) {
  pick(
    tab,
    ["Alder 2024: 100", "Market total 2024: 500"],
    ["Alder 2025: 150", "Market total 2025: 625"],
  )
}

pub fn check(tab: BrowserTab, figure: Str) {
  tab.type("Your figure", figure)
  tab.click("Check")
}

pub fn marks_shown(tab: BrowserTab) -> List<Text> {
  List.filled_by(tab.count(css(".marks li")), i => {
    tab.name_of(css(".marks li:nth-child({i + 1}) .tick"))
  })
}

fn showing(tab: BrowserTab) -> Exercise {
  json.decode<Drill>(tab.stored(:local, "drill") else "").exercise
}

pub fn pick_needed(tab: BrowserTab) {
  Exercise { market, question, .. } = showing(tab)
  needed = needed_picks(question)
  for cell in needed.base { tab.click("{market.cell_name(cell)}: {market.at(cell)}") }
  tab.click("Lock in the base")
  for cell in needed.others { tab.click("{market.cell_name(cell)}: {market.at(cell)}") }
}

// Answers whatever is showing with the right cells and verdict, and the figure that these slips
// give.
pub fn answer_with(tab: BrowserTab, slips: [Slip]) {
  exercise = showing(tab)
  Exercise { market, question, .. } = exercise
  pick_needed(tab)
  if exercise.right_verdict() is some(verdict) {
    tab.click(if verdict == :stands { "The draft is right" } else { "The draft is wrong" })
  }

  exact = calculation_with(question, slips).value(market) else panic("it has no value")
  check(tab, Figure.rounded(exact, 1).text())
}

pub fn play(tab: BrowserTab, slips: [Slip] = []) {
  answer_with(tab, slips)
  tab.click("Next")
}
