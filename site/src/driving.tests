// Helpers for the page's tests.
import json
import test_tabs { BrowserTab, open_tab }
import ./rules/drill { Drill }
import ./rules/exercise { Exercise }
import ./rules/question { Measure }
import ./rules/samples { about_alder, cement }

// Opens the page on a question about the sample table.
pub fn open_on(measure: Measure, draft: Int? = none) -> BrowserTab {
  exercise = Exercise { market: cement(), question: about_alder(measure), draft }
  tab = open_tab("/")
  tab.store(:local, "drill", json.encode(Drill.starting_with(exercise, 7)))
  tab.reload()
  tab
}
