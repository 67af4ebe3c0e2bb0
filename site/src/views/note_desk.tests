import test_tabs { BrowserTab, css, open_tab }
import ../driving {
  check, choose_verdict, give_figures, label_of, open_on_note, pick, pick_needed, pick_swapped,
}
import ../rules/samples { alder_2025, brandt_2025, total_2025 }

with test_tabs

fn highlighted(tab: BrowserTab) -> List<Text> { tab.texts(css(".paragraph [aria-current=step]")) }

test "the whole paragraph shows, and its sentences are highlighted in turn" {
  sentences: List<Text> = [
    "Together, Alder and Brandt had two fifths of the market in 2025.",
    "The combined share of Alder and Brandt rose by 17 percentage points between 2024 and 2025.",
    "On 2025 sales, buying Brandt would add 9 percentage points to Alder’s share.",
    "On 2025 sales, buying Brandt would raise Alder’s share by 28%.",
  ]
  tab = open_on_note()
  for position, figure in ["39.7", "9", "8.7", "28"] {
    expect tab.texts(css(".paragraph")) == [sentences.join(" ")]
    expect highlighted(tab) == [sentences[position]]
    expect not tab.is_visible("Your figure") and not tab.is_visible("No closer look")
    expect tab.count(css(".cell[aria-pressed=true]")) == 0
    give_figures(tab, [figure])
  }

  expect highlighted(tab).is_empty() and tab.count(css("input, .cell:enabled")) == 0
  expect tab.texts(css(".earlier dd")) == ["39.7%", "9 points", "8.7 points", "28%"]
  expect tab.has_text(
    css(".choice"),
    "combined share is 40% or more and the deal adds 5 points or more.",
  )
  expect tab.texts(css(".choice button")) == ["Needs a closer look", "No closer look"]
}

test "a sentence in a note refuses what a table's would" {
  tab = open_on_note()
  give_figures(tab, ["39.7"])
  pick_needed(tab)
  for (typed, complaint) in [
    ("5.7%", "This sentence asks for percentage points, not percent."),
    ("5.7", "Say whether the draft is right."),
  ] {
    check(tab, typed)
    expect tab.texts(css("form [role=alert]")) == [complaint]
  }

  expect tab.texts(css(".earlier dd")) == ["39.7%"]
}

test "right answers and wrong ones leave the same page, but for the figures themselves" {
  set_time_limit(2m)
  var pages = List<List<Text>>()
  for is_right in [true, false] {
    tab = open_on_note()
    var seen = List<Text>()
    for (right, wrong) in [("39.7", "31.0"), ("5.7", "9.0"), ("8.7", "39.7"), ("28.1", "21.9")] {
      if is_right {
        give_figures(tab, [right])
      } else {
        pick_swapped(tab)
        check(tab, wrong, verdict: :falls)
      }

      var screen = tab.screen()
      for figure in tab.texts(css(".earlier dd")) { screen = screen.replace(figure, "") }
      seen.push(screen)
      expect tab.count(css(".tick, .mistaken, del, .chart, .lines, .watch-list li")) == 0
    }

    pages.push(seen)
    tab.close()
  }

  expect pages[0] == pages[1]
}

test "a reload keeps a note where it was, and there's no way round it" {
  tab = open_on_note()
  give_figures(tab, ["39.7", "5.7"])
  pick(tab, [total_2025], [])
  tab.reload()
  expect highlighted(tab)
    == ["On 2025 sales, buying Brandt would add 9 percentage points to Alder’s share."]
  expect tab.texts(css(".base-step li")) == ["Market total 2025 1000"]
  expect tab.is_disabled(label_of(tab, total_2025)) and not tab.is_visible("Lock in the base")
  expect tab.texts(css(".earlier dd")) == ["39.7%", "5.7 points"]
  expect tab.count(css(".tick")) == 0
  expect not tab.is_visible("Next") and not tab.is_visible("Check a merger note")
}

test "a reload keeps the cells, but not a half-typed sum or a verdict that wasn't given" {
  tab = open_on_note()
  pick(tab, [total_2025], [alder_2025, brandt_2025])
  tab.type("Your figure", "(310 + 87")
  choose_verdict(tab, :stands)
  expect tab.is_checked("The draft is right")
  tab.reload()
  expect tab.texts(css(".chips li"))
    == ["Market total 2025 1000", "Alder 2025 310", "Brandt 2025 87"]
  expect tab.value("Your figure") == ""
  expect not tab.is_checked("The draft is right") and not tab.is_checked("The draft is wrong")
  check(tab, "39.7")
  expect tab.texts(css("form [role=alert]")) == ["Say whether the draft is right."]
}

test "two tabs share one note, and what's half typed in one isn't carried to the next sentence" {
  first = open_on_note()
  pick_needed(first)
  second = open_tab("/")
  second.type("Your figure", "31")
  check(first, "39.7", verdict: :stands)
  pick_needed(second)
  expect second.texts(css(".earlier dd")) == ["39.7%"] and second.value("Your figure") == ""
  expect first.texts(css(".base-step li")) == ["Market total 2024 800", "Market total 2025 1000"]
}

test "starting over leaves a note unfinished" {
  tab = open_on_note()
  give_figures(tab, ["31"])
  tab.click("Start over")
  tab.click("Forget them")
  expect tab.is_visible("Fill in this sentence")
    and tab.count(css(".paragraph, .watch-list li")) == 0
}
