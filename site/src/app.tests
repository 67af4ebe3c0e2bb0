import test_tabs { BrowserTab, css, open_tab, role, wait }
import ./driving {
  answer_with, check, choose_verdict, click_cells, label_of, marks_shown, open_on, open_with, pick,
  pick_for_growth, pick_for_share_growth, play,
}
import ./rules/exercise { Exercise }
import ./rules/question { Question }
import ./rules/samples { alder_2024, alder_2025, cement, corvo_2025, elbe_2025, total_2025 }

with test_tabs

test "the table shows each firm's sales, and totals that add up" {
  tab = open_on(:growth)
  expect tab.texts(css(".sales th")) == ["Firm", "2024", "2025"]
  expect tab.texts(css(".sales td")).join(" ")
    == "Alder 100 150 Brandt 60 45 Corvo 173 221 Dunmore 130 141 Elbe 37 68 Market total 500 625"
}

test "each cell's button is named by its row, its year and its sales" {
  tab = open_on(:growth)
  names = [1, 2, 3, 4, 5, 6].flat_map(row => {
    [2, 3].map(
      column => tab.name_of(css(".sales tr:nth-child({row}) td:nth-child({column}) .cell"))
    )
  })

  expect names == [
    "Alder 2024: 100", "Alder 2025: 150", "Brandt 2024: 60", "Brandt 2025: 45", "Corvo 2024: 173",
    "Corvo 2025: 221", "Dunmore 2024: 130", "Dunmore 2025: 141", "Elbe 2024: 37", "Elbe 2025: 68",
    "Market total 2024: 500", "Market total 2025: 625",
  ]
}

test "a first visit invents a table whose totals add up" {
  numbers = open_tab("/").texts(css(".cell span")).filter_map(text => text.to_int())
  expect numbers.size == 12
  for column in 0..2 {
    expect [0, 2, 4, 6, 8].sum(at => numbers[at + column]) == numbers[10 + column]
  }
}

fn open_readme_example() -> BrowserTab {
  pasted = """
    \{"seed": 7, "deck": [], "exercise": \{
    "question": \{"measure": "growth", "firm": 0, "other": 1},
    "market": \{"product": "roof tiles", "earlier_year": 2024, "firms": [
    \{"name": "Alder", "earlier": 176, "later": 310}, \{"name": "Brandt", "earlier": 96, "later": 87},
    \{"name": "Corvo", "earlier": 240, "later": 281}, \{"name": "Dunmore", "earlier": 190, "later": 204},
    \{"name": "Elbe", "earlier": 98, "later": 118}]}}}
    """
  tab = open_tab("/")
  tab.store(:local, "drill", pasted)
  tab.reload()
  expect tab.texts(css(".claim")) == ["Alder’s sales rose or fell by ___% between 2024 and 2025."]
  pick_for_growth(tab)
  tab
}

test "README.md's right figure and right sum are ready to publish" {
  tab = open_readme_example()
  check(tab, each("76.1", "(310 - 176) / 176 * 100"))
  expect tab.is_visible("Ready to publish")
}

test "README.md's wrong figure gets the words that it quotes, and then a shaped table" {
  tab = open_readme_example()
  check(tab, "43.2")
  expect marks_shown(tab) == ["Cells: right", "Arithmetic: wrong"]
  expect tab.texts(css(".marks li"))[1] == "Arithmetic. You gave 43.2%, and the answer is 76.1%."
  expect tab.texts(css(".wrong-working :is(p, li)")) == [
    "Measured from the wrong end. Divide by what you start from, or by what follows “than”.",
    "(310 − 176) ÷ 310 × 100 = 43.225…",
  ]
  tab.click("Next")
  answer_with(tab, [])
  expect tab.has_text(css("blockquote"), "sales fell to less than nothing.")
}

test "the base can be changed until it's locked" {
  tab = open_on(:growth)
  expect tab.is_disabled("Lock in the base")
  click_cells(tab, [alder_2025, alder_2024, alder_2025])
  tab.click("Lock in the base")
  tab.reload()
  expect not tab.is_visible("Lock in the base")
  expect tab.texts(css(".base-step li")) == ["Alder 2024 100"]
}

test "there's nowhere to calculate until the base is locked" {
  tab = open_on(:growth)
  expect not tab.is_visible("Your figure")
  pick_for_growth(tab)
  expect tab.is_visible("Your figure") and tab.is_disabled(label_of(tab, alder_2024))
}

test "the cells and the arithmetic get separate marks" {
  slipped_sum = open_on(:growth)
  pick_for_growth(slipped_sum)
  check(slipped_sum, "55")
  expect marks_shown(slipped_sum) == ["Cells: right", "Arithmetic: wrong"]

  wrong_base = open_on(:growth)
  pick(wrong_base, [alder_2025], [alder_2024])
  check(wrong_base, "33.3")
  expect marks_shown(wrong_base) == ["Cells: wrong", "Arithmetic: right"]
}

test "a sum can be keyed in, and is read back as a sentence" {
  tab = open_on(:growth)
  pick_for_growth(tab)
  for key in "( 100 − 150 ) ÷ 150".split(' ') { tab.click(css(".keypad button", text: key)) }
  tab.click("× 100")
  expect tab.texts(css("form q")) == ["Alder’s sales fell by 33.3% between 2024 and 2025."]
}

test "a fraction that's right to its places is still right after the key for × 100" {
  // Elbe's 68 is 30.769…% of Corvo's 221.
  tab = open_with(Exercise {
    market: cement(),
    question: Question { measure: :takeover, firm: 2, other: 4 },
  })

  pick(tab, [corvo_2025], [elbe_2025])
  tab.type("Your figure", "0.31")
  tab.click("× 100")
  tab.click("Check")
  expect marks_shown(tab) == ["Cells: right", "Arithmetic: right"]
}

test "a half-filled answer isn't marked, and says what it lacks" {
  tab = open_on(:growth, draft: 50)
  pick(tab, [alder_2024], [])
  check(tab, "50")
  expect tab.texts(css("form [role=alert]")) == ["Click the other cells that you used."]
  click_cells(tab, [alder_2025])
  for (typed, complaint) in [
    ("", "Type your figure."),
    ("5/0", "That divides by zero."),
    ("50", "Say whether the draft is right."),
  ] {
    check(tab, typed)
    expect tab.texts(css("form [role=alert]")) == [complaint]
  }

  choose_verdict(tab, :falls)
  choose_verdict(tab, :stands)
  tab.click("Check")
  expect marks_shown(tab) == ["Cells: right", "Arithmetic: right", "Verdict: right"]
}

test "a second Enter doesn't skip the marks, and a reload doesn't undo them" {
  tab = open_on(:share_growth)
  pick_for_share_growth(tab)
  tab.type("Your figure", "4")
  tab.press("enter")
  tab.press("enter")
  tab.reload()
  expect marks_shown(tab) == ["Cells: right", "Arithmetic: wrong"]
}

test "the next exercise starts clean" {
  tab = open_on(:growth)
  pick_for_growth(tab)
  check(tab, "50")
  tab.click("Next")
  expect tab.count(css(".cell[aria-pressed=true]")) == 0
  pick(tab, [total_2025], [])
  expect tab.value("Your figure") == ""
}

test "opening the guide keeps what was typed" {
  tab = open_on(:growth)
  pick_for_growth(tab)
  tab.type("Your figure", "(150-")
  tab.click("Guide")
  expect tab.is_visible("One change, three true sentences")
  tab.click("Back to the drill")
  expect tab.value("Your figure") == "(150-"
}

test "the guide says what clears a slip" {
  tab = open_on(:growth)
  tab.click("Guide")
  expect tab.has_text(
    css(".guide"),
    "Full marks on two of those clear it: the right cells, the right figure, and the right verdict",
  )
}

test "the guide explains merger notes, and gives the rule" {
  tab = open_on(:growth)
  tab.click("Guide")
  expect tab.has_text(css(".guide"), "is 40% or more and the deal adds 5 points or more.")
  expect tab.has_text(css(".guide"), "Nothing is marked until you’ve given your conclusion")
  expect tab.has_text(css(".guide"), "Each answer becomes a key on the keypad")
}

test "starting over asks first, and then forgets the scores and the slips" {
  tab = open_on(:growth)
  play(tab, slips: [:wrong_end])
  tab.click("Start over")
  tab.click("Cancel")
  expect tab.is_visible("Measured from the wrong end")
  tab.click("Start over")
  tab.click("Forget them")
  expect tab.is_visible("Round 1 · Table 1 of 10")
    and not tab.is_visible("Measured from the wrong end")
}

test "the keyboard can find out what the button with only an icon does" {
  tab = open_on(:growth)
  tab.focus("Guide")
  tab.press("shift+tab")
  wait(1s)
  expect tab.texts(role(:tooltip)) == ["Start over"]
}

test "it fits a small phone" {
  tab = open_on(:share_growth, draft: 50)
  tab.resize(340, 700)
  expect not tab.overflows_horizontally(css("html"))
  answer_with(tab, [:wrong_end])
  expect not tab.overflows_horizontally(css("html"))
  expect not tab.bounding_box(css("h1 mark")).overlaps(tab.bounding_box("Start over"))
}
