import test_tabs { BrowserTab, css }
import ../driving {
  answer_with, answered, check, give_answer, give_figures, marks_shown, open_on, open_sample_note,
  pick, pick_needed, pick_swapped, play,
}
import ../rules/samples { alder_2024, alder_2025, roof_tiles }

with test_tabs

test "the table after a slip turns it into nonsense, and says so only afterwards" {
  tab = open_on(:growth)
  play(tab, slips: [:wrong_end])
  expect tab.count(css(".trap-reveal, .just-tried")) == 0
  answer_with(tab, [:wrong_end])
  expect tab.has_text(css(".trap-reveal"), "It caught you again.")
  expect tab.has_text(css("blockquote"), "sales fell to less than nothing.")
  expect tab.texts(css(".just-tried small")) == ["Made 2 times · 0 of 2 shaped tables passed"]

  [before, after] = tab.texts(css(".cell[aria-pressed=true] span"))
      .filter_map(text => text.to_int())
    else panic("two cells were used")
  expect before - after > after
}

test "passing two shaped tables clears a slip" {
  tab = open_on(:share)
  play(tab, slips: [:rivals_only])
  answer_with(tab, [])
  expect tab.has_text(css(".trap-reveal"), "You didn’t repeat it.")
  expect tab.has_text(css("blockquote"), "sold more than the whole market.")
  expect tab.has_text(css(".trap-reveal p:last-child"), "had only part of the market.")
  expect tab.texts(css(".watch-list small")) == ["Made once · 1 of 2 shaped tables passed"]

  tab.click("Next")
  play(tab)
  answer_with(tab, [])
  expect tab.is_visible("Well caught")
  expect tab.texts(css(".watch-list li > *"))
    == ["Divided by the rivals alone", "Made once · cleared"]
}

test "a shaped table isn't passed by getting it wrong in another way" {
  tab = open_on(:share)
  play(tab, slips: [:rivals_only])
  answer_with(tab, [:wrong_year])
  expect tab.texts(css(".just-tried small")) == ["Made once · 0 of 2 shaped tables passed"]
}

fn expect_not_counted(tab: BrowserTab, reason: Str, passed: Int) {
  expect tab.texts(css(".watch-list small")) == ["Made once · {passed} of 2 shaped tables passed"]
  expect tab.has_text(css(".trap-reveal"), "this table didn’t count, because {reason}.")
  expect not tab.has_text(css(".trap-reveal"), "You didn’t repeat it")
}

// Goes through the ordinary table that comes between two shaped ones.
fn go_to_next_trap(tab: BrowserTab) {
  tab.click("Next")
  play(tab)
}

test "the right figure on a shaped table counts only with the right cells and verdict" {
  set_time_limit(2m)
  tab = open_on(:growth)
  pick(tab, [alder_2025], [alder_2024])
  check(tab, "33.3")
  expect tab.texts(css(".watch-list b")) == ["Measured from the wrong end"]

  tab.click("Next")
  pick_swapped(tab)
  give_answer(tab, [])
  expect marks_shown(tab) == ["Cells: wrong", "Arithmetic: right"]
  expect_not_counted(tab, "your cells were wrong", 0)

  go_to_next_trap(tab)
  answer_with(tab, [])
  expect tab.texts(css(".watch-list small")) == ["Made once · 1 of 2 shaped tables passed"]

  go_to_next_trap(tab)
  pick_swapped(tab)
  give_answer(tab, [])
  expect marks_shown(tab) == ["Cells: wrong", "Arithmetic: right", "Verdict: right"]
  expect_not_counted(tab, "your cells were wrong", 1)

  go_to_next_trap(tab)
  pick_needed(tab)
  give_answer(tab, [], misjudges: true)
  expect_not_counted(tab, "your verdict was wrong", 1)

  go_to_next_trap(tab)
  answer_with(tab, [])
  expect tab.has_text(css(".trap-reveal"), "You didn’t repeat it.")
  expect tab.texts(css(".watch-list small")) == ["Made once · cleared"]
}

test "a shaped table with the wrong cells and the wrong verdict blames both" {
  set_time_limit(2m)
  tab = open_on(:growth)
  play(tab, slips: [:wrong_end])
  answer_with(tab, [])
  go_to_next_trap(tab)
  pick_swapped(tab)
  give_answer(tab, [], misjudges: true)
  expect_not_counted(tab, "your cells and your verdict were wrong", 1)
}

test "a trap that's avoided says what the slip would have given" {
  tab = open_on(:comparison)
  play(tab, slips: [:money_for_percent])
  answer_with(tab, [])
  [own, rivals] = [".role-used span", ".role-base span"].filter_map(
    cell => tab.texts(css(cell))[0].to_int()
  ) else panic("both are numbers")
  expect tab.has_text(css(".trap-reveal"), "It would have given −{rivals - own}.0%,")
}

test "a figure that a second slip moved isn't said to carry the trap's takeaway" {
  tab = open_on(:growth)
  play(tab, slips: [:wrong_end])
  answer_with(tab, [:wrong_end, :backwards])
  expect tab.has_text(css(".trap-reveal"), "By itself, that slip would have given −")
}

test "agreeing with a draft that wasn't multiplied by 100 is making that slip again" {
  set_time_limit(2m)
  tab = open_on(:share)
  play(tab, slips: [:unscaled])
  play(tab)
  play(tab)
  expect tab.texts(css(".claim strong")) == ["1%"]
  pick_needed(tab)
  check(tab, "1", verdict: :stands)
  expect tab.has_text(css(".trap-reveal"), "It caught you again.")
  expect tab.texts(css(".just-tried small")) == ["Made 2 times · 0 of 2 shaped tables passed"]
}

test "a slip on the tenth table outlasts the report and a reload" {
  set_time_limit(2m)
  tab = open_on(:growth)
  for _ in 0..9 { play(tab) }
  play(tab, slips: [:unscaled])
  tab.click("Start round 2")
  tab.reload()
  answer_with(tab, [])
  expect tab.has_text(css(".trap-reveal"), "You didn’t repeat it.")
  expect tab.texts(css(".watch-list li > *"))
    == ["Not multiplied by 100", "Made once · 1 of 2 shaped tables passed"]
}

test "after a note that was opened from a shaped table, its slip takes turns with the earlier one" {
  set_time_limit(2m)
  tab = answered(roof_tiles(), :growth, [alder_2025], [alder_2024], "43.2")
  expect tab.texts(css(".wrong-working strong")) == ["Measured from the wrong end."]
  tab.click("Next")
  answer_with(tab, [])
  expect tab.texts(css(".just-tried b")) == ["Measured from the wrong end"]

  open_sample_note(tab)
  give_figures(tab, ["39.7", "9", "8.7", "28.1"])
  for button in ["No closer look", "Back to table 2"] { tab.click(button) }
  shaped_for = [3, 4, 5, 6].map(number => {
    tab.click("Next")
    expect tab.is_visible("Round 1 · Table {number} of 10")
    answer_with(tab, [])
    tab.texts(css(".just-tried b")).join("")
  })

  expect shaped_for == ["", "One firm left out", "", "Measured from the wrong end"]
  expect tab.texts(css(".just-tried small")) == ["Made once · cleared"]
}
