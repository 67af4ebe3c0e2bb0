import test_tabs { css, open_tab }
import ./driving { answer_with, check, marks_shown, open_on, open_with, pick_for_growth, play }
import ./rules/exercise { Exercise }
import ./rules/question { Question }
import ./rules/samples { cement }

with test_tabs

test "two tabs share one drill, so a table can't be answered twice" {
  first = open_on(:growth)
  pick_for_growth(first)
  second = open_tab("/")
  second.type("Your figure", "50")
  check(first, "33.3")
  expect marks_shown(second) == ["Cells: right", "Arithmetic: wrong"]
  second.click("Next")
  expect first.is_visible("Round 1 · Table 2 of 10")
}

test "the drill goes on when the browser won't save it" {
  tab = open_on(:growth)
  tab.set_storage_full(true)
  pick_for_growth(tab)
  check(tab, "50")
  expect tab.is_visible("Ready to publish")
}

test "a saved drill that's damaged gives way to a new one" {
  tab = open_tab("/")
  tab.store(:local, "drill", `{"seed": 1, "exercise": 2}`)
  tab.reload()
  expect tab.is_visible("Round 1 · Table 1 of 10")
}

test "a drill that was saved before there were notes still opens, and can have one" {
  exercise = `{"market":{"product":"cement","earlier_year":2018,"firms":[`
    + `{"name":"Corvo","earlier":304,"later":329},{"name":"Elbe","earlier":365,"later":533},`
    + `{"name":"Halden","earlier":365,"later":430},{"name":"Kestrel","earlier":145,"later":202},`
    + `{"name":"Orsini","earlier":34,"later":36}]},`
    + `"question":{"measure":"growth","firm":3,"other":1,"year":"later"}}`
  picks = `{"base":[{"sales":[3,"earlier"]}],"others":[{"sales":[3,"later"]}]}`
  old_drill = `{"seed":1,"dealt":1,"exercise":`
    + exercise
    + `,"stage":"marked","picks":`
    + picks
    + `,"answers":[{"exercise":`
    + exercise
    + `,"attempt":{"picks":`
    + picks
    + `,"figure":{"units":"282","places":1}}}],"earlier_rounds":[],"habits":{"queue":[`
    + `{"slip":"wrong_end","measure":"growth","times_made":1,"traps_passed":0}]},"deck":["share",`
    + `"share_growth","share_points","combined_share","combined_growth","comparison","takeover"]}`
  tab = open_tab("/")
  tab.store(:local, "drill", old_drill)
  tab.reload()
  expect marks_shown(tab) == ["Cells: right", "Arithmetic: wrong"]
  tab.click("Check a merger note")
  expect tab.has_text(css(".draft"), "Sentence 1 of 4")
  expect tab.texts(css(".watch-list b")) == ["Measured from the wrong end"]
}

test "a note that was saved before there were keys has one for each figure" {
  tab = open_on(:growth)
  answer_with(tab, [])
  old_note = `"note":{"paragraph":{"merger":{"market":{"product":"roof tiles","earlier_year":2024,`
    + `"firms":[{"name":"Alder","earlier":176,"later":310},{"name":"Brandt","earlier":96,"later":87},`
    + `{"name":"Corvo","earlier":240,"later":281},{"name":"Dunmore","earlier":190,"later":204},`
    + `{"name":"Elbe","earlier":98,"later":118}]},"buyer":0,"target":1},"drafts":[40,17,9,28]},`
    + `"attempts":[{"picks":{"base":[{"total":"later"}],"others":[{"sales":[0,"later"]},`
    + `{"sales":[1,"later"]}]},"figure":{"units":"397","places":1},"verdict":"stands"},`
    + `{"picks":{"base":[{"total":"earlier"},{"total":"later"}],"others":[{"sales":[0,"earlier"]},`
    + `{"sales":[1,"earlier"]},{"sales":[0,"later"]},{"sales":[1,"later"]}]},`
    + `"figure":{"units":"-57","places":1},"verdict":"falls"}],`
    + `"picks":{"base":[{"total":"later"}],"others":[{"sales":[1,"later"]}]},"is_locked":true},`
  round = tab.stored(:local, "drill") else panic("nothing was saved")
  tab.store(:local, "drill", round.replace(`"conclusions"`, old_note + `"conclusions"`))
  tab.reload()
  for key in ["Combined share 39.7%", "−", "Its change −5.7 points"] { tab.click(key) }
  expect tab.has_text(css("form q"), "add 45.4 percentage points")
}

test "the page finds even the rarest shape of table" {
  question = Question { measure: :combined_share, firm: 3, other: 4 }
  tab = open_with(Exercise { market: cement(), question })
  play(tab, slips: [:rounded_to_tenths])
  answer_with(tab, [:rounded_to_tenths])
  expect tab.has_text(css(".trap-reveal"), "It caught you again.")
}

test "clicking and typing at random never breaks it" {
  set_time_limit(2m)
  tab = open_on(:growth, draft: 50)
  pick_for_growth(tab)
  tab.run_random_steps(200)
}
