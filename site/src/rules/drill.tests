import ./entry { read_entry }
import ./method { calculation_with }
import ./picks { needed_picks }
import ./samples { alder_2024, alder_2025, alder_buys_brandt, total_2024, total_2025 }
import ./slip { slips_for }

fn pick(edit drill: Drill, picks: Picks) {
  for cell in picks.base { drill.toggle(cell) }
  drill.lock_base()
  for cell in picks.others { drill.toggle(cell) }
}

// Picks the right cells, and gives the figure that these slips lead to.
fn answer_with(edit drill: Drill, slips: [Slip], verdict: Verdict? = none) {
  exercise = drill.work()?.exercise else panic("nothing is being worked")
  pick(edit drill, needed_picks(exercise.question))
  exact = calculation_with(exercise.question, slips).value(exercise.market) else panic("no value")
  drill.submit(
    Figure.rounded(exact, 1),
    if verdict is none { exercise.right_verdict() } else { verdict },
    unrounded: exact,
  )
}

fn play(edit drill: Drill, slips: [Slip] = []) {
  answer_with(edit drill, slips)
  drill.go_on()
}

test "a clean round has every measure, no traps and full marks" (seed: u32) {
  var drill = Drill(seed)
  for _ in 0..round_size { play(edit drill) }
  expect drill.stage == :round_over
  expect Set.of(drill.answers.map(answer => answer.exercise.question.measure)).size == 10
  expect drill.answers.all(answer => answer.trap is none and answer.marks().are_full())

  drill.start_next_round()
  drill.start_next_round()
  expect drill.earlier_rounds.map(score => score.cells) == [Tally { right: 10, out_of: 10 }]
  expect drill.answers.is_empty() and drill.stage == :choosing_base
}

test "a slip brings two traps, and passing both clears it" (seed: u32) {
  var drill = Drill(seed)
  play(edit drill, slips: [:wrong_end])
  for _ in 0..6 { play(edit drill) }
  expect drill.answers.map(answer => answer.trap == :wrong_end)
    == [false, true, false, true, false, false, false]
  expect drill.answers[1].exercise.draft is none
  expect drill.answers[3].exercise.draft is some(draft) and draft < -100
  expect drill.habits.queue.map(habit => habit.is_cleared()) == [true]
}

test "falling into a trap starts the count again" {
  var drill = Drill(1)
  play(edit drill, slips: [:wrong_end])
  play(edit drill)
  play(edit drill)
  play(edit drill, slips: [:wrong_end])
  expect drill.habits.queue.map(habit => (habit.times_made, habit.traps_passed)) == [(2, 0)]
}

test "a trap isn't passed by agreeing with its false draft" {
  var drill = Drill(1)
  play(edit drill, slips: [:wrong_end])
  play(edit drill)
  play(edit drill)
  answer_with(edit drill, [], verdict: :stands)
  expect drill.habits.queue.map(habit => habit.traps_passed) == [1]
}

test "a trap isn't passed by good arithmetic on the wrong base" {
  var drill = Drill(1)
  play(edit drill, slips: [:wrong_end])
  pick(edit drill, Picks { base: [total_2024], others: [total_2025] })
  (before, after) = (drill.exercise.market.at(total_2024), drill.exercise.market.at(total_2025))
  drill.submit(read_entry("({after} - {before}) / {before} * 100", :percent).figure, none)
  answer = drill.marked_answer() else panic("it wasn't marked")
  expect answer.trap == :wrong_end and answer.slips().is_empty()
  expect answer.marks().arithmetic and not answer.has_right_figure()
  expect drill.habits.queue.map(habit => habit.traps_passed) == [0]
}

test "two slips each need two traps of their own" {
  var drill = Drill(1)
  play(edit drill, slips: [:wrong_end, :backwards])
  for _ in 1..round_size { play(edit drill) }
  expect drill.answers.filter_map(answer => answer.trap)
    == [:backwards, :wrong_end, :backwards, :wrong_end]
}

test "a slip on a round's last table gets its traps in the next round" (seed: u32) {
  var drill = Drill(seed)
  for _ in 1..round_size { play(edit drill) }
  made = slips_for(drill.exercise.question.measure)[0]
  play(edit drill, slips: [made])
  drill.start_next_round()
  for _ in 0..5 { play(edit drill) }
  expect drill.answers.map(answer => answer.trap) == [some(made), none, some(made), none, none]
}

test "two habits take turns, even if one keeps being repeated" {
  var drill = Drill(1)
  play(edit drill, slips: [:wrong_end, :backwards])
  for _ in 0..6 {
    play(edit drill, slips: if drill.trap is some(slip) { [slip] } else { [] })
  }

  expect drill.answers.filter_map(answer => answer.trap) == [:backwards, :wrong_end, :backwards]
}

test "the base can't be empty, and can't be changed once it's locked" {
  var drill = Drill(1)
  drill.lock_base()
  for cell in [alder_2024, total_2024, total_2024] { drill.toggle(cell) }
  drill.lock_base()
  for cell in [alder_2024, alder_2025] { drill.toggle(cell) }
  expect drill.picks == Picks { base: [alder_2024], others: [alder_2025] }
}

test "a figure isn't taken from a single cell" {
  var drill = Drill(1)
  pick(edit drill, Picks { base: [alder_2024] })
  drill.submit(Figure.whole(1), none)
  expect drill.stage == :calculating and drill.answers.is_empty()
}

test "a step that's taken twice counts once" {
  var drill = Drill(1)
  answer_with(edit drill, [])
  drill.submit(Figure.whole(1), none)
  drill.go_on()
  drill.go_on()
  expect drill.answers.size == 1 and drill.dealt == 2
}

test "a drill that's saved comes back the same" {
  var drill = Drill(1)
  play(edit drill, slips: [:wrong_end])
  answer_with(edit drill, [:wrong_end])
  expect json.try_decode<Drill>(json.encode(drill)) == drill
}

test "a round is compared with the one just before it" {
  var drill = Drill(1)
  for round in 0..2 {
    for table in 0..round_size {
      play(edit drill, slips: if round + table == 0 { [:wrong_end] } else { [] })
    }

    drill.start_next_round()
    expect drill.last_round()?.arithmetic.right == 9 + round
  }
}

// Answers each sentence with the figure that its slips give, and concludes rightly.
fn check_note(edit drill: Drill, slips: [List<Slip>] = [[], [], [], []]) {
  drill.start_note_on(alder_buys_brandt())
  for made in slips { answer_with(edit drill, made) }
  drill.conclude_note(:no_closer_look)
  drill.close_note()
}

fn counts(drill: Drill) -> List<(Slip, Size, Size)> {
  drill.habits.queue.map(habit => (habit.slip, habit.times_made, habit.traps_passed))
}

test "a note's slips are recorded in order, and lead to tables of the kinds that they were made in" {
  var drill = Drill(1)
  answer_with(edit drill, [])
  check_note(edit drill, [[], [:partner_left_out], [:level_for_change], []])
  drill.go_on()
  for _ in 0..3 { play(edit drill) }
  expect drill.answers.filter_map(answer => (try answer.trap, answer.exercise.question.measure))
    == [(:level_for_change, :takeover_points), (:partner_left_out, :combined_points)]
}

test "a note clears nothing, and a slip that's made twice in one counts twice" {
  var drill = Drill(1)
  answer_with(edit drill, [])
  check_note(edit drill, [[], [:percent_for_points], [], []])
  drill.go_on()
  answer_with(edit drill, [])
  expect counts(drill) == [(:percent_for_points, 1, 1)]
  check_note(edit drill)
  expect counts(drill) == [(:percent_for_points, 1, 1)]
  check_note(edit drill, [[], [:percent_for_points], [:percent_for_points], []])
  expect counts(drill) == [(:percent_for_points, 3, 0)]
}

test "a faultless note makes no difference to the round, and the next note is another" (seed: u32) {
  var drill = Drill(seed)
  answer_with(edit drill, [])
  before = copy drill
  drill.start_note()
  first = drill.note?.paragraph else panic("there's no note")
  for _ in 0..4 { answer_with(edit drill, []) }
  drill.conclude_note(first.merger.right_conclusion())
  drill.close_note()
  expect drill == Drill { ..before, conclusions: Tally { right: 1, out_of: 1 } }
  drill.start_note()
  expect drill.note is some(second) and second.paragraph != first
}

test "a step in a note that comes too early, or twice, does nothing" {
  var drill = Drill(1)
  drill.start_note()
  expect drill.note is none
  answer_with(edit drill, [])
  drill.start_note_on(alder_buys_brandt())
  for _ in 0..4 {
    before = copy drill
    drill.lock_base()
    drill.submit(Figure.whole(1), :stands)
    drill.conclude_note(:closer_look)
    drill.close_note()
    drill.start_note()
    drill.go_on()
    expect drill == before
    answer_with(edit drill, [:unscaled])
  }

  expect drill.habits.queue.is_empty()
  drill.conclude_note(:closer_look)
  drill.conclude_note(:no_closer_look)
  expect drill.conclusions == Tally { right: 0, out_of: 1 }
  expect counts(drill) == [(:unscaled, 4, 0)]
}

test "a note that's saved comes back the same, unless it was concluded before it was worked" {
  var drill = Drill(1)
  answer_with(edit drill, [])
  drill.start_note()
  answer_with(edit drill, [])
  pick(edit drill, Picks { base: [total_2024] })
  saved = json.encode(drill)
  expect json.try_decode<Drill>(saved) == drill
  early = saved.replace(`"is_locked":true`, `"is_locked":true,"conclusion":"closer_look"`)
  expect early != saved and json.try_decode<Drill>(early.replace(`,"conclusion":null`, "")) is none
}

fn earlier_values(drill: Drill) -> List<Text> {
  work = drill.work() else panic("nothing is being worked")
  work.earlier.map(attempt => figure.unrounded_text(attempt.value()))
}

test "a sentence is given its own note's earlier answers, before they were rounded" {
  var drill = Drill(1)
  answer_with(edit drill, [])
  drill.start_note_on(alder_buys_brandt())
  expect earlier_values(drill).is_empty()
  answer_with(edit drill, [:unscaled])
  answer_with(edit drill, [])
  expect earlier_values(json.decode<Drill>(json.encode(drill))) == ["0.397", "5.7"]

  for _ in 0..2 { answer_with(edit drill, []) }
  drill.conclude_note(:closer_look)
  drill.close_note()
  drill.go_on()
  expect earlier_values(drill).is_empty()
  answer_with(edit drill, [])
  drill.start_note()
  expect earlier_values(drill).is_empty()
}

test "a saved answer whose denominator isn't positive isn't read" {
  var drill = Drill(1)
  answer_with(edit drill, [])
  drill.start_note_on(alder_buys_brandt())
  answer_with(edit drill, [])
  saved = json.encode(drill)
  damaged =
    saved.replace(`"denominator":"1000"`, each(`"denominator":"0"`, `"denominator":"-1000"`))
  expect damaged != saved and json.try_decode<Drill>(damaged) is none
}

test "the count of right conclusions outlasts the round" {
  var drill = Drill(1)
  answer_with(edit drill, [])
  check_note(edit drill)
  drill.go_on()
  for _ in 1..round_size { play(edit drill) }
  drill.start_next_round()
  expect drill.round_number() == 2 and drill.conclusions == Tally { right: 1, out_of: 1 }
}
