fn with_two_slips() -> Habits {
  var habits = Habits()
  habits.note_slip(:wrong_end, :growth)
  habits.note_slip(:averaged, :combined_share)
  habits
}

test "a trap that's passed counts only for its own slip" {
  var habits = with_two_slips()
  habits.note_trap_passed(:wrong_end)
  expect habits.queue.map(habit => (habit.slip, habit.traps_passed))
    == [(:averaged, 0), (:wrong_end, 1)]
}

test "saved habits that list a slip twice can't be read" {
  saved = json.encode(with_two_slips())
  expect json.try_decode<Habits>(saved) == with_two_slips()
  expect json.try_decode<Habits>(saved.replace("averaged", "wrong_end")) is none
}
