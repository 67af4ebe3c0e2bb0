import ../rules/habits { Habit, traps_to_pass }
import ../session

pub view WatchList() {
  // The queue's own order would give away which trap is next.
  live habits = session.drill.habits.queue.sorted_by(habit => (habit.is_cleared(), Int(habit.slip)))
  live just_tried = session.drill.marked_answer()?.trap

  <section class="watch-list">
    <h2 class="eyebrow">"Your slips"</h2>
    if @habits.is_empty() {
      <p class="muted">
        "None so far. If you make one, later tables will be shaped to catch it again."
      </p>
    }
    <ul>
      for habit in @habits {
        <li class.cleared={habit.is_cleared()} class.just-tried={@just_tried == habit.slip}>
          <b>{habit.slip.title}</b>
          <small>{progress(habit)}</small>
        </li>
      }
    </ul>
  </section>
}

fn progress(habit: Habit) -> Text {
  made = if habit.times_made == 1 { "Made once" } else { "Made {habit.times_made} times" }
  if habit.is_cleared() { return "{made} · cleared" }
  "{made} · {habit.traps_passed} of {traps_to_pass} shaped tables passed"
}
