// The drill that's under way. It's kept in the browser, so a reload neither loses it nor unlocks
// the base.
import storage
import ./rules/drill { Drill }
import ./rules/exercise { Verdict }
import ./rules/figure { Figure }
import ./rules/fraction { Fraction }
import ./rules/market { Cell }
import ./rules/merger { Conclusion }

var first_drill = new_drill()
live saved = storage.slot("drill", @first_drill)

pub live drill = @saved.value

fn new_drill() -> Drill { Drill(u32(Random.below(1 << 32))) }

pub fn toggle(cell: Cell) { @saved.change(it => it.toggle(cell)) }
pub fn lock_base() { @saved.change(it => it.lock_base()) }

pub fn submit(figure: Figure, verdict: Verdict?, unrounded: Fraction?) {
  @saved.change(it => it.submit(figure, verdict, unrounded: unrounded))
}

pub fn go_on() { @saved.change(it => it.go_on()) }
pub fn start_next_round() { @saved.change(it => it.start_next_round()) }

pub fn start_note() { @saved.change(it => it.start_note()) }
pub fn conclude_note(conclusion: Conclusion) { @saved.change(it => it.conclude_note(conclusion)) }
pub fn close_note() { @saved.change(it => it.close_note()) }

pub fn start_over() { @saved.set(new_drill()) }
