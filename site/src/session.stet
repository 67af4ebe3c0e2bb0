// The drill that's under way. It's kept in the browser, so a reload neither loses it nor unlocks
// the base.
import storage
import ./rules/drill { Drill }
import ./rules/market { Cell }

var first_drill = new_drill()
live saved = storage.slot("drill", @first_drill)

pub live drill = @saved.value

fn new_drill() -> Drill { Drill(u32(Random.below(1 << 32))) }

pub fn toggle(cell: Cell) { @saved.change(it => it.toggle(cell)) }
pub fn lock_base() { @saved.change(it => it.lock_base()) }
