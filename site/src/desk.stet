// The voyage that's being planned. Everything that the page shows is worked out from it.
import storage
import extra/undo
import ./rules/examples { Example }
import ./rules/offer
import ./rules/voyage { Knots, Voyage }

var history = undo.History<Voyage>.new()

// A drag of the speed slider makes many changes, which are undone as one.
var was_speed_last = false

live saved =
  storage.slot("voyage", Example.shallow_river.voyage(), on.outside_change: forget_history())

pub live plan = @saved.value
pub live outcome = offer.fit(@plan)
pub live is_unreadable = @saved.is_unreadable
pub live can_undo = @history.can_undo()
pub live can_redo = @history.can_redo()

pub fn open(take next: Voyage) {
  if next == @plan { return }
  @history.record(@plan)
  save(next)
}

pub fn change(make_change: fn(edit Voyage)) {
  @saved.read_again()
  var next = copy @plan
  make_change(edit next)
  open(next)
}

pub fn set_speed(knots: Knots) {
  @saved.read_again()
  if not @was_speed_last { @history.record(@plan) }
  save(Voyage { ..@plan, knots })
  @was_speed_last = true
}

pub fn undo_change() {
  var earlier = copy @plan
  if @history.undo(edit earlier) { save(earlier) }
}

pub fn redo_change() {
  var later = copy @plan
  if @history.redo(edit later) { save(later) }
}

fn save(next: Voyage) {
  @was_speed_last = false
  @saved.set(next)
}

// Undo would otherwise erase what another tab has done.
fn forget_history() {
  @history.clear()
  @was_speed_last = false
}
