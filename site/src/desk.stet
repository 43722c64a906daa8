// The voyage that's being planned. Everything that the page shows is worked out from it.
import storage
import extra/undo
import ./rules/examples { Example }
import ./rules/offer
import ./rules/voyage { Knots, Voyage }

var history = undo.History<Voyage>.new()

// A drag of the speed slider makes many changes, which are undone as one.
var was_speed_last = false

live saved =
  storage.slot("voyage", Example.shallow_river.voyage(), on.outside_change: forget_history())

pub live plan = @saved.value
pub live outcome = offer.fit(@plan)
pub live is_unreadable = @saved.is_unreadable
pub live can_undo = @history.can_undo()
pub live can_redo = @history.can_redo()

pub fn open(next: Voyage) { change(it => it = copy next) }

pub fn change(make_change: fn(edit Voyage)) { save(it => @history.change(edit it, make_change)) }

pub fn set_speed(knots: Knots) {
  save(it => {
    if not @was_speed_last { @history.record(it) }
    it.knots = knots
  })

  @was_speed_last = true
}

pub fn undo_change() { save(it => @history.undo(edit it)) }
pub fn redo_change() { save(it => @history.redo(edit it)) }

// Every save starts from what's stored, since this tab may not have heard of another's change.
fn save(make_change: fn(edit Voyage)) {
  @saved.read_again()
  var next = copy @plan
  make_change(edit next)
  @was_speed_last = false
  if next != @plan { @saved.set(next) }
}

// Undo would otherwise erase what another tab has done.
fn forget_history() {
  @history.clear()
  @was_speed_last = false
}
