// The voyage that's being planned. Everything that the page shows is worked out from it.
import storage
import extra/undo
import ./rules/examples { Example }
import ./rules/offer
import ./rules/ports { Port }
import ./rules/routing
import ./rules/voyage { Call, Knots, Voyage }

var history = undo.History<Voyage>.new()

// A slide of the speed makes many changes, which are undone as one. This is the voyage before it.
var before_slide: Voyage? = none

live saved =
  storage.slot("voyage", Example.shallow_river.voyage(), on.outside_change: forget_history())

pub live plan = @saved.value
pub live outcome = offer.fit(@plan)
pub live is_unreadable = @saved.is_unreadable

live has_slid = @before_slide is some(before) and before != @plan
pub live can_undo = @has_slid or @history.can_undo()
pub live can_redo = not @has_slid and @history.can_redo()

pub fn open(next: Voyage) { change(it => it = copy next) }
pub fn change(make_change: fn(edit Voyage)) { step(it => @history.change(edit it, make_change)) }
pub fn undo_change() { step(it => @history.undo(edit it)) }
pub fn redo_change() { step(it => @history.redo(edit it)) }

pub fn change_call(port: Port, make_change: fn(edit Call)) {
  change(it => routing.change_call(edit it, port, make_change))
}

pub fn slide_to(knots: Knots) {
  save(it => {
    if @before_slide is none { @before_slide = copy it }
    it.knots = knots
  })
}

pub fn end_slide() {
  if @has_slid and @before_slide is some(before) { @history.record(before) }
  @before_slide = none
}

fn step(make_change: fn(edit Voyage)) {
  end_slide()
  save(make_change)
}

// Every save starts from what's stored, since this tab may not have heard of another's change.
fn save(make_change: fn(edit Voyage)) {
  @saved.read_again()
  var next = copy @plan
  make_change(edit next)
  if next != @plan { @saved.set(next) }
}

// Undo would otherwise erase what another tab has done.
fn forget_history() {
  @history.clear()
  @before_slide = none
}
