// The voyage that's being planned. Everything that the page shows is worked out from it.
import ./rules/examples { Example }
import ./rules/offer
import ./rules/voyage { Voyage }

pub var plan = Example.shallow_river.voyage()
pub live outcome = offer.fit(@plan)

pub fn open(take next: Voyage) { @plan = next }

pub fn change(make_change: fn(edit Voyage)) {
  var next = copy @plan
  make_change(edit next)
  open(next)
}
