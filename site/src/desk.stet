// The voyage that's being planned. Everything that the page shows is worked out from it.
import ./rules/examples { Example }
import ./rules/offer
import ./rules/voyage { Voyage }

pub var plan = Example.shallow_river.voyage()
pub live outcome = offer.fit(@plan)

pub fn open(take next: Voyage) { @plan = next }
