// The made-up fleet, and how deep each ship floats. Weights are in metric tons, volumes in cubic
// meters and drafts in centimeters, all as whole numbers, so that no limit is lost in rounding.
import json { Json }
import ./water { Water }

// The last three columns are tons of fuel: what the tanks hold, and what's burned in a day.
pub table Vessel | title: Str | class: Str | tank_tons: Int | engine_tons: Int
    | generator_tons: Int {
  little_tern  | "Little Tern"  | "Coaster"   | 450   | 10 | 1
  marigold     | "Marigold"     | "Handysize" | 1_500 | 22 | 2
  prairie_star | "Prairie Star" | "Ultramax"  | 2_000 | 28 | 2
  long_harvest | "Long Harvest" | "Panamax"   | 2_500 | 33 | 3
}

pub Vessel is Json

// A hull is treated as a box that displaces `volume_per_cm` for each centimeter of draft. The first
// `keel_cm` displace nothing, which makes up for the way that a real hull narrows toward its keel.
pub data Hull { empty_tons: Int, volume_per_cm: Int, keel_cm: Int, load_line_cm: Int }

pub table Vessel.hull(self) -> Hull {
  :little_tern  => Hull { empty_tons: 3_000, volume_per_cm: 18, keel_cm: 80, load_line_cm: 720 }
  :marigold     => Hull { empty_tons: 9_800, volume_per_cm: 50, keel_cm: 100, load_line_cm: 1040 }
  :prairie_star => Hull { empty_tons: 11_800, volume_per_cm: 60, keel_cm: 120, load_line_cm: 1320 }
  :long_harvest => Hull { empty_tons: 14_200, volume_per_cm: 70, keel_cm: 120, load_line_cm: 1440 }
}

// This is Archimedes' rule: she floats at this draft or higher if the water that she would push
// aside there weighs at least as much as she does.
pub spec fn floats_within(vessel: Vessel, carried: Int, water: Water, draft_cm: Int) -> Bool {
  hull = vessel.hull()
  displaced_kg = (draft_cm - hull.keel_cm) * hull.volume_per_cm * water.density
  (hull.empty_tons + carried) * 1000 <= displaced_kg
}

// Her draft with this weight of cargo and fuel aboard, rounded up to a centimeter.
pub fn Vessel.draft_cm(self, carried: Int, water: Water) -> Int {
  claim every limit: Int {
    (result <= limit) == floats_within(self, carried, water, limit)
  }

  hull = @hull()
  kilograms = (hull.empty_tons + carried) * 1000
  hull.keel_cm + kilograms.ceil_div(hull.volume_per_cm * water.density)
}

// The most cargo and fuel that she can carry at this draft. It's negative if she draws more than
// that when she's empty.
pub fn Vessel.deadweight_at(self, draft_cm: Int, water: Water) -> Int {
  claim every carried: Int {
    (carried <= result) == floats_within(self, carried, water, draft_cm)
  }

  hull = @hull()
  displaced_kg = (draft_cm - hull.keel_cm) * hull.volume_per_cm * water.density
  displaced_kg.floor_div(1000) - hull.empty_tons
}

// The load line limits her weight. In fresh water the mark may go under, since she'll rise to it
// when she reaches the sea.
pub fn Vessel.deadweight(self) -> Int { @deadweight_at(@hull().load_line_cm, :salt) }

pub proof fn rises_as_she_lightens(vessel: Vessel, carried: u32, burned: u32, water: Water) {
  claim vessel.draft_cm(Int(carried) - burned, water) <= vessel.draft_cm(carried, water)
}

pub proof fn sinks_in_fresher_water(vessel: Vessel, carried: u32) {
  claim vessel.draft_cm(carried, :salt) <= vessel.draft_cm(carried, :brackish)
  claim vessel.draft_cm(carried, :brackish) <= vessel.draft_cm(carried, :fresh)
}
