// The made-up ports, which lie around one open ocean, so that any two are a straight sail apart.
import json { Json }
import ./cargoes { Hundredths }
import ./water { Water }

pub type Depth = Hundredths where 2.00 <= it <= 25.00

// `east` and `south` are nautical miles from the corner of the chart. The depth and the water are
// the usual ones, and a voyage's own are in its Figures.
pub table Port  | title: Str       | depth: Depth | water: Water | east: Int | south: Int {
  amberly       | "Amberly"        | 10.50        | :fresh       | 520       | 900
  port_sorrel   | "Port Sorrel"    | 13.00        | :brackish    | 480       | 1600
  redcliff      | "Redcliff"       | 16.50        | :salt        | 1050      | 2300
  kestrel_sound | "Kestrel Sound"  | 14.50        | :salt        | 1500      | 380
  halfway_rock  | "Halfway Rock"   | 16.00        | :salt        | 2350      | 1180
  saint_odile   | "Saint Odile"    | 12.00        | :salt        | 2750      | 1900
  northwick     | "Northwick"      | 11.50        | :brackish    | 3300      | 420
  tamsin_bay    | "Tamsin Bay"     | 12.50        | :salt        | 4200      | 1050
  millers_reach | "Miller’s Reach" | 8.00         | :fresh       | 4320      | 1650
  cape_lantern  | "Cape Lantern"   | 15.50        | :salt        | 3750      | 2350
}

pub Port is Json

// The straight line between two ports, to the nearest mile.
pub fn Port.miles_to(self, other: Port) -> Int {
  claim never panics
  claim 0 <= result <= 5_000  // No leg is longer than the chart.
  claim is_distance(self, other, result)

  (across, down) = (other.east - @east, other.south - @south)
  half_miles = (4 * (across * across + down * down)).isqrt()
  (half_miles + 1) / 2
}

// By Pythagoras' rule, the true distance is within half a mile of `miles`.
pub spec fn is_distance(from: Port, to: Port, miles: Int) -> Bool {
  (across, down) = (2 * (to.east - from.east), 2 * (to.south - from.south))
  (short, long) = (max(0, 2 * miles - 1), 2 * miles + 1)
  miles >= 0 and short * short <= across * across + down * down < long * long
}
