// What each hold can take, and how a cargo is spread among them.
import ./cargoes { Stowage }
import ./vessels { Vessel }

// `floor_tons` is the most that the hold's floor can bear.
pub data Hold { volume: u16, floor_tons: u16, is_open: Bool = true }

// Far more than any ship has. This only serves to prove that no total of cargo overflows.
const most_holds = 100

// A ship's holds, from the bow to the stern. `closed` has hold numbers, which start at 1.
pub fn of(vessel: Vessel, closed: [Int]) -> List<Hold> {
  claim never panics
  claim result.size <= most_holds
  claim result.map(hold => (hold.volume, hold.floor_tons)) == sizes(vessel)
  claim are_closed(result, closed)
  claim every hold in result { not hold.is_open or fits(hold, 3.00, tons: 1) }

  built = sizes(vessel)
  List.filled_by(built.size, at => Hold {
    volume: built[at].0,
    floor_tons: built[at].1,
    is_open: not closed.has(at + 1),
  })
}

// Whether these holds are closed, and no others.
pub spec fn are_closed(holds: [Hold], closed: [Int]) -> Bool {
  every number in 1..=holds.size { holds[number - 1].is_open != closed.has(number) }
}

// Each pair is a hold's volume and what its floor can bear.
pub fn sizes(vessel: Vessel) -> List<(u16, u16)> {
  match vessel {
    :little_tern => [(3_300, 3_200), (4_200, 4_100), (3_900, 3_800)]
    :marigold => [(8_200, 8_000), (10_500, 9_800), (10_500, 9_800), (10_500, 9_800), (9_300, 8_800)]
    :prairie_star => [
      (14_000, 13_500), (16_600, 15_500), (16_000, 15_500), (16_600, 15_500), (15_300, 14_500),
    ]
    :long_harvest => [
      (12_200, 11_500), (14_500, 13_000), (14_500, 13_000), (13_600, 13_000), (14_500, 13_000),
      (14_500, 13_000), (13_200, 12_500),
    ]
  }
}

pub spec fn fits(hold: Hold, stowage: Stowage, tons: Int) -> Bool {
  has_room = tons * stowage.units <= hold.volume * 100
  tons >= 0 and has_room and tons <= hold.floor_tons and (hold.is_open or tons == 0)
}

// The most whole tons that this hold can take.
pub fn Hold.capacity(self, stowage: Stowage) -> Int {
  claim every tons: Int { fits(self, stowage, tons) == (0 <= tons <= result) }
  claim 0 <= result <= @floor_tons

  if @is_open { min(@tons_to_fill(stowage), Int(@floor_tons)) } else { 0 }
}

pub fn Hold.tons_to_fill(self, stowage: Stowage) -> Int { Int(@volume) * 100 / stowage.units }

pub fn capacity(holds: [Hold], stowage: Stowage) -> Int {
  claim result == room_in(holds, stowage)

  holds.sum(hold => hold.capacity(stowage))
}

pub spec fn room_in(holds: [Hold], stowage: Stowage) -> Int {
  holds.sum(hold => hold.capacity(stowage))
}

// Whether `stowed` puts exactly this cargo in the holds, and overfills none of them.
pub spec fn is_stowed(holds: [Hold], stowage: Stowage, cargo: Int, stowed: [Int]) -> Bool {
  stowed.size == holds.size
    and stowed.sum() == cargo
    and every at in 0..holds.size { fits(holds[at], stowage, stowed[at]) }
}

// Fills every hold to about the same fraction of what it can take, which keeps the ship level.
pub fn stow(holds: [Hold], stowage: Stowage, cargo: Int) -> List<Int> {
  require 0 <= cargo <= capacity(holds, stowage)
  claim is_stowed(holds, stowage, cargo, result)

  var stowed = List<Int>(), cargo_left = cargo, room_left = capacity(holds, stowage)
  for at, hold in holds {
    invariant room_left == holds[at..].sum(later => later.capacity(stowage))
    invariant 0 <= cargo_left <= room_left
    invariant is_stowed(holds[..at], stowage, cargo - cargo_left, stowed)

    room = hold.capacity(stowage)
    tons = fair_share(cargo_left, room, room_left)
    stowed.push(tons)
    cargo_left -= tons
    room_left -= room
  }

  stowed
}

fn fair_share(cargo: Int, room: Int, all_room: Int) -> Int {
  claim if 0 <= cargo <= all_room and 0 <= room <= all_room {
    0 <= result <= room and 0 <= cargo - result <= all_room - room
  }

  if all_room == 0 { 0 } else { cargo * room / all_room }
}

// No other way of spreading the cargo would get more aboard.
pub proof fn nothing_stows_more(holds: [Hold], stowage: Stowage, cargo: Int, stowed: [Int]) {
  require is_stowed(holds, stowage, cargo, stowed)
  claim cargo <= room_in(holds, stowage)

  if holds.size > 0 {
    nothing_stows_more(holds[1..], stowage, cargo - stowed[0], stowed[1..])
  }
}

pub proof fn room_is_bounded(holds: [Hold], stowage: Stowage) {
  claim room_in(holds, stowage) <= holds.size * u16.max_value()
}
