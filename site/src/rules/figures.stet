// The figures that the operator has entered. Each belongs to its port, ship or cargo, whether or
// not the voyage is using that.
import json { Json }
import ./cargoes { Cargo, Stowage }
import ./ports { Depth, Port }
import ./vessels { Vessel }
import ./water { Water }

pub type Figures {
  depths: Map<Port, Depth> = Map(),
  waters: Map<Port, Water> = Map(),
  closed: Map<Vessel, List<Int>> = Map(),
  stowages: Map<Cargo, Stowage> = Map(),
}

pub Figures is Json

pub fn Figures.new() -> Figures {
  claim every port: Port {
    result.depth(port) == port.depth and result.water(port) == port.water
  }

  claim every vessel: Vessel { result.closed_holds(vessel).is_empty() }
  claim every cargo: Cargo { result.stowage(cargo) == cargo.stowage }

  Figures {}
}

pub fn Figures.depth(self, port: Port) -> Depth { @depths.get(port) else port.depth }
pub fn Figures.water(self, port: Port) -> Water { @waters.get(port) else port.water }
pub fn Figures.stowage(self, cargo: Cargo) -> Stowage { @stowages.get(cargo) else cargo.stowage }

// These are hold numbers, which start at 1.
pub fn Figures.closed_holds(self, vessel: Vessel) -> List<Int> { @closed.get(vessel) else [] }

pub fn Figures.set_depth(edit self, port: Port, depth: Depth) {
  claim every it: Port {
    @depth(it) == (if it == port { depth } else { old @depth(it) })
  }

  claim identical(self, Figures { ..old self, depths: @depths })

  enter(edit @depths, port, depth, usual: port.depth)
}

pub fn Figures.set_water(edit self, port: Port, water: Water) {
  claim every it: Port {
    @water(it) == (if it == port { water } else { old @water(it) })
  }

  claim identical(self, Figures { ..old self, waters: @waters })

  enter(edit @waters, port, water, usual: port.water)
}

pub fn Figures.set_stowage(edit self, cargo: Cargo, stowage: Stowage) {
  claim every it: Cargo {
    @stowage(it) == (if it == cargo { stowage } else { old @stowage(it) })
  }

  claim identical(self, Figures { ..old self, stowages: @stowages })

  enter(edit @stowages, cargo, stowage, usual: cargo.stowage)
}

pub fn Figures.set_closed_holds(edit self, vessel: Vessel, numbers: List<Int>) {
  claim every it: Vessel {
    @closed_holds(it) == (if it == vessel { numbers } else { old @closed_holds(it) })
  }

  claim identical(self, Figures { ..old self, closed: @closed })

  enter(edit @closed, vessel, numbers, usual: [])
}

pub fn Figures.set_hold(edit self, vessel: Vessel, number: Int, is_open: Bool) {
  claim every it: Vessel {
    every hold: Int {
      @closed_holds(it).has(hold)
        == (if it == vessel and hold == number {
          not is_open
        } else {
          (old @closed_holds(it)).has(hold)
        })
    }
  }

  claim identical(self, Figures { ..old self, closed: @closed })

  var numbers = @closed_holds(vessel).filter(closed => closed != number)
  if not is_open { numbers.push(number) }
  @set_closed_holds(vessel, numbers)
}

// A usual figure has no entry, so a voyage is equal to what it was once a figure is put back.
fn enter<K: Key + Copy + Owned, V: Equal + Copy + Owned>(
  edit entries: Map<K, V>,
  owner: K,
  figure: V,
  usual: V,
) {
  if figure == usual { entries.swap_remove(owner) } else { entries[owner] = figure }
}
