// The figures that the operator has entered. Each belongs to its port, whether or not the voyage
// calls there.
import json { Json }
import ./ports { Depth, Port }
import ./water { Water }

// A usual figure has no entry, so a voyage is equal to what it was once a figure is put back.
pub type Figures { depths: Map<Port, Depth> = Map(), waters: Map<Port, Water> = Map() }

pub Figures is Json

pub fn Figures.new() -> Figures {
  claim every port: Port {
    result.depth(port) == port.depth and result.water(port) == port.water
  }

  Figures {}
}

pub fn Figures.depth(self, port: Port) -> Depth { @depths.get(port) else port.depth }
pub fn Figures.water(self, port: Port) -> Water { @waters.get(port) else port.water }

pub fn Figures.set_depth(edit self, port: Port, depth: Depth) {
  claim every it: Port {
    @depth(it) == (if it == port { depth } else { old @depth(it) })
  }

  claim identical(self, Figures { ..old self, depths: @depths })

  if depth == port.depth { @depths.swap_remove(port) } else { @depths[port] = depth }
}

pub fn Figures.set_water(edit self, port: Port, water: Water) {
  claim every it: Port {
    @water(it) == (if it == port { water } else { old @water(it) })
  }

  claim identical(self, Figures { ..old self, waters: @waters })

  if water == port.water { @waters.swap_remove(port) } else { @waters[port] = water }
}
