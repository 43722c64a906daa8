// Voyages to start from. Each shows a different way in which the load is limited.
import ./figures { Figures }
import ./ports { Depth, Port }
import ./vessels { Vessel }
import ./voyage { Call, Voyage }

pub table Example | label: Str {
  shallow_river   | "A shallow river"
  light_oats      | "Light oats"
  full_tanks      | "Too much fuel"
  closed_hold     | "A closed hold"
  order_in_tons   | "An order in tons"
}

pub fn Example.voyage(self) -> Voyage {
  match self {
    :shallow_river => Voyage {
      vessel: :marigold,
      cargo: :wheat,
      calls: [
        Call(:port_sorrel, :load, refuel: :just_enough),
        Call(:halfway_rock, :no_cargo, refuel: :just_enough),
        Call(:tamsin_bay, :discharge, share: 20),
        Call(:millers_reach, :discharge, share: 80),
      ],
      figures: with_depth(:millers_reach, 9.00),
    }
    :light_oats => Voyage {
      vessel: :little_tern,
      cargo: :oats,
      calls: [Call(:amberly, :load, refuel: :just_enough), Call(:northwick, :discharge)],
    }
    :full_tanks => Voyage {
      vessel: :prairie_star,
      cargo: :wheat,
      calls: [
        Call(:kestrel_sound, :load, refuel: :just_enough),
        Call(:halfway_rock, :no_cargo, refuel: :fill_tanks),
        Call(:cape_lantern, :discharge),
      ],
    }
    :closed_hold => Voyage {
      vessel: :long_harvest,
      cargo: :iron_ore,
      calls: [Call(:redcliff, :load, refuel: :just_enough), Call(:cape_lantern, :discharge)],
      figures: with_closed_hold(:long_harvest, 4),
    }
    :order_in_tons => Voyage {
      vessel: :prairie_star,
      cargo: :corn,
      calls: [
        Call(:amberly, :load, refuel: :just_enough),
        Call { ..Call(:kestrel_sound, :load, refuel: :just_enough), at_most: 15_000 },
        Call { ..Call(:cape_lantern, :discharge), at_least: 20_000, at_most: 20_000 },
        Call { ..Call(:tamsin_bay, :discharge), at_least: 25_000 },
      ],
      order: 55_000,
      more_or_less: 10,
      division: :by_tons,
    }
  }
}

fn with_depth(port: Port, depth: Depth) -> Figures {
  var figures = Figures()
  figures.set_depth(port, depth)
  figures
}

fn with_closed_hold(vessel: Vessel, number: Int) -> Figures {
  var figures = Figures()
  figures.set_closed_holds(vessel, [number])
  figures
}
