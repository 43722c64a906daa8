import ./examples { Example }
import ./voyage { CargoTons, Leeway }

fn range_of(order: CargoTons?, more_or_less: Leeway) -> (Int, Int?) {
  planned = Voyage { ..Example.shallow_river.voyage(), order, more_or_less }
  (least(planned, :order), most(planned, :order))
}

test range_of {
  none, 20    => (0, none)
  32_333, 5   => (30_717, 33_949)
  34_501, 0   => (34_501, 34_501)
  1, 20       => (1, 1)
  100_000, 20 => (80_000, 120_000)
}
