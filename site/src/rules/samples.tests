import ./voyage { Route, Voyage }

// Marigold, with wheat, at 13 knots and with a margin of 10%. She starts with 150 t of fuel, keeps
// 100 t in reserve, and needs 0.50 m under her keel.
pub fn wheat_voyage(take calls: Route) -> Voyage {
  Voyage { vessel: :marigold, cargo: :wheat, stowage: 1.25, calls }
}
