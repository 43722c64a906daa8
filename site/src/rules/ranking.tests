import ./model
import ./samples
import ./voyage { Call }

test "the ranking starts with the offer's own limit" (seed: u32) {
  for (planned, made) in samples.offers(seed) {
    expect rank(planned, made)[0] == Limit { cause: made.cause, tons: made.load }
  }
}

type Row = term(Term) | holds | load_line | port(call: Int)

fn row_of(cause: Cause) -> Row {
  match cause {
    :term(term) => :term(term)
    :holds => :holds
    :load_line(_) => :load_line
    :depth(stage) => :port(stage.index / 3)
  }
}

fn first_broken(planned: Voyage, row: Row, load: Int) -> Cause? {
  broken = model.broken_by(planned, load) else panic("the voyage has an offer")
  broken.first_where(cause => row_of(cause) == row)
}

test "each limit that a load could break has one row, with the most that it allows" (seed: u32) {
  for (planned, made) in samples.offers(seed) {
    ranked = rank(planned, made)
    expect ranked.map(it => it.tons) == ranked.map(it => it.tons).sorted()
    for limit in ranked {
      expect first_broken(planned, row_of(limit.cause), limit.tons) is none
      expect first_broken(planned, row_of(limit.cause), limit.tons + 1) == limit.cause
    }

    ports = List.filled_by(planned.calls.size, call => Row.port(call))
    for row in ports + Term.all.map(term => Row.term(term)) + [:holds, :load_line] {
      can_break = first_broken(planned, row, load: 1_000_000_000) is not none
      expect ranked.count(it => row_of(it.cause) == row) == (if can_break { 1 } else { 0 })
    }
  }
}

test "a port that ties with a later load line stays ahead of it" {
  // At 10.20 m she carries 1,025 t less than at her load line, and later has that much more fuel.
  calls: List<Call> = [
    Call(:redcliff, :load),
    Call(:halfway_rock, :no_cargo, refuel: :fill_tanks),
    Call(:cape_lantern, :discharge),
  ]
  var planned = Voyage { ..samples.wheat_voyage(calls), starting_fuel: 475 }
  planned.figures.set_depth(:redcliff, 10.70)
  :offered(made) = offer.fit(planned) else panic("the voyage was refused")
  expect rank(planned, made)[..2] == [
    Limit { cause: :depth(Stage.leaving(0)), tons: 36_875 },
    Limit { cause: :load_line(Stage.leaving(1)), tons: 36_875 },
  ]
}
