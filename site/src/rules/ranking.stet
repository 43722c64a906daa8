// Every limit on a voyage, in order, so that the operator can see what would be met next.
import ./limits { Cause, Limit, Stage }
import ./offer { Offer }
import ./voyage { Voyage }

// The holds, the load line and each port appear once, at their tightest stage. A port that sees no
// cargo is left out. The offer's own limit comes first, even in a tie.
pub fn rank(voyage: Voyage, offer: Offer) -> List<Limit> {
  require offer.tanks.size == voyage.calls.size
  claim every limit in result { is_true(voyage, offer, limit) }
  claim every at in 1..result.size { result[at - 1].tons <= result[at].tons }

  var groups: List<List<Cause>> = [[:holds]]
  groups.push(List.filled_by(offer.conditions.size, index => Cause.load_line(Stage { index })))
  for call in 0..voyage.calls.size {
    groups.push([:depth(Stage { index: 2 * call }), :depth(Stage { index: 2 * call + 1 })])
  }

  found = groups.filter_map(causes => tightest_of(voyage, offer, causes))
  found.sorted_by(limit => (limit.tons, limit.cause != offer.cause))
}

// Whether this voyage has such a limit, and it allows these tons and no more.
pub spec fn is_true(voyage: Voyage, offer: Offer, limit: Limit) -> Bool {
  stages = 2 * min(voyage.calls.size, offer.tanks.size)
  limits.comes_before(limit.cause, stages) and limits.is_exact(voyage, offer.tanks, limit)
}

fn tightest_of(voyage: Voyage, offer: Offer, causes: [Cause]) -> Limit? {
  require offer.tanks.size == voyage.calls.size
  claim if result is some(limit) { is_true(voyage, offer, limit) }

  found = causes.filter_map(
    cause => limits.allowed_by(voyage, offer.tanks, cause).map(tons => Limit { cause, tons })
  )
  found.min_by(limit => limit.tons)
}
