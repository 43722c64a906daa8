// Every limit on a voyage, in order, so that the operator can see what would be met next.
import ./limits { Cause, Limit, Stage }
import ./offer { Offer }
import ./voyage { Voyage }

// The holds, the load line and each port appear once, at their tightest stage. A port that sees no
// cargo is left out. The offer's own limit comes first, even in a tie.
pub fn rank(voyage: Voyage, offer: Offer) -> List<Limit> {
  var groups: List<List<Cause>> = [[:holds]]
  groups.push(List.filled_by(offer.conditions.size, index => Cause.load_line(Stage { index })))
  for call in 0..voyage.calls.size {
    groups.push([:depth(Stage { index: 2 * call }), :depth(Stage { index: 2 * call + 1 })])
  }

  found = groups.filter_map(causes => tightest_of(voyage, offer, causes))
  found.sorted_by(limit => (limit.tons, limit.cause != offer.cause))
}

fn tightest_of(voyage: Voyage, offer: Offer, causes: [Cause]) -> Limit? {
  found = causes.filter_map(
    cause => limits.allowed_by(voyage, offer.tanks, cause).map(tons => Limit { cause, tons })
  )
  found.min_by(limit => limit.tons)
}
