// Every limit on a voyage, in order, so that the operator can see what would be met next.
import ./limits { Cause, Limit, Stage }
import ./offer { Offer }
import ./terms { Term }
import ./voyage { Voyage }

// Each term, the holds, the load line and each port appear once, at their tightest stage. What
// allows any load is left out. The offer's own limit comes first, even in a tie.
pub fn rank(voyage: Voyage, offer: Offer) -> List<Limit> {
  require offer.tanks.size == voyage.calls.size
  claim every limit in result { is_exact_row(voyage, offer, limit) }
  claim every at in 1..result.size { result[at - 1].tons <= result[at].tons }
  claim every term: Term { covers(voyage, offer, result, :term(term)) }
  claim covers(voyage, offer, result, :holds)
  claim every index in 0..voyage.stages() {
    covers(voyage, offer, result, :load_line(Stage { index }))
      and covers(voyage, offer, result, :depth(Stage { index }))
  }

  groups = causes_by_row(voyage)
  found = groups.filter_map(causes => tightest_of(voyage, offer, causes))
  prove every causes in groups {
    every cause in causes { covers(voyage, offer, found, cause) }
  }

  prove every index in 0..voyage.stages() {
    covers(voyage, offer, found, :load_line(Stage { index }))
      and covers(voyage, offer, found, :depth(Stage { index }))
  } by {
    prove has_cause(groups, :load_line(Stage { index }))
    prove has_cause(groups, :depth(Stage { index }))
  }

  agreed = Term.all.filter_map(term => tightest_of(voyage, offer, [:term(term)]))
  (agreed + found).sorted_by(limit => (limit.tons, limit.cause != offer.cause))
}

// The holds, the load line at every stage, and then each port's depth at the stages of its call.
fn causes_by_row(voyage: Voyage) -> List<List<Cause>> {
  claim has_cause(result, :holds)
  claim every index in 0..voyage.stages() {
    has_cause(result, :load_line(Stage { index })) and has_cause(result, :depth(Stage { index }))
  }

  var groups: List<List<Cause>> = [[:holds]]
  groups.push(List.filled_by(voyage.stages(), index => Cause.load_line(Stage { index })))
  for call in 0..voyage.calls.size {
    groups.push(Stage.all_at(call).map(stage => Cause.depth(stage)))
  }

  groups
}

spec fn has_cause(groups: [List<Cause>], cause: Cause) -> Bool {
  any causes in groups { causes.has(cause) }
}

// Whether this voyage has such a limit, and it allows these tons and no more.
pub spec fn is_exact_row(voyage: Voyage, offer: Offer, limit: Limit) -> Bool {
  stages = Stage.count(min(voyage.calls.size, offer.tanks.size))
  limits.comes_before(limit.cause, stages) and limits.is_exact(voyage, offer.tanks, limit)
}

// Whether any load that breaks this limit is over one of the rows.
pub spec fn covers(voyage: Voyage, offer: Offer, rows: [Limit], cause: Cause) -> Bool {
  every load: Size {
    limits.respects(voyage, offer.tanks, cause, load) or any row in rows { row.tons < load }
  }
}

fn tightest_of(voyage: Voyage, offer: Offer, causes: [Cause]) -> Limit? {
  require offer.tanks.size == voyage.calls.size
  claim if result is some(limit) { is_exact_row(voyage, offer, limit) }
  claim every cause in causes {
    every load: Size {
      load > (result?.tons else load) or limits.respects(voyage, offer.tanks, cause, load)
    }
  }

  found = causes.filter_map(
    cause => limits.allowed_by(voyage, offer.tanks, cause).map(tons => Limit { cause, tons })
  )
  found.min_by(limit => limit.tons)
}
