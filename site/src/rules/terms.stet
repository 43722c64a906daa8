// What has been agreed about the size of the load, whatever the ship could carry.
import ./parcels
import ./voyage { Voyage, Work }

// These are in the order in which they win ties.
pub type Term = order | loading_ports | discharging_ports

// The least load that one term asks for.
pub data Need { term: Term, tons: Int }

pub spec fn is_enough(voyage: Voyage, term: Term, load: Int) -> Bool {
  is_by_tons = voyage.division == :by_tons
  match term {
    :order => 100 * load >= (voyage.order else 0) * (100 - voyage.more_or_less)
    :loading_ports =>
      load >= (if is_by_tons { parcels.total_least(voyage.calls, :load) } else { 0 })
    :discharging_ports =>
      load >= (if is_by_tons { parcels.total_least(voyage.calls, :discharge) } else { 0 })
  }
}

pub spec fn has_room(voyage: Voyage, term: Term, load: Int) -> Bool {
  is_by_tons = voyage.division == :by_tons
  match term {
    :order => if voyage.order is some(tons) { 100 * load <= tons * (100 + voyage.more_or_less) }
    :loading_ports => not is_by_tons or parcels.can_take(voyage.calls, :load, load)
    :discharging_ports => not is_by_tons or parcels.can_take(voyage.calls, :discharge, load)
  }
}

// This is 0 if the term asks for nothing.
pub fn least(voyage: Voyage, term: Term) -> Int {
  claim never panics
  claim every load: Int { is_enough(voyage, term, load) == (load >= result) }

  match term {
    :order => ((voyage.order else 0) * (100 - voyage.more_or_less)).ceil_div(100)
    :loading_ports => ports_least(voyage, :load)
    :discharging_ports => ports_least(voyage, :discharge)
  }
}

// This is none if the term allows any load.
pub fn most(voyage: Voyage, term: Term) -> Int? {
  claim never panics
  claim every load: Int { has_room(voyage, term, load) == (load <= (result else load)) }

  match term {
    :order => (try voyage.order) * (100 + voyage.more_or_less) / 100
    :loading_ports => ports_most(voyage, :load)
    :discharging_ports => ports_most(voyage, :discharge)
  }
}

fn ports_least(voyage: Voyage, work: Work) -> Int {
  if voyage.division == :by_tons { parcels.leasts(voyage.calls, work) } else { 0 }
}

fn ports_most(voyage: Voyage, work: Work) -> Int? {
  if voyage.division == :by_tons { parcels.mosts(voyage.calls, work) } else { none }
}

pub fn greatest_need(voyage: Voyage) -> Need {
  claim never panics
  claim is_the_greatest_need(voyage, result)

  var need = Need { term: :order, tons: least(voyage, :order) }
  need = greater(voyage, need, :loading_ports)
  greater(voyage, need, :discharging_ports)
}

fn greater(voyage: Voyage, need: Need, term: Term) -> Need {
  tons = least(voyage, term)
  if tons > need.tons { Need { term, tons } } else { need }
}

// Whether these tons are enough for every term, and this is the first that a ton less would fail.
pub spec fn is_the_greatest_need(voyage: Voyage, need: Need) -> Bool {
  not is_enough(voyage, need.term, need.tons - 1) and every term: Term {
    is_enough(voyage, term, if Int(term) < Int(need.term) { need.tons - 1 } else { need.tons })
  }
}
