// What has been agreed about the size of the load, whatever the ship could carry.
import ./parcels
import ./voyage { Voyage, Work }

// These are in the order in which they win ties.
pub type Term = order | loading_ports | discharging_ports

// The least load that one term asks for.
pub data Need { term: Term, tons: Int }

pub spec fn is_enough(voyage: Voyage, term: Term, load: Int) -> Bool {
  match term {
    :order => 100 * load >= (voyage.order else 0) * (100 - voyage.more_or_less)
    :loading_ports => load >= ports_least(voyage, :load)
    :discharging_ports => load >= ports_least(voyage, :discharge)
  }
}

pub spec fn has_room(voyage: Voyage, term: Term, load: Int) -> Bool {
  match term {
    :order => if voyage.order is some(tons) { 100 * load <= tons * (100 + voyage.more_or_less) }
    :loading_ports => load <= (ports_most(voyage, :load) else load)
    :discharging_ports => load <= (ports_most(voyage, :discharge) else load)
  }
}

// This is 0 if the term asks for nothing.
pub fn least(voyage: Voyage, term: Term) -> Int {
  claim every load: Int { is_enough(voyage, term, load) == (load >= result) }

  match term {
    :order => ((voyage.order else 0) * (100 - voyage.more_or_less)).ceil_div(100)
    :loading_ports => ports_least(voyage, :load)
    :discharging_ports => ports_least(voyage, :discharge)
  }
}

// This is none if the term allows any load.
pub fn most(voyage: Voyage, term: Term) -> Int? {
  claim every load: Int { has_room(voyage, term, load) == (load <= (result else load)) }

  match term {
    :order => (try voyage.order) * (100 + voyage.more_or_less) / 100
    :loading_ports => ports_most(voyage, :load)
    :discharging_ports => ports_most(voyage, :discharge)
  }
}

pub fn ports_least(voyage: Voyage, work: Work) -> Int {
  if voyage.division == :by_tons { parcels.leasts(voyage.calls, work) } else { 0 }
}

pub fn ports_most(voyage: Voyage, work: Work) -> Int? {
  if voyage.division == :by_tons { parcels.mosts(voyage.calls, work) } else { none }
}

pub fn greatest_need(voyage: Voyage) -> Need {
  var need = Need { term: :order, tons: least(voyage, :order) }
  for term in Term.all {
    tons = least(voyage, term)
    if tons > need.tons { need = Need { term, tons } }
  }

  need
}
