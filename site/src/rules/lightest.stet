// The least cargo that can be aboard at each point, when a load is divided by tons. None of this
// runs. It shows that no split is lighter anywhere, and that these cargoes are a split themselves.
// So some split fits just when this one does.
import ./parcels { are_kept, can_take, have_mosts, is_kept, total_least, total_most }
import ./shares { Handling, has_work }
import ./voyage { Call, Work }

// Whether the calls' own tons allow this load.
pub spec fn can_divide(calls: [Call], load: Int) -> Bool {
  shares.is_in_order(calls)
    and (every call in calls { not parcels.is_contrary(call) })
    and add_up_to(calls, :load, load)
    and add_up_to(calls, :discharge, load)
}

pub spec fn add_up_to(calls: [Call], work: Work, tons: Int) -> Bool {
  total_least(calls, work) <= tons and can_take(calls, work, tons)
}

pub spec fn cargo(calls: [Call], load: Int, done: Int) -> Int {
  if parcels.are_all_aboard(calls, done) { return load }
  max(parcels.least_of_some(calls, done), parcels.beyond_mosts(calls, done, load))
}

// Whether a call may take her from one cargo to the other.
pub spec fn can_move(call: Call, arrival: Int, departure: Int) -> Bool {
  match call.work {
    :load => is_kept(call, departure - arrival)
    :discharge => is_kept(call, arrival - departure)
    :no_cargo => departure == arrival
  }
}

pub proof fn is_within_the_load(calls: [Call], load: Size, done: Int) {
  require can_divide(calls, load) and 0 <= done <= calls.size
  claim 0 <= cargo(calls, load, done) <= load
  claim if done == 0 or done == calls.size { cargo(calls, load, done) == 0 }
  claim if parcels.are_all_aboard(calls, done) { parcels.beyond_mosts(calls, done, load) == load }

  shares.loads_come_first(calls, done)
  divide_at(calls, done, :load)
}

pub proof fn keeps_to_the_call(calls: [Call], load: Size, at: Int) {
  require can_divide(calls, load) and 0 <= at < calls.size
  claim can_move(calls[at], cargo(calls, load, at), cargo(calls, load, at + 1))

  shares.loads_come_first(calls, at)
  shares.loads_come_first(calls, at + 1)
  divide_at(calls, at, :load)
  divide_at(calls, at, :discharge)
  divide_at(calls, at + 1, :load)
  divide_at(calls, at + 1, :discharge)
  pass_one(calls, at, :load)
  pass_one(calls, at, :discharge)
}

pub proof fn no_split_is_lighter(calls: [Call], load: Size, handled: [Handling], done: Int) {
  require shares.is_in_order(calls) and is_split(calls, load, handled) and 0 <= done <= calls.size
  claim can_divide(calls, load)
  claim 0 <= cargo(calls, load, done) <= aboard_after(handled, done) <= load
  claim parcels.beyond_mosts(calls, done, load) <= aboard_after(handled, done)
  claim if done == calls.size { aboard_after(handled, done) == 0 }

  shares.loads_come_first(calls, done)
  divide_at(calls, done, :load)
  divide_at(calls, done, :discharge)
  sum_behind(calls, load, handled, done)
  sum_behind(calls, load, handled, calls.size)
  sum_ahead(calls, load, handled, done)
  prove loaded(handled[..done]) + loaded(handled[done..]) == load
}

pub spec fn is_split(calls: [Call], load: Int, handled: [Handling]) -> Bool {
  shares.is_balanced(calls, load, handled) and are_kept(calls, handled)
}

pub spec fn aboard_after(handled: [Handling], done: Int) -> Int {
  if done == 0 { 0 } else { handled[done - 1].departure }
}

spec fn loaded(handled: [Handling]) -> Int { handled.sum(it => it.loaded) }
spec fn discharged(handled: [Handling]) -> Int { handled.sum(it => it.discharged) }

proof fn sum_behind(calls: [Call], load: Size, handled: [Handling], done: Int) {
  require is_split(calls, load, handled) and 0 <= done <= calls.size
  claim add_up_to(calls[..done], :load, loaded(handled[..done]))
  claim add_up_to(calls[..done], :discharge, discharged(handled[..done]))
  claim aboard_after(handled, done) == loaded(handled[..done]) - discharged(handled[..done])

  if done > 0 { sum_behind(calls, load, handled, done - 1) }
}

proof fn sum_ahead(calls: [Call], load: Size, handled: [Handling], done: Int) {
  require is_split(calls, load, handled) and 0 <= done <= calls.size
  decreases calls.size - done
  claim add_up_to(calls[done..], :load, loaded(handled[done..]))
  claim add_up_to(calls[done..], :discharge, discharged(handled[done..]))

  if done < calls.size {
    sum_ahead(calls, load, handled, done + 1)
    pass_one(calls, done, :load)
    pass_one(calls, done, :discharge)
  }
}

proof fn divide_at(calls: [Call], done: Int, work: Work) {
  require 0 <= done <= calls.size

  spec (behind, ahead) = (calls[..done], calls[done..])
  claim total_least(calls, work) == total_least(behind, work) + total_least(ahead, work)
  claim is_sound(behind, work) and is_sound(ahead, work)
}

spec fn is_sound(calls: [Call], work: Work) -> Bool {
  (least, most) = (total_least(calls, work), total_most(calls, work))
  least >= 0
    and most >= 0
    and (has_work(calls, work) or (least == 0 and most == 0 and have_mosts(calls, work)))
}

pub proof fn pass_one(calls: [Call], at: Int, work: Work) {
  require 0 <= at < calls.size
  claim is_one_more(calls[..at + 1], calls[..at], calls[at], work)
  claim is_one_more(calls[at..], calls[at + 1..], calls[at], work)
}

pub spec fn is_one_more(more: [Call], fewer: [Call], call: Call, work: Work) -> Bool {
  counts = call.work == work
  has_work(more, work) == (has_work(fewer, work) or counts)
    and have_mosts(more, work)
      == (have_mosts(fewer, work) and (not counts or call.at_most is not none))
    and total_least(more, work)
      == total_least(fewer, work) + (if counts { call.at_least else 0 } else { 0 })
    and total_most(more, work)
      == total_most(fewer, work) + (if counts { call.at_most else 0 } else { 0 })
}
