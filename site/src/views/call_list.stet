// The calls in their order, each on a card that can be dragged to another place.
import extra/sortable { Sortable }
import ../desk
import ../rules/ports { Port }
import ../rules/routing
import ../rules/voyage { Call }
import ./call_card { CallCard }

pub view CallList() {
  // Each port has a number for its card, and a call takes that along when its port is changed. If
  // the card were drawn afresh, its menu would forget the first letters of a name being typed.
  var cards = List.filled_by(Port.all.size, number => number)

  fn card_of(call: Call) -> Int { @cards[Int(call.port)] }

  fn change_port(call: Call, port: Port) {
    desk.change_call(call.port, it => it.port = port)
    @cards.swap(Int(call.port), Int(port))
  }

  fn reorder(move: sortable.Move<Int>) {
    desk.change(
      it => routing.rearrange(edit it, calls => move.apply(edit calls, call => card_of(call)))
    )
  }

  <Sortable
    items={desk.plan.calls}
    id={call => card_of(call)}
    name={call => call.port.title}
    label="Calls"
    by_handle_only
    class="calls"
    on.move={reorder(value)}
  >
    view row(call) {
      <CallCard call={call} on.port={change_port(call, value)}/>
    }
  </Sortable>
}
