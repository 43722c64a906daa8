import icons { Icon }
import extra/sortable { Sortable }
import widgets/menus
import ../desk
import ../rules/ports { Depth, Port }
import ../rules/routing
import ../rules/shares
import ../rules/voyage { Call, CargoTons, Clearance, Division, Refuel, Share, Work }
import ../rules/water { Water }
import ../words
import ./chart { Chart }
import ./number_input { NumberInput, TonsInput, range_of }
import ./setting { Setting }

pub view RouteForm() {
  // Each port has a number for its card, and a call takes that along when its port is changed. If
  // the card were drawn afresh, its menu would forget the first letters of a name being typed.
  var cards = List.filled_by(Port.all.size, number => number)
  live unused = routing.unused_ports(desk.plan)

  fn card_of(call: Call) -> Int { @cards[Int(call.port)] }

  fn change_port(call: Call, port: Port) {
    change(call, it => it.port = port)
    @cards.swap(Int(call.port), Int(port))
  }

  fn reorder(move: sortable.Move<Int>) {
    desk.change(
      it => routing.rearrange(edit it, calls => move.apply(edit calls, call => card_of(call)))
    )
  }

  <Chart/>
  <DivisionChoice/>
  <Sortable
    items={desk.plan.calls}
    id={call => card_of(call)}
    name={call => call.port.title}
    label="Calls"
    by_handle_only
    class="calls"
    on.move={reorder(value)}
  >
    view row(call) {
      <CallCard call={call} on.port={change_port(call, value)}/>
    }
  </Sortable>
  <menus.Menu disabled={@unused.is_empty()}>
    view label() { <Icon name={icons.plus}/> "Add a port" }
    for port in @unused {
      <menus.MenuItem on.click={desk.change(it => routing.add(edit it, port))}>
        {port.title}
      </menus.MenuItem>
    }
  </menus.Menu>
  <Setting name="Keel clearance" hint="Kept free in every port" unit="m">
    <NumberInput
      aria-label="Keel clearance"
      range={range_of<Clearance>}
      value={desk.plan.clearance}
      on.change={desk.change(it => it.clearance = value)}
    />
  </Setting>
}

view DivisionChoice() {
  <div class="division">
    <span id="division">"Divide the cargo"</span>
    <div class="segmented" role="group" aria-labelledby="division">
      for division in Division.all {
        <button
          class="small"
          aria-pressed={desk.plan.division == division}
          on.click={desk.change(it => it.division = division)}
        >
          {division.label}
        </button>
      }
    </div>
  </div>
}

fn change(call: Call, make_change: fn(edit Call)) {
  desk.change(it => routing.change_call(edit it, call.port, make_change))
}

view CallCard(call: Call, on.port: Port) {
  <div class="call">
    <div class="heading">
      <select
        id="port-{call.port.name}"
        aria-label="Change {call.port.title}"
        value={call.port}
        on.change={on.port(value)}
      >
        for port in Port.all {
          <option
            value={port.name}
            disabled={port != call.port and routing.calls_at(desk.plan, port)}
          >
            {port.title}
          </option>
        }
      </select>
      <button
        class="ghost icon small"
        aria-label="Remove {call.port.title}"
        disabled={desk.plan.calls.size <= 2}
        on.click={desk.change(it => routing.remove(edit it, call.port))}
      >
        <Icon name={icons.x}/>
      </button>
    </div>
    <WorkFields call={call}/>
    if call.can_refuel_first() { <FuelFirstField call={call}/> }
    <WaterFields port={call.port}/>
    if call.work != :no_cargo {
      if desk.plan.division == :by_tons {
        <TonsFields call={call}/>
      } else if desk.plan.calls.count(other => other.work == call.work) > 1 {
        <ShareField call={call}/>
      }
    }
    <UsualFigures port={call.port}/>
  </div>
}

view WorkFields(call: Call) {
  <label>
    <span class="name">"Cargo"</span>
    <select
      aria-label="Cargo at {call.port.title}"
      value={call.work}
      on.change={change(call, it => it.work = value)}
    >
      for work in Work.all { <option value={work.name}>{work.label}</option> }
    </select>
  </label>
  <label>
    <span class="name">"Fuel"</span>
    <select
      aria-label="Fuel at {call.port.title}"
      value={call.refuel}
      on.change={change(call, it => it.refuel = value)}
    >
      for refuel in Refuel.all { <option value={refuel.name}>{refuel.label}</option> }
    </select>
  </label>
}

view FuelFirstField(call: Call) {
  <label class="fuel-first">
    <input
      type="checkbox"
      aria-label="Fuel first at {call.port.title}"
      checked={call.is_fuel_first}
      on.change={change(call, it => it.is_fuel_first = checked)}
    />
    "Fuel first"
  </label>
}

view WaterFields(port: Port) {
  <label>
    <span class="name">"Depth"</span>
    <span class="input">
      <NumberInput
        aria-label="Depth at {port.title}"
        range={range_of<Depth>}
        value={desk.plan.figures.depth(port)}
        on.change={desk.change(it => it.figures.set_depth(port, value))}
      />
      "m"
    </span>
  </label>
  <label>
    <span class="name">"Water"</span>
    <select
      aria-label="Water at {port.title}"
      value={desk.plan.figures.water(port)}
      on.change={desk.change(it => it.figures.set_water(port, value))}
    >
      for water in Water.all { <option value={water.name}>{water.label}</option> }
    </select>
  </label>
}

view UsualFigures(port: Port) {
  if desk.plan.figures.depth(port) != port.depth or desk.plan.figures.water(port) != port.water {
    <p class="usual">"Usually {words.meters(port.depth.units)} and {port.water.name}"</p>
  }
}

view ShareField(call: Call) {
  <label>
    <span class="name">"Share"</span>
    <NumberInput
      aria-label="Share at {call.port.title}"
      range={range_of<Share>}
      value={call.share}
      on.change={change(call, it => it.share = value)}
    />
  </label>
  <span class="parts">{words.unbroken("of {shares.total(desk.plan.calls, call.work)} parts")}</span>
}

view TonsFields(call: Call) {
  <TonsField
    name="At least"
    port={call.port}
    tons={call.at_least}
    on.change={change(call, it => it.at_least = value)}
  />
  <TonsField
    name="At most"
    port={call.port}
    tons={call.at_most}
    on.change={change(call, it => it.at_most = value)}
  />
}

view TonsField(name: Str, port: Port, tons: CargoTons?, on.change: CargoTons?) {
  <label class="bound">
    <span class="name">{name}</span>
    <span class="input">
      <TonsInput aria-label="{name} at {port.title}" tons={tons} on.change={on.change(value)}/>
      "t"
    </span>
  </label>
}
