// One call's card, with its port and all that's chosen or entered there.
import icons { Icon }
import ../desk
import ../rules/ports { Depth, Port }
import ../rules/routing
import ../rules/shares
import ../rules/voyage { Call, Refuel, Share, Work }
import ../rules/water { Water }
import ../words
import ./number_input { NumberInput, TonsInput, range_of }

pub view CallCard(call: Call, on.port: Port) {
  <div class="call">
    <Heading port={call.port} on.port={on.port(value)}/>
    <WorkFields call={call}/>
    if call.can_refuel_first() { <FuelFirstField call={call}/> }
    <WaterFields port={call.port}/>
    if call.work != :no_cargo {
      if desk.plan.division == :by_tons {
        <TonsFields call={call}/>
      } else if desk.plan.calls.count(other => other.work == call.work) > 1 {
        <ShareField call={call}/>
      }
    }
    <UsualFigures port={call.port}/>
  </div>
}

view Heading(port: Port, on.port: Port) {
  <div class="heading">
    <select aria-label="Change {port.title}" value={port} on.change={on.port(value)}>
      for other in Port.all {
        <option value={other.name} disabled={other != port and routing.calls_at(desk.plan, other)}>
          {other.title}
        </option>
      }
    </select>
    <button
      class="ghost icon small"
      aria-label="Remove {port.title}"
      disabled={desk.plan.calls.size <= 2}
      on.click={desk.change(it => routing.remove(edit it, port))}
    >
      <Icon name={icons.x}/>
    </button>
  </div>
}

// A short name beside a control, which is followed by its unit if it has one.
view Field(name: Str, children: view(), unit: Str = "", ...label) {
  <label ...>
    <span class="name">{name}</span>
    if unit == "" { children() } else { <span class="input">children() {unit}</span> }
  </label>
}

view WorkFields(call: Call) {
  <Field name="Cargo">
    <select
      aria-label="Cargo at {call.port.title}"
      value={call.work}
      on.change={desk.change_call(call.port, it => it.work = value)}
    >
      for work in Work.all { <option value={work.name}>{work.label}</option> }
    </select>
  </Field>
  <Field name="Fuel">
    <select
      aria-label="Fuel at {call.port.title}"
      value={call.refuel}
      on.change={desk.change_call(call.port, it => it.refuel = value)}
    >
      for refuel in Refuel.all { <option value={refuel.name}>{refuel.label}</option> }
    </select>
  </Field>
}

view FuelFirstField(call: Call) {
  <label class="fuel-first">
    <input
      type="checkbox"
      aria-label="Fuel first at {call.port.title}"
      checked={call.is_fuel_first}
      on.change={desk.change_call(call.port, it => it.is_fuel_first = checked)}
    />
    "Fuel first"
  </label>
}

view WaterFields(port: Port) {
  <Field name="Depth" unit="m">
    <NumberInput
      aria-label="Depth at {port.title}"
      range={range_of<Depth>}
      value={desk.plan.figures.depth(port)}
      on.change={desk.change(it => it.figures.set_depth(port, value))}
    />
  </Field>
  <Field name="Water">
    <select
      aria-label="Water at {port.title}"
      value={desk.plan.figures.water(port)}
      on.change={desk.change(it => it.figures.set_water(port, value))}
    >
      for water in Water.all { <option value={water.name}>{water.label}</option> }
    </select>
  </Field>
}

view TonsFields(call: Call) {
  <Field name="At least" unit="t" class="bound">
    <TonsInput
      aria-label="At least at {call.port.title}"
      tons={call.at_least}
      on.change={desk.change_call(call.port, it => it.at_least = value)}
    />
  </Field>
  <Field name="At most" unit="t" class="bound">
    <TonsInput
      aria-label="At most at {call.port.title}"
      tons={call.at_most}
      on.change={desk.change_call(call.port, it => it.at_most = value)}
    />
  </Field>
}

view ShareField(call: Call) {
  <Field name="Share">
    <NumberInput
      aria-label="Share at {call.port.title}"
      range={range_of<Share>}
      value={call.share}
      on.change={desk.change_call(call.port, it => it.share = value)}
    />
  </Field>
  <span class="parts">{words.unbroken("of {shares.total(desk.plan.calls, call.work)} parts")}</span>
}

view UsualFigures(port: Port) {
  if desk.plan.figures.depth(port) != port.depth or desk.plan.figures.water(port) != port.water {
    <p class="usual">"Usually {words.meters(port.depth.units)} and {port.water.name}"</p>
  }
}
