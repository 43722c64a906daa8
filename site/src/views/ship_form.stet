import ../desk
import ../rules/cargoes { Cargo, Stowage }
import ../rules/holds
import ../rules/vessels { Vessel }
import ../rules/voyage { Leeway, Voyage }
import ../words
import ./number_input { NumberInput, TonsInput, range_of }
import ./setting { Setting }
import ./ship

pub view ShipForm() {
  <fieldset>
    <legend class="eyebrow">"Vessel"</legend>
    <div class="vessels">
      for vessel in Vessel.all { <VesselChoice vessel={vessel}/> }
    </div>
  </fieldset>
  <fieldset>
    <legend class="eyebrow">"Holds in use"</legend>
    <HoldChoices voyage={desk.plan}/>
  </fieldset>
  <fieldset>
    <legend class="eyebrow">"Cargo, lightest first"</legend>
    <div class="cargoes">
      for cargo in Cargo.all { <CargoChoice cargo={cargo}/> }
    </div>
  </fieldset>
  <StowageField key={desk.plan.cargo} cargo={desk.plan.cargo}/>
  <OrderFields/>
}

view VesselChoice(vessel: Vessel) {
  live volume = holds.of(vessel, []).sum(hold => Int(hold.volume))
  live length = 34 + 10 * Int(vessel)

  <label class="choice">
    <input
      type="radio"
      name="vessel"
      aria-label={vessel.title}
      checked={desk.plan.vessel == vessel}
      on.change={desk.change(it => it.vessel = vessel)}
    />
    <svg viewBox="0 0 66 26" aria-hidden="true">
      <path fill="#aab4bc" d="M4 12 v-10 h9 v10 z"/>
      <path fill={ship.shape_of(vessel).paint} d="M0 11 h{@length} l-3 6 H1 z"/>
      <path fill="#a8372c" d="M1 17 H{@length - 3} l-1 {4 + Int(vessel)} H6 z"/>
    </svg>
    <span>
      <b>{vessel.title}</b> " · {vessel.class}"
      <small>
        "{words.tons(vessel.deadweight())} · {words.cubic_meters(@volume)} · {words.meters(vessel.hull().load_line_cm)} draft"
      </small>
    </span>
  </label>
}

// A change goes to the ship that's on show, since another tab may have chosen a different one.
view HoldChoices(voyage: Voyage) {
  <div class="holds">
    for at, hold in voyage.holds() key at {
      <label class="choice">
        <input
          type="checkbox"
          aria-label="Use hold {at + 1}"
          checked={hold.is_open}
          on.change={desk.change(it => it.figures.set_hold(voyage.vessel, at + 1, checked))}
        />
        "{at + 1}"
      </label>
    }
  </div>
}

view CargoChoice(cargo: Cargo) {
  <label class="choice">
    <input
      type="radio"
      name="cargo"
      aria-label={cargo.label}
      checked={desk.plan.cargo == cargo}
      on.change={desk.change(it => it.cargo = cargo)}
    />
    <span class="swatch" style.background-color={cargo.color}></span>
    {cargo.label}
    <small class="end">"{cargo.stowage}"</small>
  </label>
}

// Each cargo has a field of its own, so that what's being typed for one can't pass to another.
view StowageField(cargo: Cargo) {
  <Setting name="Stowage factor" hint="The room that a ton takes up" unit="m³/t">
    <NumberInput
      aria-label="Stowage factor"
      range={range_of<Stowage>}
      value={desk.plan.figures.stowage(cargo)}
      on.change={desk.change(it => it.figures.set_stowage(cargo, value))}
    />
  </Setting>
}

view OrderFields() {
  <Setting name="Order" hint="Leave it blank for no order" unit="t">
    <TonsInput
      aria-label="Order"
      tons={desk.plan.order}
      on.change={desk.change(it => it.order = value)}
    />
  </Setting>
  <Setting
    name="More or less"
    hint={words.order_range(desk.plan).map(range => "That’s {range}") else "Allowed on an order"}
    unit="%"
  >
    <NumberInput
      aria-label="More or less"
      range={range_of<Leeway>}
      value={desk.plan.more_or_less}
      on.change={desk.change(it => it.more_or_less = value)}
    />
  </Setting>
}
