import icons { Icon }
import widgets/menus
import ../desk
import ../rules/routing
import ../rules/voyage { Clearance, Division }
import ./call_list { CallList }
import ./chart { Chart }
import ./number_input { NumberInput, range_of }
import ./setting { Setting }

pub view RouteForm() {
  <Chart/>
  <DivisionChoice/>
  <CallList/>
  <AddPort/>
  <Setting name="Keel clearance" hint="Kept free in every port" unit="m">
    <NumberInput
      aria-label="Keel clearance"
      range={range_of<Clearance>}
      value={desk.plan.clearance}
      on.change={desk.change(it => it.clearance = value)}
    />
  </Setting>
}

view DivisionChoice() {
  <div class="division">
    <span id="division">"Divide the cargo"</span>
    <div class="segmented" role="group" aria-labelledby="division">
      for division in Division.all {
        <button
          class="small"
          aria-pressed={desk.plan.division == division}
          on.click={desk.change(it => it.division = division)}
        >
          {division.label}
        </button>
      }
    </div>
  </div>
}

view AddPort() {
  live unused = routing.unused_ports(desk.plan)

  <menus.Menu disabled={@unused.is_empty()}>
    view label() { <Icon name={icons.plus}/> "Add a port" }
    for port in @unused {
      <menus.MenuItem on.click={desk.change(it => routing.add(edit it, port))}>
        {port.title}
      </menus.MenuItem>
    }
  </menus.Menu>
}
