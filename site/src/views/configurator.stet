import widgets/tabs
import ./fuel_form { FuelForm }
import ./route_form { RouteForm }
import ./ship_form { ShipForm }

table Section | label: Str {
  ship        | "Ship & cargo"
  route       | "Route"
  fuel        | "Speed & fuel"
}

pub view Configurator() {
  var section = Section.ship

  <tabs.Tabs
    id="choices"
    aria-label="Choices"
    items={Section.all}
    selected={@section}
    on.select={@section = value}
  >
    view label(tab) { {tab.label} }
  </tabs.Tabs>
  <tabs.Panel id="choices" class="form">
    match @section {
      :ship => <ShipForm/>
      :route => <RouteForm/>
      :fuel => <FuelForm/>
    }
  </tabs.Panel>
}
