import ../desk
import ../words
import ./setting { Setting }
import ./speed_table { SpeedTable }

pub view FuelForm() {
  <label>
    <span class="row">"Speed" <b class="end">{words.speed(desk.plan.knots)}</b></span>
    <input
      type="range"
      aria-label="Speed"
      min="9"
      max="15"
      step="0.5"
      value={desk.plan.knots}
      on.input={desk.slide_to(value)}
      on.pointerdown={desk.end_slide()}
      on.blur={desk.end_slide()}
    />
  </label>
  <SpeedTable voyage={desk.plan}/>
  <Setting
    name="Starting fuel"
    hint="Her tanks hold {words.tons(desk.plan.vessel.tank_tons)}"
    unit="t"
  >
    <input
      type="number"
      aria-label="Starting fuel"
      min="0"
      max="2500"
      value={desk.plan.starting_fuel}
      on.change={desk.change(it => it.starting_fuel = value)}
    />
  </Setting>
  <Setting name="Reserve" hint="Fuel never falls below this" unit="t">
    <input
      type="number"
      aria-label="Reserve"
      min="0"
      max="2500"
      value={desk.plan.reserve}
      on.change={desk.change(it => it.reserve = value)}
    />
  </Setting>
  <Setting name="Weather margin" hint="Added to each leg’s burn" unit="%">
    <input
      type="number"
      aria-label="Weather margin"
      min="0"
      max="50"
      value={desk.plan.weather_margin}
      on.change={desk.change(it => it.weather_margin = value)}
    />
  </Setting>
  <p class="muted">"Refueling stops are chosen port by port, under Route."</p>
}
