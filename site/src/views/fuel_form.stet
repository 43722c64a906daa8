import ../desk
import ../rules/voyage { FuelTons, Knots, Margin }
import ../words
import ./number_input { NumberInput, range_of }
import ./setting { Setting }
import ./speed_table { SpeedTable }

pub view FuelForm() {
  <label>
    <span class="row">"Speed" <b class="end">{words.speed(desk.plan.knots)}</b></span>
    <input
      type="range"
      aria-label="Speed"
      min={range_of<Knots>.least}
      max={range_of<Knots>.most}
      step="0.5"
      value={desk.plan.knots}
      on.input={desk.slide_to(value)}
      on.pointerdown={desk.end_slide()}
      on.blur={desk.end_slide()}
    />
  </label>
  <SpeedTable voyage={desk.plan}/>
  <Setting
    name="Starting fuel"
    hint="Her tanks hold {words.tons(desk.plan.vessel.tank_tons)}"
    unit="t"
  >
    <NumberInput
      aria-label="Starting fuel"
      range={range_of<FuelTons>}
      value={desk.plan.starting_fuel}
      on.change={desk.change(it => it.starting_fuel = value)}
    />
  </Setting>
  <Setting name="Reserve" hint="Fuel never falls below this" unit="t">
    <NumberInput
      aria-label="Reserve"
      range={range_of<FuelTons>}
      value={desk.plan.reserve}
      on.change={desk.change(it => it.reserve = value)}
    />
  </Setting>
  <Setting name="Weather margin" hint="Added to each leg’s burn" unit="%">
    <NumberInput
      aria-label="Weather margin"
      range={range_of<Margin>}
      value={desk.plan.weather_margin}
      on.change={desk.change(it => it.weather_margin = value)}
    />
  </Setting>
  <p class="muted">"Refueling stops are chosen port by port, under Route."</p>
}
