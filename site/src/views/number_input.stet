// The page's number fields. Each takes its limits from the type that it's for, and the browser
// turns down whatever is outside them.
import browser
import fields
import format
import ../rules/voyage { CargoTons }

// A field for whole numbers has no `step`.
pub data Range { least: F64, most: F64, step: F64? }

// The range in a number type's `where`. It's found as the page is built, which fails if there's
// none.
pub const range_of<T: fields.Fields>: Range = read_range(fields.shape<T>()) else panic("no range")

// A shape only has a Decimal's bounds as text, such as "0.30 to 3.00".
fn read_range(shape: format.Shape) -> Range? {
  :checked(number, some(rule)) = shape else return none
  (least, some(most)) = rule.bounds.cut_text(" to ") else return none
  Range {
    least: try least.to_float(),
    most: try most.to_float(),
    step: if number is :decimal(places) { 1.0 / F64(10.pow(places)) } else { none },
  }
}

// The caller gives this its `value` and its `on.change`. Use TonsInput if it may be left blank.
pub view NumberInput(range: Range, ...input) {
  <input type="number" min={range.least} max={range.most} step={range.step} .../>
}

// A field for tons that may be left blank. A blank counts as a number does, at Enter or on leaving.
//
// Stet sends `change` as soon as a field is emptied after a slip such as "80e", and a plain
// `on.change` would save that. So the field's changes are held back while it's being emptied.
pub view TonsInput(tons: CargoTons?, on.change: CargoTons?, ...NumberInput) {
  var is_being_edited = false

  fn is_emptied(field: HTMLInputElement) -> Bool {
    // The value of text that isn't a number is "" too.
    @is_being_edited and field.value == "" and not field.validity.bad_input
  }

  fn finish(field: HTMLInputElement) {
    if is_emptied(field) { on.change(none) }
    @is_being_edited = false
  }

  fn listen(field: HTMLInputElement) {
    field.on_input(_ => @is_being_edited = true)
    field.on_keydown(press => if press.key == "Enter" { finish(field) })
    field.on_blur(_ => finish(field))

    // If the change got any further than the window, the old tons would be put back in the field.
    window.on_change(
      change => if is_emptied(field) and change.target?.as<HTMLInputElement>() == field {
        change.stop_immediate_propagation()
      },
      capture: true,
    )
  }

  <NumberInput
    range={range_of<CargoTons>}
    value={tons}
    on.mount={listen(element)}
    on.change={on.change(value)}
    ...
  />
}
