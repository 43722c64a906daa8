import browser
import ../rules/voyage { CargoTons }

// A field for tons that may be left blank. A blank counts as a number does, at Enter or on leaving.
//
// Stet sends `change` as soon as a field is emptied after a slip such as "80e", and a plain
// `on.change` would save that. So the field's changes are held back while it's being emptied.
pub view TonsInput(tons: CargoTons?, on.change: CargoTons?, ...input) {
  var is_being_edited = false

  fn is_emptied(field: HTMLInputElement) -> Bool {
    // The value of text that isn't a number is "" too.
    @is_being_edited and field.value == "" and not field.validity.bad_input
  }

  fn finish(field: HTMLInputElement) {
    if is_emptied(field) { on.change(none) }
    @is_being_edited = false
  }

  fn listen(field: HTMLInputElement) {
    field.on_input(_ => @is_being_edited = true)
    field.on_keydown(press => if press.key == "Enter" { finish(field) })
    field.on_blur(_ => finish(field))

    // If the change got any further than the window, the old tons would be put back in the field.
    window.on_change(
      change => if is_emptied(field) and change.target?.as<HTMLInputElement>() == field {
        change.stop_immediate_propagation()
      },
      capture: true,
    )
  }

  <input
    type="number"
    min="1"
    max="100000"
    value={tons}
    on.mount={listen(element)}
    on.change={on.change(value)}
    ...
  />
}
