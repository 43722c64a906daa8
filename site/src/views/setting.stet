// A name and a hint on one side, and a short field with its unit on the other.
pub view Setting(name: Str, hint: Str, unit: Str, children: view()) {
  <label class="setting">
    <span>{name} <small>{hint}</small></span>
    <span class="input">children() {unit}</span>
  </label>
}
