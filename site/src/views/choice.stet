// A radio button, drawn as a tile.
pub view Choice(label: Str, ...input) {
  <label class="choice"><input type="radio" .../>{label}</label>
}
