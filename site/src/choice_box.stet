// A tick box or a radio button. A browser sends its form at Enter, which here would publish for
// good. `on.keydown.enter` won't do, since it misses Enter with Shift held.
pub view ChoiceBox(...input) {
  <input on.keydown={if event.key == "Enter" { event.prevent_default() }} .../>
}
