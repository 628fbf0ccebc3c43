// Hears every press before any control does, so that one press does at most one thing.
import browser

var has_acted = false

pub fn listen() {
  window.on_pointerdown(_ => @has_acted = false, capture: true)
  window.on_click(event => screen(event), capture: true)
}

// A press that acts as it lifts may still be given a click, on whatever has moved under it.
pub fn spend() { @has_acted = true }

// A click that comes from a key has no count.
fn screen(click: browser.PointerEvent) {
  if click.detail > 0 and @has_acted { click.stop_propagation() }
  @has_acted = false
}
