// The arrow keys.
import ./geometry { Vec, vec }

pub fn way_of(event: KeyEvent) -> Vec? {
  match event.key {
    "ArrowLeft" => vec(-1.0, 0.0)
    "ArrowRight" => vec(1.0, 0.0)
    "ArrowUp" => vec(0.0, -1.0)
    "ArrowDown" => vec(0.0, 1.0)
    else => none
  }
}

// A control that has its own use for them calls this, or they would move the selection too.
pub fn withhold(event: KeyEvent) {
  if way_of(event) is not none { event.stop_propagation() }
}
