// How the ornament moves from one frame to the next.
import math { tau }

// An open ornament turns at this speed, in radians a second.
const idle_spin = 0.22

pub data Motion {
  fan: F64 = 0.0,       // This goes from 0 when it's shut to 1 when it's open.
  severity: F64 = 0.0,  // How far the faults have warped the paper, from 0 to 1.
  turn: F64 = 0.0,
  spin: F64 = 0.0,
}

pub fn Motion.advance(edit self, seconds: F64, is_open: Bool) {
  target = if is_open { 1.0 } else { 0.0 }
  @fan = approach(@fan, target, seconds)
  @severity = approach(@severity, target, seconds)
  if is_open {
    @spin = approach(@spin, -idle_spin, seconds / 2.0)
    @turn += @spin * seconds
  } else {
    @spin = 0.0
    @turn = approach(@turn, (@turn / tau).round() * tau, seconds)
  }
}

// Goes straight to where `advance` is heading, for people who'd rather not see it move.
pub fn Motion.jump(edit self, is_open: Bool) {
  self = if is_open { Motion { fan: 1.0, severity: 1.0, turn: @turn } } else { Motion {} }
}

// Slows as it gets near, but does arrive, so that the board can stop redrawing.
fn approach(from: F64, to: F64, seconds: F64) -> F64 {
  reach = (2.6 * (to - from).abs() + 0.2) * seconds
  if (to - from).abs() <= reach { to } else if to > from { from + reach } else { from - reach }
}
