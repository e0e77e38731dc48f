// How the ornament moves from one frame to the next.
import math { tau }

// An open ornament turns at this speed, in radians a second.
const idle_spin = 0.22

// Without a limit, the cover would swing across the front too quickly to see.
const fastest_fan = 0.9

// A hand that has pushed to the right has to come back this many CSS pixels for that to be a pull.
const least_comeback = 10.0

pub data Motion {
  fan: F64 = 0.0,       // This goes from 0 when it's shut to 1 when it's open.
  severity: F64 = 0.0,  // How far the faults have warped the paper, from 0 to 1.
  turn: F64 = 0.0,
  spin: F64 = 0.0,
  is_held: Bool = false,

  // How many pixels the hand is to the left of where it took hold, and of the rightmost point that
  // it has reached. After a push of 40 and a pull of 15, these are -25 and 15. Moves that only spin
  // an open ornament aren't counted.
  net_pull: F64 = 0.0,
  comeback: F64 = 0.0,
}

pub fn Motion.advance(edit self, seconds: F64, is_open: Bool) {
  target = if is_open { 1.0 } else { 0.0 }
  if is_open or not @is_held {
    most = fastest_fan * seconds
    @fan = approach(@fan, target, seconds).clamp(@fan - most, @fan + most)
  }

  @severity = approach(@severity, target, seconds)
  if not is_open {
    @spin = 0.0
    @turn = approach(@turn, (@turn / tau).round() * tau, seconds)
  } else if @is_held {
    @spin = approach(@spin, 0.0, 4.0 * seconds)
  } else {
    @spin = approach(@spin, -idle_spin, seconds / 2.0)
    @turn += @spin * seconds
  }
}

// Goes straight to where `advance` is heading, for people who'd rather not see it move.
pub fn Motion.jump(edit self, is_open: Bool) {
  if @is_held { return }
  self = if is_open { Motion { fan: 1.0, severity: 1.0, turn: @turn } } else { Motion {} }
}

// A hand has moved right by some pixels of a stage that's `width` across. That turns an open
// ornament, or fans a shut one.
pub fn Motion.pull(edit self, right: F64, width: F64, is_open: Bool) {
  share = right / width
  @is_held = true
  if is_open {
    @turn += 3.0 * share
    @spin += 30.0 * share
  } else {
    @fan = (@fan - 2.2 * share).clamp(0.0, 1.0)
    @net_pull -= right
    @comeback = max(@comeback - right, 0.0)
  }
}

// Returns whether the hand has pulled it far enough open to go the rest of the way. One that's
// caught as it folds may be that far open already, so a push mustn't count, even if it wobbles.
pub fn Motion.let_go(edit self) -> Bool {
  is_pulled = @net_pull > 0.0 or @comeback >= least_comeback
  self = Motion { ..self, is_held: false, net_pull: 0.0, comeback: 0.0 }
  is_pulled and @fan > 0.35
}

// A key turns it a little way, in the direction that it drifts.
pub fn Motion.nudge(edit self) { @turn -= tau / 32.0 }

// Slows as it gets near, but does arrive, so that the board can stop redrawing.
fn approach(from: F64, to: F64, seconds: F64) -> F64 {
  reach = (2.6 * (to - from).abs() + 0.2) * seconds
  if (to - from).abs() <= reach { to } else if to > from { from + reach } else { from - reach }
}
