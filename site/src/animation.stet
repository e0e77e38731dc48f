// Runs the motion that the board and the ornament share.
import ./confetti { confetti_seconds }
import ./game
import ./motion { Motion }

var current = Motion {}
pub live fan = @current.fan
pub live severity = @current.severity
pub live turn = @current.turn

// How many seconds a finished ornament has been celebrated for.
pub var cheer = 0.0

pub fn pull(right: F64, width: F64) { @current.pull(right, width, game.is_open) }

pub fn nudge() {
  if game.is_open { @current.nudge() }
}

// If a hand has pulled it far enough, it goes the rest of the way. Otherwise it springs back.
pub fn let_go() {
  if @current.let_go() and not game.is_open { game.open() }
}

pub fn lose_hold() { _ = @current.let_go() }

// A puzzle comes up already shut or open, and doesn't take over the last one's fan or confetti.
task start_at_rest {
  restart on game.visits

  @current = Motion {}
  @current.jump(game.is_open)
  @cheer = 0.0
}

task animate {
  var last_frame = await Window.next_frame()
  loop {
    now = await Window.next_frame()
    advance(min(now - last_frame, 250.0) / 1000.0)
    last_frame = now
  }
}

fn advance(seconds: F64) {
  if Window.matches_media("(prefers-reduced-motion: reduce)") {
    @current.jump(game.is_open)
    @cheer = 0.0
  } else {
    @current.advance(seconds, game.is_open)
    is_cheering = game.is_finished and not game.is_looking and @fan > 0.6
    @cheer = if is_cheering { min(@cheer + seconds, confetti_seconds) } else { 0.0 }
  }
}
