// Runs the motion that the board and the ornament share.
import ./game
import ./motion { Motion }

var current = Motion {}
pub live fan = @current.fan
pub live severity = @current.severity
pub live turn = @current.turn

task animate {
  var last_frame = await Window.next_frame()
  loop {
    now = await Window.next_frame()
    advance(min(now - last_frame, 250.0) / 1000.0)
    last_frame = now
  }
}

fn advance(seconds: F64) {
  if Window.matches_media("(prefers-reduced-motion: reduce)") {
    @current.jump(game.is_open)
  } else {
    @current.advance(seconds, game.is_open)
  }
}
