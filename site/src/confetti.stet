// A burst of paper scraps for a finished ornament. It depends only on the time, so it has no state.
import browser
import math { tau }
import random
import ./drawing { Pen, Point }
import ./ornaments { Ornament }

pub const confetti_seconds = 3.5

pub fn draw_confetti(pen: Pen, from: Point, seconds: F64) {
  if not (0.0 < seconds < confetti_seconds) { return }
  var rng = random.new(1)
  for scrap in 0..110 {
    heading = tau * rng.float()

    // The air soon stops a scrap, which then flutters down.
    reach = (110.0 + 105.0 * rng.float()) * (1.0 - (-5.0 * seconds).exp())
    fall = (8.0 + 14.0 * rng.float()) * seconds * seconds
    flutter = heading + seconds * (4.0 + 5.0 * rng.float())
    pen.save()
    pen.global_alpha = min(1.0, confetti_seconds - seconds)
    pen.translate(from.x + reach * heading.cos(), from.y + 1.15 * reach * heading.sin() + fall)
    pen.rotate(0.4 * flutter)
    pen.scale(1, flutter.cos())
    pen.fill_style = "{Ornament.all[scrap % Ornament.all.size].top}"
    pen.fill_rect(-5, -3.5, 10, 7)
    pen.restore()
  }
}
