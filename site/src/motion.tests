test "it opens fully, and comes back to rest facing the front, at any frame rate" {
  rate = each(20, 60, 144)
  var motion = Motion {}
  for _ in 0..2 * rate { motion.advance(1.0 / F64(rate), true) }

  expect motion.fan == 1.0 and motion.severity == 1.0 and motion.turn != 0.0
  for _ in 0..2 * rate { motion.advance(1.0 / F64(rate), false) }

  expect motion == Motion {}
}

const stage_width = 400.0

// What can happen during one drag. A hand may spin an open ornament either way.
type Step = frames(u8) | fold_or_open | move(i8)

test "a drag that never pulls a shut ornament doesn't open it" (
  is_open_at_first: Bool,
  steps: List<Step>,
) {
  var motion = Motion {}, is_open = is_open_at_first
  motion.jump(is_open)
  for step in steps {
    match step {
      :frames(count) => for _ in 0..count % 32 { motion.advance(1.0 / 60.0, is_open) }
      :fold_or_open => is_open = not is_open
      :move(right) =>
        motion.pull(if is_open { F64(right) } else { F64(right).abs() }, stage_width, is_open)
    }
  }

  expect is_open or not motion.let_go()
}

test "a drag on an ornament at rest opens it just when it's fanned far enough" (moves: List<i8>) {
  var motion = Motion {}
  for right in moves { motion.pull(F64(right), stage_width, false) }
  is_far_enough = motion.fan > 0.35
  expect motion.let_go() == is_far_enough
}

test "any pull opens an ornament that's caught as it folds, but a wobble after a push doesn't" {
  (moves, opens) = each(([0.0, -5.0], true), ([40.0, -10.0], true), ([40.0, -9.0], false))
  var motion = Motion { fan: 0.9 }
  for right in moves { motion.pull(right, stage_width, false) }
  expect motion.let_go() == opens and not motion.let_go()
}
