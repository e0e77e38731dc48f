test "it opens fully, and comes back to rest facing the front, at any frame rate" {
  rate = each(20, 60, 144)
  var motion = Motion {}
  for _ in 0..2 * rate { motion.advance(1.0 / F64(rate), true) }

  expect motion.fan == 1.0 and motion.severity == 1.0 and motion.turn != 0.0
  for _ in 0..2 * rate { motion.advance(1.0 / F64(rate), false) }

  expect motion == Motion {}
}
