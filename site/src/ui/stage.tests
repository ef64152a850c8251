// It arrives as Ctrl with the wheel, which a test's tab can't send.
test "a pinch on a trackpad zooms about the pointer, and doesn't scroll" {
  turn = each(-10.0, 10.0)
  motion = wheel_motion(PointerEvent { x: 750.0, y: 300.0, dy: turn, ctrl: true })
  expect motion.x == 750.0 and motion.dx == 0.0
  expect if turn < 0.0 { motion.scale > 1.0 } else { motion.scale < 1.0 }
}
