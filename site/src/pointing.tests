fn stylus(x: F64) -> PointerEvent { PointerEvent { id: 9, pen: true, x } }

fn finger(id: Int, x: F64) -> PointerEvent { PointerEvent { id, touch: true, x } }

fn mouse(x: F64, button: Int = 0) -> PointerEvent { PointerEvent { id: 1, button, x } }

test "a stylus draws on while a hand lands, slides and lifts beside it" {
  var pointing = Pointing()
  expect pointing.press(stylus(100.0))
  for id in [2, 3] {
    expect not pointing.press(finger(id, 300.0))
    expect pointing.move(finger(id, 360.0)) is none
  }

  expect not pointing.release(finger(2, 360.0))
  expect pointing.move(stylus(150.0)) is none and pointing.has_tool(stylus(150.0))
  expect pointing.release(stylus(150.0))
  expect pointing.move(finger(3, 420.0)) is none
}

test "a hand that lands before the stylus leaves no stroke, and doesn't move the paper after it" {
  var pointing = Pointing()
  for id in 2..each(3, 4) { _ = pointing.press(finger(id, 100.0 * F64(id))) }
  expect pointing.press(stylus(100.0))
  expect pointing.move(finger(2, 240.0)) is none
  expect pointing.release(stylus(150.0))
  expect pointing.move(finger(2, 280.0)) is none
  expect not pointing.release(finger(2, 280.0))
}

test "fingers draw and move the paper again once the stylus has lifted" {
  var pointing = Pointing()
  expect pointing.press(stylus(100.0))
  expect pointing.release(stylus(100.0))
  expect pointing.press(finger(2, 200.0))
  expect not pointing.press(finger(3, 300.0))
  expect pointing.move(finger(3, 400.0))?.scale == 2.0
  expect not pointing.release(finger(2, 200.0))
}

test "the middle button moves the paper and doesn't draw, until it's let go" {
  var pointing = Pointing()
  expect not pointing.press(mouse(100.0, button: 1))
  motion = pointing.move(mouse(160.0, button: -1)) else panic("the paper didn't move")
  expect (motion.dx, motion.dy, motion.scale) == (60.0, 0.0, 1.0)
  expect not pointing.release(mouse(160.0, button: 1))
  expect pointing.move(mouse(220.0, button: -1)) is none
  expect pointing.press(mouse(220.0))
}

test "the right button neither draws nor moves the paper" {
  var pointing = Pointing()
  expect not pointing.press(mouse(100.0, button: 2))
  expect pointing.move(mouse(160.0, button: -1)) is none
}
