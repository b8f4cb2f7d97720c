// The board is half the floor's size here, so a pixel is two units.
fn at(x: F64, id: Int = 1) -> PointerEvent { PointerEvent { x, client_x: x, width: 380.0, id } }

fn pressed_at(x: F64) -> Gesture {
  var made = Gesture.idle
  made.press(at(x))
  made
}

test "a press that wanders by under 10 pixels is a click" {
  var made = pressed_at(100.0)
  expect made.follow(at(109.9)) is none and not made.release(at(109.9)) and made.accept_click()
}

test "a drag is measured in the floor's units, lasts even if it comes back, and swallows one click" {
  var made = pressed_at(100.0)
  expect made.follow(at(110.0)) == Drag { at: vec2(220.0, 0.0), shift: vec2(20.0, 0.0) }
  expect made.follow(at(100.0))?.shift == vec2(0.0, 0.0)
  expect made.release(at(100.0)) and not made.accept_click() and made.accept_click()
}

test "another pointer neither moves a press nor ends it, and another button makes none" {
  var made = pressed_at(100.0)
  expect made.follow(at(200.0, id: 2)) is none and not made.release(at(200.0, id: 2))
  expect made.follow(at(200.0)) is not none
  made.press(PointerEvent { ..at(100.0), button: 2 })
  expect made.follow(at(200.0)) is none
}
