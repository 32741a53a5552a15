import ./helpers { at, snow }

test "taps build a word, and a second tap on the last cell ends it" {
  var gesture = Gesture {}
  for cell in snow().cells { gesture.press(cell) }
  expect gesture == Gesture { trail: snow(), ends_on_release: false }
  gesture.press(at(0, -5))
  expect gesture == Gesture { trail: snow(), ends_on_release: true }
}

test "a tap on the trail goes back, and one far away starts again" {
  var gesture = Gesture { trail: snow() }
  gesture.press(at(0, -7))
  expect gesture.trail.cells == [at(0, -8), at(0, -7)] and not gesture.ends_on_release
  gesture.press(at(0, 0))
  expect gesture.trail.cells == [at(0, 0)]
}

test "a wobble inside one cell is still a tap" {
  var gesture = Gesture {}
  gesture.press(at(0, 0))
  gesture.drag(at(0, 0))
  expect not gesture.ends_on_release
}

test "a drag can't loop back onto its trail, but can unwind it" {
  var gesture = Gesture {}
  gesture.press(at(0, 0))
  for cell in [at(0, -1), at(1, -1), at(0, 0)] { gesture.drag(cell) }
  expect gesture.trail.cells == [at(0, 0), at(0, -1), at(1, -1)] and gesture.ends_on_release
  gesture.drag(at(0, -1))
  expect gesture.trail.cells == [at(0, 0), at(0, -1)]
}

test "a typed trail stays typed until a tap or a drag changes it" {
  var gesture = Gesture {}
  for size in 1..=4 {
    gesture.type_on(Trail.through(snow().cells[..size]) else panic("no trail"))
  }

  gesture.press(at(0, -5))
  gesture.drag(at(0, -5))
  expect gesture.is_all_typed()
  match each(0..4) {
    0 => gesture.press(at(0, -4))
    1 => gesture.press(at(0, -6))
    2 => gesture.drag(at(0, -4))
    else => gesture.drag(at(0, -6))
  }

  expect not gesture.is_all_typed()
  gesture.step_back()
  expect gesture.is_all_typed()
}
