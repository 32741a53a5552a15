import ./helpers { area, at, lee, snow }

expect Trail.through([at(0, 0), at(0, -2)]) is none
expect Trail.through([at(0, 0), at(0, -1), at(0, 0)]) is none
expect Trail.through([at(0, 0), at(0, 0)]) is none

test "an echo is a copy of a wedge letter, and not just the same letter of the alphabet" {
  expect area().echoes() == 1 and area().is_echo(3) and not area().is_echo(0)
  expect lee().echoes() == 0
}

test "a trail round the middle meets one letter six times" {
  expect Trail.through(sheet.middle.neighbors())?.echoes() == 5
}

test "a trail can be taken back" {
  var trail = snow()
  trail.back_to(at(0, 0))
  expect trail == snow()
  trail.back_to(at(0, -7))
  expect trail.cells == [at(0, -8), at(0, -7)]
  for _ in 0..3 { trail.step_back() }
  expect trail == Trail()
}
