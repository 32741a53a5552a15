import ./helpers { at, snow }

expect line([center(at(0, -8)), center(at(2, -1))]) == "M0.0 -277.1L60.0 0.0"
expect cell_near(Point { x: 250.0, y: 0.0 }) is none
expect cells_along(center(at(0, -8)), center(at(0, -5))) == snow().cells

test "cells are drawn side by side just when they touch" {
  for a in sheet.cells {
    expect cell_near(center(a).moved(40, 16.0)) == a
    for b in sheet.cells {
      expect a.touches(b) == (1.0 < center(a).distance_to(center(b)) < step + 1.0)
    }
  }
}

test "a drag along the edge between two cells takes neither" {
  expect cells_along(center(at(0, 0)), center(at(2, -1))) == [at(0, 0), at(2, -1)]
}

test "each cell is on one leaf, and no leaf has two copies of a letter" {
  expect leaves.sum(leaf => leaf.cells.size) == 145
  for leaf in leaves {
    expect Set.of(leaf.cells.map(cell => Int(cell.slot()))).size == leaf.cells.size
  }
}

test "folding the drawing along its twelve folds lays each cell on its slot" {
  for cell in sheet.cells {
    point = center(cell)
    sixths = point.x.atan2(-point.y) * 6.0 / tau
    angle = (sixths - sixths.round()).abs() * tau / 6.0
    distance = point.x.hypot(point.y)
    folded = Point { x: distance * angle.sin(), y: -distance * angle.cos() }
    expect folded.distance_to(center(sheet.wedge_cell(cell.slot()))) < 0.001
  }
}
