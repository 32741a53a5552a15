expect cells.size == 145
expect cells.count(cell => cell.ring() == radius) == 6
expect cell_at(1, -8) is none
expect cell_at(0, 9) is none

test "the middle has one copy, a cell on a fold has six, and any other has twelve" {
  copies = List.filled_by(slot_count, slot => cells.count(cell => cell.slot() == slot))
  expect copies == [6, 6, 6, 6, 6, 6, 6, 6, 1, 12, 12, 12, 12, 12, 6, 12, 12, 6]
}

test "a cell's neighbors are the cells that touch it" {
  for cell in cells {
    expect Set.of(cell.neighbors()) == Set.of(cells.filter(other => other.touches(cell)))
  }

  expect middle.neighbors().size == 6
  expect wedge_cell(0).neighbors() == [wedge_cell(1)]
}

test "three slots touch their own reflections, and so can double a letter" {
  doubling = cells.filter(cell => cell.neighbors().any(other => other.slot() == cell.slot()))
  expect Set.of(doubling.map(cell => Int(cell.slot()))) == Set.of([7, 13, 16])
}
