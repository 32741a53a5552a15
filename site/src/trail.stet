// The cells that a word is traced through.
import ./sheet { Cell, are_copies }

pub type Trail { pub readonly cells: List<Cell> }
  // Each cell touches the one before it.
  claim every i in 1..@cells.size { @cells[i - 1].touches(@cells[i]) }
  // No cell is used twice.
  claim every later in 0..@cells.size {
    every earlier in 0..later { @cells[earlier] != @cells[later] }
  }

pub fn Trail.new() -> Trail { Trail { cells: [] } }

// Returns none if the cells don't make a trail.
pub fn Trail.through(cells: [Cell]) -> Trail? {
  claim (result is not none) == is_trail(cells)
  claim if result is some(trail) { trail.cells == cells }

  var trail = Trail()
  for at, cell in cells {
    invariant trail.cells == cells[..at]

    if not trail.extend(cell) { return none }
  }

  trail
}

pub fn Trail.can_extend(self, cell: Cell) -> Bool {
  end = @cells.last() else return true
  end.touches(cell) and not @cells.has(cell)
}

// Only the very same cell is refused, so a trail may go on to another copy of a letter it has used.
pub fn Trail.extend(edit self, cell: Cell) -> ignorable Bool {
  spec before = old @cells
  claim result
    == (before.is_empty() or (before[before.size - 1].touches(cell) and not before.has(cell)))
  claim @cells == if result { before + [cell] } else { before }

  if not @can_extend(cell) { return false }
  @cells.push(cell)
  true
}

pub fn Trail.step_back(edit self) { _ = @cells.pop() }

// Drops whatever comes after this cell.
pub fn Trail.back_to(edit self, cell: Cell) {
  if @cells.find(cell) is some(position) { @cells.truncate(position + 1) }
}

// An echo is a cell whose wedge letter the trail has already met, on the other side of a fold.
pub fn Trail.is_echo(self, position: Int) -> Bool {
  require 0 <= position < @cells.size
  claim result == has_earlier_copy(@cells, position)

  prove every cell: Cell {
    (cell.slot() == @cells[position].slot()) == are_copies(cell, @cells[position])
  } by {
    sheet.folding_gathers_copies(cell, @cells[position])
  }

  @cells[..position].any(cell => cell.slot() == @cells[position].slot())
}

pub fn Trail.echoes(self) -> Int {
  claim result == echo_count(@cells)

  var count = 0
  for position in 0..@cells.size {
    if @is_echo(position) { count += 1 }
  }

  count
}

// Each cell touches the one before it, and none is there twice.
spec fn is_trail(cells: [Cell]) -> Bool {
  (every i in 1..cells.size { cells[i - 1].touches(cells[i]) }) and cells.all_distinct(cell => cell)
}

spec fn has_earlier_copy(cells: [Cell], position: Int) -> Bool {
  0 <= position < cells.size
    and any earlier in 0..position { are_copies(cells[earlier], cells[position]) }
}

pub spec fn echo_count(cells: [Cell]) -> Int {
  range_list(0, cells.size).count(position => has_earlier_copy(cells, position))
}
