// The six-pointed sheet of hexagons, and how it folds into one wedge.

// A point of the star is this many steps from the middle cell.
pub const radius = 8
pub const slot_count = 18

// Six turns, each with or without a flip, lay the sheet on itself.
pub const symmetry_count = 12

pub type Coordinate = Int where -radius <= it <= radius
pub type Symmetry = Int where 0 <= it < symmetry_count

// A place for a letter on the wedge. The wedge has columns of nine, six and three slots, which are
// numbered down each column in turn.
pub type Slot = Int where 0 <= it < slot_count

// These are axial coordinates: q counts columns to the right, and r counts cells down a column.
pub data Cell { q: Coordinate, r: Coordinate } where is_on_sheet(q, r)

pub const middle = Cell { q: 0, r: 0 }
pub const cells: List<Cell> = list_cells()

fn steps_from_middle(q: Coordinate, r: Coordinate) -> Int {
  max(max(q.abs(), r.abs()), (q + r).abs())
}

// A spine is the line of cells from the middle to a point.
fn steps_from_spine(q: Coordinate, r: Coordinate) -> Int {
  min(min(q.abs(), r.abs()), (q + r).abs())
}

fn is_on_sheet(q: Coordinate, r: Coordinate) -> Bool {
  steps_from_middle(q, r) + steps_from_spine(q, r) <= radius
}

pub fn cell_at(column: Int, row: Int) -> Cell? {
  q = try Coordinate.of(column)
  r = try Coordinate.of(row)
  if is_on_sheet(q, r) { Cell { q, r } } else { none }
}

// Call this in place of reading `cells` where a proof has to know that none is left out.
pub fn list_cells() -> List<Cell> {
  claim every cell: Cell { result.has(cell) }

  var found = List<Cell>()
  for q in -radius..=radius {
    for r in -radius..=radius {
      invariant every done: Cell {
        if done.q < q or (done.q == q and done.r < r) { found.has(done) }
      }

      if cell_at(q, r) is some(cell) { found.push(cell) }
    }
  }

  found
}

// How many steps this cell is from the middle.
pub fn Cell.ring(self) -> Int {
  claim 2 * result == @q.abs() + @r.abs() + (@q + @r).abs()
  claim 0 <= result <= radius

  steps_from_middle(@q, @r)
}

pub fn Cell.touches(self, other: Cell) -> Bool {
  claim result == directions.has((other.q - @q, other.r - @r))

  across = other.q - @q
  down = other.r - @r
  across.abs() + down.abs() + (across + down).abs() == 2
}

// The steps to a cell's six neighbors, clockwise from the one above it.
pub const directions = [(0, -1), (1, -1), (1, 0), (0, 1), (-1, 1), (-1, 0)]

pub fn Cell.neighbors(self) -> List<Cell> {
  claim every other: Cell { result.has(other) == @touches(other) }

  directions.filter_map(((across, down)) => cell_at(@q + across, @r + down))
}

// The slot that this cell lies under when the sheet is folded.
pub fn Cell.slot(self) -> Slot {
  match steps_from_spine(@q, @r) {
    0 => 8 - @ring()
    1 => 16 - @ring()
    else => 21 - @ring()
  }
}

// The cell that's on top when the sheet is folded, in the right half of the upper point.
pub fn wedge_cell(slot: Slot) -> Cell {
  claim result.slot() == slot

  match slot {
    0..=8 => Cell { q: 0, r: slot - 8 }
    9..=14 => Cell { q: 1, r: slot - 16 }
    else => Cell { q: 2, r: slot - 21 }
  }
}

pub fn Cell.is_on_wedge(self) -> Bool { wedge_cell(@slot()) == self }

// Symmetries 0 to 5 turn the sheet clockwise by sixths. The rest first flip it left to right.
pub fn Cell.image(self, symmetry: Symmetry) -> Cell {
  (q, r) = if symmetry < 6 { (@q, @r) } else { (-@q, @q + @r) }
  match symmetry % 6 {
    0 => Cell { q, r }
    1 => Cell { q: -r, r: q + r }
    2 => Cell { q: -q - r, r: q }
    3 => Cell { q: -q, r: -r }
    4 => Cell { q: r, r: -q - r }
    else => Cell { q: q + r, r: -q }
  }
}

pub spec fn are_copies(a: Cell, b: Cell) -> Bool {
  any symmetry in 0..symmetry_count { a.image(symmetry) == b }
}

// Folding brings a cell together with all of its reflections, and with nothing else.
pub proof fn folding_gathers_copies(a: Cell, b: Cell) {
  claim (a.slot() == b.slot()) == are_copies(a, b)
}

// So the reflection of a trail is a trail too, with the same letters.
pub proof fn reflecting_keeps_shape(a: Cell, b: Cell, symmetry: Symmetry) {
  claim a.image(symmetry).touches(b.image(symmetry)) == a.touches(b)
  claim (a.image(symmetry) == b.image(symmetry)) == (a == b)
  claim a.image(symmetry).slot() == a.slot()
}
