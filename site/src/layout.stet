// Where the cells are drawn, in SVG units. The middle cell is at the origin.
import math { tau }
import ./sheet { Cell }

// This is the distance from a cell's center to its corners.
pub const cell_radius = 20.0

// This is the distance between the centers of two cells that touch.
pub const step = cell_radius * 3.0.sqrt()

pub const sheet_width = 540.0
pub const sheet_height = 610.0
pub const sheet_view_box = "{-sheet_width / 2.0} {-sheet_height / 2.0} {sheet_width} {sheet_height}"

pub data Point { x: F64, y: F64 }

pub fn center(cell: Cell) -> Point {
  Point { x: 1.5 * cell_radius * F64(cell.q), y: step * (F64(cell.r) + F64(cell.q) / 2.0) }
}

// A bearing is in degrees, clockwise from straight up.
pub fn Point.moved(self, bearing: Int, distance: F64) -> Point {
  angle = F64(bearing) * tau / 360.0
  Point { x: @x + distance * angle.sin(), y: @y - distance * angle.cos() }
}

pub fn line(points: [Point]) -> Text {
  if points.is_empty() { return "" }
  "M" + points.map(point => "{point.x.to_fixed(1)} {point.y.to_fixed(1)}").join("L")
}

pub fn hexagon(around: Point, radius: F64) -> Text {
  line(List.filled_by(6, corner => around.moved(30 + 60 * corner, radius))) + "Z"
}

pub fn tile(cell: Cell) -> Text { hexagon(center(cell), cell_radius - 0.9) }

// The twelve folds run out from the middle, by turns to a point and to the notch between two.
pub fn fold(index: Int) -> Text {
  start = center(sheet.middle)
  line([start, start.moved(30 * index, if index % 2 == 0 { 304.0 } else { 196.0 })])
}

pub fn Point.distance_to(self, other: Point) -> F64 { (other.x - @x).hypot(other.y - @y) }

pub fn cell_near(point: Point, within: F64 = cell_radius) -> Cell? {
  nearest = try sheet.cells.min_by(cell => center(cell).distance_to(point))
  if center(nearest).distance_to(point) <= within { nearest } else { none }
}

// A drag has to come this near to a cell's center, so that it doesn't catch one by the corner.
const drag_radius = 14.0

// The cells that a drag passes through. A quick one can cross several between two events.
pub fn cells_along(from: Point, to: Point) -> List<Cell> {
  stops = (from.distance_to(to) / 6.0).ceil().to_int_clamped(1, 200)
  var crossed = List<Cell>()
  for stop in 1..=stops {
    share = F64(stop) / F64(stops)
    point = Point { x: from.x + share * (to.x - from.x), y: from.y + share * (to.y - from.y) }
    cell = cell_near(point, within: drag_radius) else continue
    if crossed.last() != cell { crossed.push(cell) }
  }

  crossed
}

// A leaf is the paper between two folds. The wedge is leaf 0, and the rest count from there,
// clockwise to 5 and counterclockwise to -6. A cell on a fold goes with the leaf nearer the wedge.
pub data Leaf { key number: Int, cells: List<Cell> }

pub const leaves: List<Leaf> = List.filled_by(12, i => Leaf {
  number: i - 6,
  cells: sheet.cells.filter(cell => leaf_of(cell) == i - 6),
})

fn leaf_of(cell: Cell) -> Int {
  if cell.is_on_wedge() { return 0 }
  point = center(cell)
  folds_passed = point.x.atan2(-point.y) * 12.0 / tau
  (folds_passed * 0.999).floor().to_int_clamped(-6, 5)
}

// The bearing of the fold that this leaf swings open on.
pub fn Leaf.hinge(self) -> Int {
  30 * if @number < 0 { @number + 1 } else { @number }
}

// Where the left or right arrow leads. Columns are staggered, so it zigzags to stay level.
pub fn beside(cell: Cell, across: Int) -> Cell? {
  options = cell.neighbors().filter(other => other.q == cell.q + across).sorted_by(other => other.r)
  if cell.q % 2 == 0 { options.last() } else { options.first() }
}
