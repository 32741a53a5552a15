// The parts that each drawing of the paper is made of.
import ./layout
import ./sheet { Cell }
import ./wedge { Wedge }

pub fn capital_at(letters: Wedge, cell: Cell) -> Text? { letters.read_along([cell])?.upper_ascii() }

pub view Capital(letters: Wedge, cell: Cell, ...text) {
  center = layout.center(cell)
  <text class="capital" x={center.x} y={center.y} dy="0.35em" ...>
    {capital_at(letters, cell) else ""}
  </text>
}

pub view Folds(count: Int = 12) {
  for index in 0..count { <path class="fold" d={layout.fold(index)}/> }
}
