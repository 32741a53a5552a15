// The shapes that a snipped snowflake is drawn with. Each cell is trimmed to a bead, and a strip of
// paper is left between beads just where their cells touch, so the lace looks as whole as it is.
import ./layout { Point }
import ./paper { Paper }
import ./sheet { Cell, symmetry_count }
import ./snowflake { Snowflake }

// Each field is an SVG path. A strip is a rib if a word in the lace runs along it, and otherwise
// it's a thread.
pub data Lace { beads: Text, ribs: Text, threads: Text, frost: Text }

data Strip { from: Cell, to: Cell }

pub fn Lace.new(paper: Paper) -> Lace {
  kept = Snowflake(paper).cells
  ribs = strips_under_words(paper)
  strips = strips_between(kept)
  Lace {
    beads: kept.map(cell => layout.hexagon(layout.center(cell), 11.5)).join(""),
    ribs: draw_strips(strips.filter(strip => ribs.has(strip))),
    threads: draw_strips(strips.filter(strip => not ribs.has(strip))),
    frost: kept.map(cell => frost_on(cell, kept)).join(""),
  }
}

// The ends are put in order, so that a strip is the same whichever way it's crossed.
fn Strip.new(a: Cell, b: Cell) -> Strip {
  if (a.q, a.r) < (b.q, b.r) { Strip { from: a, to: b } } else { Strip { from: b, to: a } }
}

fn strips_between(cells: [Cell]) -> List<Strip> {
  var strips = List<Strip>()
  for i, cell in cells {
    for earlier in cells[..i] {
      if earlier.touches(cell) { strips.push(Strip(earlier, cell)) }
    }
  }

  strips
}

fn strips_under_words(paper: Paper) -> Set<Strip> {
  var strips = Set<Strip>()
  for word in paper.lace_words() {
    for symmetry in 0..symmetry_count {
      cells = word.trail.cells.map(cell => cell.image(symmetry))
      for i in 1..cells.size { strips.add(Strip(cells[i - 1], cells[i])) }
    }
  }

  strips
}

fn draw_strips(strips: [Strip]) -> Text {
  strips.map(strip => layout.line([layout.center(strip.from), layout.center(strip.to)])).join("")
}

// A spike grows from each edge that was cut, and is longer if it points away from the middle.
fn frost_on(cell: Cell, kept: [Cell]) -> Text {
  center = layout.center(cell)
  middle = layout.center(sheet.middle)
  var path = ""
  for side, (across, down) in sheet.directions {
    if sheet.cell_at(cell.q + across, cell.r + down) is some(other) and kept.has(other) { continue }
    gain = center.moved(60 * side, 1.0).distance_to(middle) - center.distance_to(middle)
    path.add(spike(center, 60 * side, if gain > 0.4 { 17.0 + 12.0 * gain } else { 16.0 }))
  }

  path
}

fn spike(from: Point, bearing: Int, length: F64) -> Text {
  widest = from.moved(bearing, length * 0.62)
  half_width = length * 0.13
  layout.line([
    from,
    widest.moved(bearing - 90, half_width),
    from.moved(bearing, length),
    widest.moved(bearing + 90, half_width),
  ]) + "Z"
}
