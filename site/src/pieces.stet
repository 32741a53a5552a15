// Whether some cells hang together.
import ./sheet { Cell }

// All the cells that are joined to the first one.
fn first_piece(cells: [Cell]) -> List<Cell> {
  require not cells.is_empty()
  claim result.size > 0 and result[0] == cells[0]
  claim every cell in result { cells.has(cell) }
  claim grows_outward(result)
  claim comes_away(result, cells)

  var piece: List<Cell> = [cells[0]]
  var done = 0
  while done < piece.size {
    invariant has_neighbors_of_first(done, piece, cells)

    from = piece[done]
    for at, cell in cells {
      invariant done < piece.size and piece[done] == from
      invariant has_neighbors_of_first(done, piece, cells)

      // So when this loop ends, the piece has all the neighbors of one more of its cells.
      invariant every seen in cells[..at] {
        if from.touches(seen) { piece.has(seen) }
      }

      if from.touches(cell) and not piece.has(cell) { piece.push(cell) }
    }

    done += 1
  }

  piece
}

pub fn is_whole(cells: [Cell]) -> Bool {
  if cells.is_empty() { return true }
  piece = first_piece(cells)
  cells.all(cell => piece.has(cell))
}

pub fn split(cells: [Cell]) -> List<List<Cell>> {
  var pieces = List<List<Cell>>()
  var rest: List<Cell> = cells
  while not rest.is_empty() {
    piece = first_piece(rest)
    rest.retain(cell => not piece.has(cell))
    pieces.push(piece)
  }

  pieces
}

spec fn has_neighbors_of_first(count: Int, piece: [Cell], cells: [Cell]) -> Bool {
  count <= piece.size and every i in 0..count {
    every cell in cells {
      if piece[i].touches(cell) { piece.has(cell) }
    }
  }
}

spec fn grows_outward(piece: [Cell]) -> Bool {
  every later in 1..piece.size {
    any earlier in 0..later { piece[earlier].touches(piece[later]) }
  }
}

// None of the cells in the part touches one that isn't in it.
spec fn comes_away(part: [Cell], cells: [Cell]) -> Bool {
  every inside in cells {
    every other in cells {
      if part.has(inside) and inside.touches(other) { part.has(other) }
    }
  }
}

// The part has some of the cells but not all, and could be lifted off the rest.
spec fn is_separate(part: [Cell], cells: [Cell]) -> Bool {
  cells.any(cell => part.has(cell))
    and cells.any(cell => not part.has(cell))
    and comes_away(part, cells)
}

// So a warning is never missed, and never given without cause.
pub proof fn whole_means_nothing_is_separate(cells: [Cell], part: [Cell]) {
  claim if is_whole(cells) { not is_separate(part, cells) }
  claim if not is_whole(cells) { is_separate(first_piece(cells), cells) }

  if not cells.is_empty() and comes_away(part, cells) {
    piece = first_piece(cells)
    piece_stays_together(piece, piece.size, part, cells)
  }
}

proof fn piece_stays_together(piece: [Cell], count: Int, part: [Cell], cells: [Cell]) {
  require 1 <= count <= piece.size and grows_outward(piece) and comes_away(part, cells)
  require every cell in piece { cells.has(cell) }
  claim every i in 0..count { part.has(piece[i]) == part.has(piece[0]) }

  if count > 1 { piece_stays_together(piece, count - 1, part, cells) }
}
