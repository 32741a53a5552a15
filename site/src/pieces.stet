// Whether some cells hang together.
import ./sheet { Cell }

// All the cells that are joined to the first one.
fn first_piece(cells: [Cell]) -> List<Cell> {
  require not cells.is_empty()
  claim result.size > 0 and result[0] == cells[0]
  claim every cell in result { cells.has(cell) }
  claim grows_outward(result)
  claim comes_away(result, cells)
  claim result.all_distinct(cell => cell)
  claim terminates
  claim never panics

  var piece: List<Cell> = [cells[0]]
  var done = 0
  while done < piece.size {
    invariant has_neighbors_of_first(done, piece, cells)
    decreases cells.size - done

    proof pigeonhole(piece, cell => cell, cells)
    from = piece[done]
    for at, cell in cells {
      invariant done < piece.size and piece[done] == from

      // So when this loop ends, the piece has all the neighbors of one more of its cells.
      invariant every seen in cells[..at] {
        if from.touches(seen) { piece.has(seen) }
      }

      if from.touches(cell) and not piece.has(cell) { piece.push(cell) }
    }

    done += 1
  }

  piece
}

pub fn is_whole(cells: [Cell]) -> Bool {
  // So a warning is never missed, and never given without cause.
  claim result == not falls_apart(cells)
  claim terminates
  claim never panics

  if cells.is_empty() { return true }
  piece = first_piece(cells)
  proof one_piece_means_whole(piece, cells)
  cells.all(cell => piece.has(cell))
}

pub fn split(cells: [Cell]) -> List<List<Cell>> {
  claim are_the_pieces(result, cells)
  claim (result.size > 1) == falls_apart(cells)
  claim terminates

  var pieces = List<List<Cell>>()
  var rest: List<Cell> = cells
  while not rest.is_empty() {
    invariant every piece in pieces { is_piece(piece, cells) }
    invariant are_disjoint(pieces)
    invariant every cell: Cell {
      rest.has(cell) == (cells.has(cell) and not any piece in pieces { piece.has(cell) })
    }

    // So a piece of what's left is a piece of all the cells too.
    invariant comes_away(rest, cells)
    decreases rest.size

    piece = first_piece(rest)
    rest.retain(cell => not piece.has(cell))
    pieces.push(piece)
  }

  proof if pieces.size > 0 { one_piece_means_whole(pieces[0], cells) }
  prove if pieces.size > 1 { cells.has(pieces[1][0]) and not pieces[0].has(pieces[1][0]) }
  pieces
}

spec fn has_neighbors_of_first(count: Int, piece: [Cell], cells: [Cell]) -> Bool {
  count <= piece.size and every i in 0..count {
    every cell in cells {
      if piece[i].touches(cell) { piece.has(cell) }
    }
  }
}

spec fn grows_outward(piece: [Cell]) -> Bool {
  every later in 1..piece.size {
    any earlier in 0..later { piece[earlier].touches(piece[later]) }
  }
}

// None of the cells in the part touches one that isn't in it.
spec fn comes_away(part: [Cell], cells: [Cell]) -> Bool {
  every inside in cells {
    every other in cells {
      if part.has(inside) and inside.touches(other) { part.has(other) }
    }
  }
}

// A piece is some of the cells that are joined to each other, and to none of the rest.
spec fn is_piece(piece: [Cell], cells: [Cell]) -> Bool {
  piece.size > 0
    and piece.all_distinct(cell => cell)
    and (every cell in piece { cells.has(cell) })
    and grows_outward(piece)
    and comes_away(piece, cells)
}

// Each of these is a piece, and each cell is on just one of them.
pub spec fn are_the_pieces(pieces: [[Cell]], cells: [Cell]) -> Bool {
  (every piece in pieces { is_piece(piece, cells) })
    and (every cell in cells {
      any piece in pieces { piece.has(cell) }
    })
    and are_disjoint(pieces)
}

spec fn are_disjoint(pieces: [[Cell]]) -> Bool {
  every later in 0..pieces.size {
    every earlier in 0..later {
      every cell in pieces[later] { not pieces[earlier].has(cell) }
    }
  }
}

// The part has some of the cells but not all, and could be lifted off the rest.
spec fn is_separate(part: [Cell], cells: [Cell]) -> Bool {
  cells.any(cell => part.has(cell))
    and cells.any(cell => not part.has(cell))
    and comes_away(part, cells)
}

pub spec fn falls_apart(cells: [Cell]) -> Bool {
  any part: List<Cell> { is_separate(part, cells) }
}

proof fn one_piece_means_whole(piece: List<Cell>, cells: [Cell]) {
  require is_piece(piece, cells)
  claim falls_apart(cells) == any cell in cells { not piece.has(cell) }

  prove every part: List<Cell> {
    if comes_away(part, cells) {
      every cell in piece { part.has(cell) == part.has(piece[0]) }
    }
  } by {
    piece_stays_together(piece, piece.size, part, cells)
  }
}

proof fn piece_stays_together(piece: [Cell], count: Int, part: [Cell], cells: [Cell]) {
  require 1 <= count <= piece.size and grows_outward(piece) and comes_away(part, cells)
  require every cell in piece { cells.has(cell) }
  claim every i in 0..count { part.has(piece[i]) == part.has(piece[0]) }

  if count > 1 { piece_stays_together(piece, count - 1, part, cells) }
}
