// What's left of the paper when all that no word in the lace touches has been snipped away.
import ./paper { Paper }
import ./pieces { are_the_pieces, falls_apart }
import ./sheet { Cell, are_copies }

pub type Snowflake { pub readonly cells: List<Cell> }

// The paper is cut while it's folded, so a word holds on to the reflections of its cells as well.
pub fn Snowflake.new(paper: Paper) -> Snowflake {
  claim every cell: Cell {
    result.cells.has(cell) == any word in paper.words {
      word.is_in_lace and any traced in word.trail.cells { are_copies(traced, cell) }
    }
  }

  Snowflake { cells: sheet.list_cells().filter(cell => is_touched(cell, paper)) }
}

fn is_touched(cell: Cell, paper: Paper) -> Bool {
  claim result == any word in paper.words {
    word.is_in_lace and any traced in word.trail.cells { are_copies(traced, cell) }
  }

  slot = cell.slot()
  prove every traced: Cell { (traced.slot() == slot) == are_copies(traced, cell) } by {
    sheet.folding_gathers_copies(traced, cell)
  }

  paper.words.any(word => word.is_in_lace and word.trail.cells.any(traced => traced.slot() == slot))
}

pub fn Snowflake.is_whole(self) -> Bool {
  claim result == not falls_apart(@cells)

  pieces.is_whole(@cells)
}

pub fn Snowflake.pieces(self) -> List<List<Cell>> {
  claim are_the_pieces(result, @cells)
  claim (result.size > 1) == falls_apart(@cells)

  pieces.split(@cells)
}

// How many steps its farthest cell is from the middle.
pub fn Snowflake.reach(self) -> Int {
  claim every cell in @cells { cell.ring() <= result }
  claim if @cells.is_empty() {
    result == 0
  } else {
    any cell in @cells { cell.ring() == result }
  }

  @cells.map(cell => cell.ring()).max() else 0
}

// The cells that aren't on the main piece. If several pieces tie for largest, there's no main one.
pub fn Snowflake.loose_cells(self) -> List<Cell> {
  claim result.is_empty() == not falls_apart(@cells)
  claim every cell: Cell {
    result.has(cell) == any i, piece in @pieces() { piece.has(cell) and has_rival(i, @pieces()) }
  }

  all_but_largest(@pieces())
}

fn all_but_largest(all: [List<Cell>]) -> List<Cell> {
  proved require every piece in all { piece.size > 0 }
  claim result.is_empty() == (all.size <= 1)
  claim every cell: Cell {
    result.has(cell) == any i, piece in all { piece.has(cell) and has_rival(i, all) }
  }

  var loose = List<Cell>()
  for at, piece in all {
    invariant every cell: Cell {
      loose.has(cell) == any i in 0..at { all[i].has(cell) and has_rival(i, all) }
    }

    if all.count(other => other.size >= piece.size) > 1 { loose.extend(piece) }
  }

  // Of any two pieces, the smaller is loose.
  prove if all.size > 1 {
    loose.has(all[if all[0].size <= all[1].size { 0 } else { 1 }][0])
  }

  loose
}

// Some other piece is at least as large as this one.
spec fn has_rival(position: Int, all: [[Cell]]) -> Bool {
  require 0 <= position < all.size

  any i, other in all { i != position and other.size >= all[position].size }
}
