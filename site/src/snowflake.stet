// What's left of the paper when everything that no word touches has been snipped away.
import ./paper { Paper }
import ./pieces
import ./sheet { Cell, are_copies }

pub type Snowflake { pub readonly cells: List<Cell> }

// The paper is cut while it's folded, so a word holds on to the reflections of its cells as well.
pub fn Snowflake.new(paper: Paper) -> Snowflake {
  claim every cell: Cell {
    result.cells.has(cell) == any word in paper.words {
      any traced in word.trail.cells { are_copies(traced, cell) }
    }
  }

  Snowflake { cells: sheet.list_cells().filter(cell => is_touched(cell, paper)) }
}

fn is_touched(cell: Cell, paper: Paper) -> Bool {
  claim result == any word in paper.words {
    any traced in word.trail.cells { are_copies(traced, cell) }
  }

  slot = cell.slot()
  prove every traced: Cell { (traced.slot() == slot) == are_copies(traced, cell) } by {
    sheet.folding_gathers_copies(traced, cell)
  }

  paper.words.any(word => word.trail.cells.any(traced => traced.slot() == slot))
}

pub fn Snowflake.is_whole(self) -> Bool { pieces.is_whole(@cells) }

pub fn Snowflake.pieces(self) -> List<List<Cell>> { pieces.split(@cells) }

// How many steps its farthest cell is from the middle.
pub fn Snowflake.reach(self) -> Int {
  claim every cell in @cells { cell.ring() <= result }
  claim if @cells.is_empty() {
    result == 0
  } else {
    any cell in @cells { cell.ring() == result }
  }

  @cells.map(cell => cell.ring()).max() else 0
}

// The cells that aren't on the main piece. If several pieces tie for largest, there's no main one.
pub fn Snowflake.loose_cells(self) -> List<Cell> {
  all = @pieces()
  all.filter(piece => all.count(other => other.size >= piece.size) > 1).flat_map(piece => piece)
}
