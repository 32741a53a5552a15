// The shape of a lace as one bit for each slot of the wedge. That's quick enough to weigh every
// shape that some words can make, since there are at most 2^18 however many words there are.
import ./sheet { Cell, Slot, Symmetry, slot_count, wedge_cell }

const patch_count = 1 << slot_count

pub type Patch = u32 where it < patch_count

// The slots that these cells fold onto.
pub fn under(cells: [Cell]) -> Patch {
  var patch: Patch = 0
  for cell in cells { patch |= u32(1) << cell.slot() }
  patch
}

pub fn has_slot(patch: Patch, slot: Slot) -> Bool { (patch >> slot) & 1 == 1 }

pub fn covers(patch: Patch, part: Patch) -> Bool { patch & part == part }

const copies: List<Int> =
  List.filled_by(slot_count, slot => sheet.cells.count(cell => cell.slot() == slot))

const rings: List<Int> = List.filled_by(slot_count, slot => wedge_cell(slot).ring())

const neighbors: List<Patch> =
  List.filled_by(slot_count, slot => under(wedge_cell(slot).neighbors()))

// The wedge lies between two folds. A slot bridges one if it's on it, or touches its copy across
// it.
const spine_bridges = bridges_of(6)
const notch_bridges = bridges_of(7)

fn bridges_of(flip: Symmetry) -> Patch {
  under(
    sheet.cells.filter(
      cell => cell.is_on_wedge() and (cell.image(flip) == cell or cell.image(flip).touches(cell))
    )
  )
}

// How many cells it has when it's unfolded.
pub fn cell_count(patch: Patch) -> Int {
  var count = 0
  for slot in 0..slot_count {
    if has_slot(patch, slot) { count += copies[slot] }
  }

  count
}

pub fn reach(patch: Patch) -> Int {
  var farthest = 0
  for slot in 0..slot_count {
    if has_slot(patch, slot) { farthest = max(farthest, rings[slot]) }
  }

  farthest
}

// As with real folded paper, it unfolds in one piece just when it hangs together and bridges both
// folds. An empty patch isn't one piece.
pub fn is_one_piece(patch: Patch) -> Bool {
  if patch & spine_bridges == 0 or patch & notch_bridges == 0 { return false }
  var joined = u32(1) << patch.trailing_zeros(), done: u32 = 0
  while done != joined {
    slot = (joined & ~done).trailing_zeros()
    done |= u32(1) << slot
    joined |= neighbors[slot] & patch
  }

  joined == patch
}

// Each patch that some choice of these parts makes, once. The first is the empty one.
pub fn unions(parts: [Patch]) -> List<Patch> {
  var found: List<Patch> = [0]
  var is_found = List.filled(patch_count, false)
  is_found[0] = true

  // A part that others add up to makes nothing new, so the smallest go first.
  for part in parts.sorted_by(part => part.count_ones()) {
    if is_found[part] { continue }
    for earlier in 0..found.size {
      union = found[earlier] | part
      if is_found[union] { continue }
      is_found[union] = true
      found.push(union)
    }
  }

  found
}
