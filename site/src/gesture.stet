// Turns taps and drags into a trail, and keeps count of how much of it was typed instead.
import ./sheet { Cell }
import ./trail { Trail }

pub data Gesture {
  trail: Trail = Trail(),
  // A word ends with a drag, or with a second tap on its last cell.
  ends_on_release: Bool = false,
  // This many cells at the start of the trail were typed. The one after them was picked by hand.
  typed: Int = 0,
}

pub fn Gesture.is_all_typed(self) -> Bool { @typed == @trail.cells.size }

// `next` is the trail with one more letter, which was typed.
pub fn Gesture.type_on(edit self, next: Trail) {
  self = Gesture { trail: next, typed: if @is_all_typed() { next.cells.size } else { @typed } }
}

pub fn Gesture.step_back(edit self) {
  @trail.step_back()
  @typed = min(@typed, @trail.cells.size)
}

fn Gesture.pick_end(edit self) { @typed = min(@typed, @trail.cells.size - 1) }

// A press on the trail takes it back to there, and one that's out of its reach starts a new trail.
pub fn Gesture.press(edit self, cell: Cell) {
  claim @trail.cells.last() == cell

  @ends_on_release = @trail.cells.last() == cell
  if @ends_on_release { return }
  if @trail.cells.has(cell) {
    @trail.back_to(cell)
  } else {
    if not @trail.can_extend(cell) { @trail = Trail() }
    @trail.extend(cell)
  }

  @pick_end()
}

// Dragging back along the trail unwinds it. Cells that it can't take are passed over.
pub fn Gesture.drag(edit self, cell: Cell) {
  size = @trail.cells.size
  if size >= 2 and @trail.cells[size - 2] == cell {
    @trail.step_back()
  } else {
    @trail.extend(cell)
  }

  if @trail.cells.size == size { return }
  @ends_on_release = true
  @pick_end()
}
