// Turns taps and drags into a trail.
import ./sheet { Cell }
import ./trail { Trail }

pub data Gesture {
  trail: Trail = Trail(),
  // A word ends with a drag, or with a second tap on its last cell.
  ends_on_release: Bool = false,
}

// A press on the trail takes it back to there, and one that's out of its reach starts a new trail.
pub fn Gesture.press(edit self, cell: Cell) {
  claim @trail.cells.last() == cell

  @ends_on_release = @trail.cells.last() == cell
  if @trail.cells.has(cell) { return @trail.back_to(cell) }
  if not @trail.can_extend(cell) { @trail = Trail() }
  @trail.extend(cell)
}

// Dragging back along the trail unwinds it. Cells that it can't take are passed over.
pub fn Gesture.drag(edit self, cell: Cell) {
  size = @trail.cells.size
  if size >= 2 and @trail.cells[size - 2] == cell {
    @trail.step_back()
  } else {
    @trail.extend(cell)
  }

  if @trail.cells.size != size { @ends_on_release = true }
}
