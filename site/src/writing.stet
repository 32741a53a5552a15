// The cell of the wedge that's being written on.
import ./game
import ./paper { Paper }
import ./sheet { Slot, slot_count, wedge_cell }
import ./wedge { Letter, Wedge }

pub var selected: Slot = 0

pub fn select(slot: Slot) { @selected = slot }

pub fn move_by(slots: Int) { @selected = (@selected + slots).floor_mod(slot_count) }

pub fn write(letter: Letter) {
  game.write(@selected, letter)
  move_by(1)
}

// As in a crossword, this clears the selected cell, or the one before it if that's already blank.
pub fn erase() {
  if game.letters.letter_at(wedge_cell(@selected)) is none { move_by(-1) }
  game.write(@selected, none)
}

// The claims in app.stet say when this may be called.
pub fn wipe(seen: Paper, letters: Wedge) {
  if game.start_over(seen, letters) { @selected = 0 }
}
