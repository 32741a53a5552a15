// The letters. Only the wedge's are stored, so a copy can't disagree with its original.
import ./sheet { Cell, Slot, slot_count }

pub type Letter = u8 where 'a' <= it <= 'z'

// The letter that a key such as "a" or "A" writes.
pub fn letter_of(key: Str) -> Letter? {
  if key.size == 1 { Letter.of(key.lower_ascii()[0]) } else { none }
}

// This stands for a slot with no letter, where a wedge is written as text.
const blank = '_'

pub type Wedge { letters: [Letter?; slot_count] }

// Takes a character for each slot, and leaves the slot blank unless that's from a to z.
pub fn Wedge.new(text: Str = "") -> Wedge {
  claim every slot in 0..slot_count {
    result.letters[slot] == if slot < text.size { Letter.of(text[slot]) } else { none }
  }

  var letters: [Letter?; slot_count] = [none; slot_count]
  for slot in 0..min(slot_count, text.size) { letters[slot] = Letter.of(text[slot]) }
  Wedge { letters }
}

pub fn Wedge.text(self) -> Text {
  claim result.size == slot_count and Wedge(result) == self
  claim every character in result.bytes { character is 'a'..='z' | '_' }

  var text = ""
  for letter in @letters { text.push(letter else blank) }
  text
}

pub fn Wedge.letter_at(self, cell: Cell) -> Letter? { @letters[cell.slot()] }

pub fn Wedge.write(edit self, slot: Slot, letter: Letter?) {
  claim every cell: Cell {
    @letter_at(cell) == if cell.slot() == slot { letter } else { (old self).letter_at(cell) }
  }

  @letters[slot] = letter
}

pub fn Wedge.spells(self, cells: [Cell], word: Str) -> Bool {
  word.size == cells.size and every i in 0..cells.size { @letter_at(cells[i]) == word[i] }
}

// Returns none if one of the cells is blank.
pub fn Wedge.read_along(self, cells: [Cell]) -> Text? {
  claim if result is some(word) { @spells(cells, word) }
  claim (result is none) == any cell in cells { @letter_at(cell) is none }

  var text = ""
  for cell in cells { text.push(try @letter_at(cell)) }
  text
}
