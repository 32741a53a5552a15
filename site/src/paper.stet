// A lettered sheet, and the words that have been traced on it.
import ./sheet { Cell, Slot }
import ./trail { Trail }
import ./wedge { Letter, Wedge }
import ./word_list

pub data Word { key text: Text, trail: Trail }

pub type Refusal = unlisted | already_found

pub type Paper { pub readonly wedge: Wedge, pub readonly words: List<Word> }
  // Every word is in the list, and its trail spells it with the letters as they are now.
  claim every word in @words { word_list.has(word.text) }
  claim every word in @words { @wedge.spells(word.trail.cells, word.text) }
  // No word is there twice, so none can score twice.
  claim every later in 0..@words.size {
    every earlier in 0..later { @words[earlier].text != @words[later].text }
  }

pub fn Paper.new(wedge: Wedge) -> Paper {
  claim result.wedge == wedge and result.words.is_empty()

  Paper { wedge, words: [] }
}

pub fn Paper.has_found(self, text: Str) -> Bool { @words.any(word => word.text == text) }

// The word that this trail would add. It fails with the reason if there's none.
pub fn Paper.new_word_along(self, trail: Trail) -> Word {
  text = @wedge.read_along(trail.cells) else fail Refusal.unlisted
  if not word_list.has(text) { fail Refusal.unlisted }
  if @has_found(text) { fail Refusal.already_found }
  Word { text, trail }
}

pub fn Paper.trace(edit self, trail: Trail) -> ignorable Word {
  claim succeeds
    == (@wedge.read_along(trail.cells) is some(text)
      and word_list.has(text)
      and every word in old @words { word.text != text })
  claim if succeeds { result.trail == trail and @words == old @words + [result] }
  claim if fails { @words == old @words }
  claim @wedge == old @wedge

  word = @new_word_along(trail)
  @words.push(word)
  word
}

pub fn Paper.rub_out(edit self, text: Str) {
  claim @words == (old @words).filter(word => word.text != text)
  claim @wedge == old @wedge

  @words.retain(word => word.text != text)
}

// Changing a letter loses just those words that their trails no longer spell.
pub fn Paper.write(edit self, slot: Slot, letter: Letter?) {
  claim every cell: Cell {
    @wedge.letter_at(cell)
      == if cell.slot() == slot { letter } else { (old @wedge).letter_at(cell) }
  }

  claim @words == (old @words).filter(word => @wedge.spells(word.trail.cells, word.text))

  @wedge.write(slot, letter)
  @words.retain(word => @wedge.spells(word.trail.cells, word.text))
}
