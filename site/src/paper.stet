// A lettered sheet, the words that have been traced on it, and which of them are in the lace.
import ./sheet { Cell, Slot }
import ./trail { Trail }
import ./wedge { Letter, Wedge }
import ./word_list

// A word that isn't in the lace has been set aside. It still scores, but holds no paper.
pub data Word { key text: Text, trail: Trail, is_in_lace: Bool = true }

pub type Refusal = unlisted | already_found

pub type Paper { pub readonly wedge: Wedge, pub readonly words: List<Word> }
  // Every word is in the list, and its trail spells it with the letters as they are now.
  claim every word in @words { word_list.has(word.text) }
  claim every word in @words { @wedge.spells(word.trail.cells, word.text) }
  // No word is there twice, so none can score twice.
  claim every later in 0..@words.size {
    every earlier in 0..later { @words[earlier].text != @words[later].text }
  }

pub fn Paper.new(wedge: Wedge) -> Paper {
  claim result.wedge == wedge and result.words.is_empty()

  Paper { wedge, words: [] }
}

pub fn Paper.has_found(self, text: Str) -> Bool { @words.any(word => word.text == text) }

pub fn Paper.has_lace(self) -> Bool {
  claim result == any word in @words { word.is_in_lace }

  @words.any(word => word.is_in_lace)
}

pub fn Paper.lace_words(self) -> List<Word> { @words.filter(word => word.is_in_lace) }

// The word that this trail would add. It fails with the reason if there's none.
pub fn Paper.new_word_along(self, trail: Trail) -> Word {
  text = @wedge.read_along(trail.cells) else fail Refusal.unlisted
  if not word_list.has(text) { fail Refusal.unlisted }
  if @has_found(text) { fail Refusal.already_found }
  Word { text, trail }
}

pub fn Paper.trace(edit self, trail: Trail) -> ignorable Word {
  claim succeeds
    == (@wedge.read_along(trail.cells) is some(text)
      and word_list.has(text)
      and every word in old @words { word.text != text })
  claim if succeeds {
    result.trail == trail and result.is_in_lace and @words == old @words + [result]
  }

  claim if fails { @words == old @words }
  claim @wedge == old @wedge

  word = @new_word_along(trail)
  @words.push(word)
  word
}

pub fn Paper.rub_out(edit self, text: Str) {
  claim @words == (old @words).filter(word => word.text != text)
  claim @wedge == old @wedge

  @words.retain(word => word.text != text)
}

// Puts the chosen words in the lace, and sets the rest aside.
pub fn Paper.choose_lace(edit self, is_chosen: fn(Word) -> Bool) {
  claim has_same_finds(self, old self)
  claim every i, word in old @words { @words[i].is_in_lace == is_chosen(word) }

  @words = @words.map(word => Word { ..word, is_in_lace: is_chosen(word) })
}

pub fn Paper.set_in_lace(edit self, text: Str, is_in_lace: Bool) {
  claim has_same_finds(self, old self)
  claim every i, word in old @words {
    @words[i].is_in_lace == if word.text == text { is_in_lace } else { word.is_in_lace }
  }

  for edit word in @words {
    if word.text == text { word.is_in_lace = is_in_lace }
  }
}

pub fn Paper.has_same_finds_as(self, other: Paper) -> Bool {
  claim result == has_same_finds(self, other)

  @wedge == other.wedge and @finds() == other.finds()
}

fn Paper.finds(self) -> List<(Text, Trail)> { @words.map(word => (word.text, word.trail)) }

// The two have the same letters, words and trails, and can differ only in the choice of lace.
pub spec fn has_same_finds(a: Paper, b: Paper) -> Bool {
  a.wedge == b.wedge and a.words.size == b.words.size and every i, word in a.words {
    word.text == b.words[i].text and word.trail == b.words[i].trail
  }
}

// Changing a letter loses just those words that their trails no longer spell.
pub fn Paper.write(edit self, slot: Slot, letter: Letter?) {
  claim every cell: Cell {
    @wedge.letter_at(cell)
      == if cell.slot() == slot { letter } else { (old @wedge).letter_at(cell) }
  }

  claim @words == (old @words).filter(word => @wedge.spells(word.trail.cells, word.text))

  @wedge.write(slot, letter)
  @words.retain(word => @wedge.spells(word.trail.cells, word.text))
}
