// A paper as a short line of text, to save or to put in a link. The wedge's letters come first, and
// then a dash and a trail for each word. A cell is two letters, one for each coordinate. A dot
// comes before the trail of a word that's set aside.
import ./paper { Paper, Word }
import ./sheet { Cell, Coordinate, radius, slot_count }
import ./trail { Trail }
import ./wedge { Wedge }

pub fn encode(paper: Paper) -> Text {
  claim is_written(result, paper)

  var text = paper.wedge.text()
  for word in paper.words {
    text.push('-')
    text.add(encode_word(word))
  }

  text
}

fn encode_word(word: Word) -> Text {
  claim is_written_word(result, word) and not result.has('-')

  if word.is_in_lace { encode_trail(word.trail) } else { "." + encode_trail(word.trail) }
}

fn encode_trail(trail: Trail) -> Text {
  claim is_written_trail(result, trail.cells) and not result.has('-')

  var text = ""
  for cell in trail.cells {
    text.push(letter_for(cell.q))
    text.push(letter_for(cell.r))
  }

  text
}

// Each word is traced again under the rules, and is left out if they refuse it. So a forged link
// can't cheat, and a word that's dropped from the list doesn't spoil the papers that had it.
pub fn decode(text: Str) -> Paper? {
  claim every original: Paper {
    if is_written(text, original) { result == original }
  }

  parts = text.split('-').list()
  letters = try parts.first()
  if letters.size != slot_count { return none }

  var paper = Paper(Wedge(letters))
  for at, part in parts[1..] {
    invariant every original: Paper {
      if is_written(text, original) {
        paper.wedge == original.wedge and paper.words == original.words[..at]
      }
    }

    is_aside = part.starts_with(".")
    trail = decode_trail(if is_aside { part[1..] } else { part }) else continue
    word = paper.trace(trail) catch _ { continue }
    if is_aside { paper.set_in_lace(word.text, false) }
  }

  paper
}

fn decode_trail(text: [u8]) -> Trail? {
  claim every original: Trail {
    if is_written_trail(text, original.cells) { result == original }
  }

  var cells = List<Cell>()
  for pair in text.chunks(2) {
    invariant every original: Trail {
      if is_written_trail(text, original.cells) {
        cells.size <= original.cells.size and cells == original.cells[..cells.size]
      }
    }

    [q, r] = pair else return none
    cells.push(try sheet.cell_at(number_for(q), number_for(r)))
  }

  Trail.through(cells)
}

fn letter_for(coordinate: Coordinate) -> u8 { 'a' + u8(coordinate + radius) }

fn number_for(letter: u8) -> Int { Int(letter) - 'a' - radius }

// This is the saved form. People's papers and links are in it, so it may only be added to.
pub spec fn is_written(text: [u8], paper: Paper) -> Bool {
  parts = text.parts('-')
  parts.size == paper.words.size + 1
    and parts[0] == paper.wedge.text()
    and every i, word in paper.words { is_written_word(parts[i + 1], word) }
}

spec fn is_written_word(text: [u8], word: Word) -> Bool {
  if word.is_in_lace { return is_written_trail(text, word.trail.cells) }
  text.size > 0 and text[0] == '.' and is_written_trail(text[1..], word.trail.cells)
}

spec fn is_written_trail(text: [u8], cells: [Cell]) -> Bool {
  text.size == 2 * cells.size and every i, cell in cells {
    Int(text[2 * i]) - 'i' == cell.q and Int(text[2 * i + 1]) - 'i' == cell.r
  }
}

// So saving a paper loses no letter, no word and no choice of lace, and moves none.
pub proof fn a_paper_reads_back(paper: Paper) { claim decode(encode(paper)) == paper }
