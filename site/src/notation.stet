// A paper as a short line of text, to save or to put in a link. The wedge's letters come first, and
// then a dash and a trail for each word. A cell is two letters, one for each coordinate.
import ./paper { Paper }
import ./sheet { Cell, Coordinate, radius, slot_count }
import ./trail { Trail }
import ./wedge { Wedge }

pub fn encode(paper: Paper) -> Text {
  var text = paper.wedge.text()
  for word in paper.words {
    text.push('-')
    for cell in word.trail.cells {
      text.push(letter_for(cell.q))
      text.push(letter_for(cell.r))
    }
  }

  text
}

// Each word is traced again under the rules, and is left out if they refuse it. So a forged link
// can't cheat, and a word that's dropped from the list doesn't spoil the papers that had it.
pub fn decode(text: Str) -> Paper? {
  parts = text.split('-').list()
  letters = try parts.first()
  if letters.size != slot_count { return none }

  var paper = Paper(Wedge(letters))
  for part in parts[1..] {
    trail = decode_trail(part) else continue
    _ = paper.trace(trail) catch _ { continue }
  }

  paper
}

fn decode_trail(text: [u8]) -> Trail? {
  var cells = List<Cell>()
  for pair in text.chunks(2) {
    [q, r] = pair else return none
    cells.push(try sheet.cell_at(number_for(q), number_for(r)))
  }

  Trail.through(cells)
}

fn letter_for(coordinate: Coordinate) -> u8 { 'a' + u8(coordinate + radius) }

fn number_for(letter: u8) -> Int { Int(letter) - 'a' - radius }
