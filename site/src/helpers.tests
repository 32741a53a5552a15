// Cells, trails and papers, mostly on the first sample, for any test to use.
import ./paper { Paper }
import ./sheet { Cell }
import ./trail { Trail }
import ./wedge { Wedge }

// The upper point of the sheet that this wedge makes has these letters, at these (q, r):
//
//   q = 0, r = -8 to 0     S N O W F L A K E
//   q = 1, r = -7 to -2    W I N T E R
//   q = 2, r = -6 to -4    I C E
pub const sample_letters = "snowflakewinterice"

pub fn at(q: Int, r: Int) -> Cell { sheet.cell_at(q, r) else panic("that's off the sheet") }

pub fn trail_through(places: [(Int, Int)]) -> Trail {
  Trail.through(places.map(((q, r)) => at(q, r))) else panic("that isn't a trail")
}

// SNOW hangs from the tip, and FLAKE goes on from there to the middle.
pub fn snow() -> Trail { trail_through([(0, -8), (0, -7), (0, -6), (0, -5)]) }
pub fn flake() -> Trail { trail_through([(0, -4), (0, -3), (0, -2), (0, -1), (0, 0)]) }

// LEE is three different wedge letters. AREA leaves one spine, and ends on the next one's A.
pub fn lee() -> Trail { trail_through([(0, -3), (1, -3), (2, -4)]) }
pub fn area() -> Trail { trail_through([(0, -2), (1, -2), (2, -3), (2, -2)]) }

pub fn paper_with(trails: [Trail]) -> Paper {
  var paper = Paper(Wedge(sample_letters))
  for trail in trails { paper.trace(trail) }
  paper
}

// `aside` has the words to set aside, with spaces between them. The rest are put in the lace.
pub fn with_aside(paper: Paper, aside: Str) -> Paper {
  var chosen = copy paper
  chosen.choose_lace(word => not aside.words().list().has(word.text))
  chosen
}

// These are trails on the first sample, as notation.stet writes them. SN and SNO aren't words.
table written_trail(word: Str) -> Str? {
  "snow"  => "iaibicid"
  "flake" => "ieifigihii"
  "area"  => "igjgkfkg"
  "fleet" => "ieifjfkele"
  "sn"    => "iaib"
  "sno"   => "iaibic"
  else    => none
}

// A paper as it's written in a save or a link. As there, a dot sets a word aside, so "snow .flake"
// has SNOW in the lace and FLAKE out of it.
pub fn written(words: Str, letters: Str = sample_letters) -> Text {
  var text = Text(letters)
  for word in words.words() {
    trail = written_trail(word.strip_prefix(".") else word) else panic("no trail for {word}")
    text.add(if word.starts_with(".") { "-.{trail}" } else { "-{trail}" })
  }

  text
}

expect written("snow .flake") == "snowflakewinterice-iaibicid-.ieifigihii"

// This is the second sample with the one word GREEN, from the spine's fifth cell to the middle.
pub const green_paper = "evergreencarolstea-ieifigihii"
pub const green_card = "/?card=" + green_paper + "&greeting=Hello"
