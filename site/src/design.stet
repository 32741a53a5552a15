// The colors and wording of a card.
import ./paper { Paper }
import ./score { Score }
import ./snowflake { Snowflake }

pub const max_line_length = 40

pub table Colors | label: Str  | glow: Literal | shade: Literal | lace: Literal | trim: Literal {
  midnight       | "Midnight"  | "#2a5aa3"     | "#0d1f45"      | "#fbfdff"     | "#ffd98c"
  spruce         | "Spruce"    | "#22755f"     | "#08302a"      | "#f8fff9"     | "#f3dc9b"
  cranberry      | "Cranberry" | "#b02a42"     | "#4e0c20"      | "#fffaf5"     | "#ffd9a0"
  parchment      | "Parchment" | "#fffdf6"     | "#efe2c6"      | "#24508f"     | "#8a4b1c"
}

pub data Design {
  greeting: Text = "Warm winter wishes",
  signature: Text = "",
  colors: Colors = :midnight,
}

// The largest font size, up to `largest`, at which the text should fit in the width.
pub fn fitted_size(text: Str, width: F64, largest: F64) -> F64 {
  var ems = 0.0
  for character in text.chars { ems += rough_width(character) }
  if ems * largest <= width { largest } else { width / ems }
}

// These are in ems, and err on the wide side, since the font depends on the device.
table rough_width(character: Char) -> F64 {
  'M' or 'W' or '@' or '%'       => 1.05
  'A'..='Z' or 'm' or 'w' or '&' => 0.8
  ' '..='~'                      => 0.55
  else                           => 1.25
}

const word_line_length = 52
const word_line_count = 2
const separator = " · "

// The best-scoring words in the lace, as many as fit under the greeting.
pub fn word_lines(paper: Paper) -> List<Text> {
  var lines = List<Text>()
  for word in paper.lace_words().sorted_by(word => -score.word_points(word.trail)) {
    capitals = word.text.upper_ascii()
    if lines.last() is some(last)
        and (last + separator + capitals).char_count() <= word_line_length {
      lines[lines.size - 1] += separator + capitals
    } else if lines.size < word_line_count {
      lines.push(capitals)
    }
  }

  lines
}

pub fn summary(paper: Paper) -> Text {
  snowflake = Snowflake(paper)
  shape = if snowflake.is_whole() {
    "reach {snowflake.reach()}"
  } else {
    "{snowflake.pieces().size} pieces"
  }

  found = paper.words.size.with_noun("word", "words")
  used = paper.lace_words().size
  [
    if used == paper.words.size { found } else { "{used} of {found}" },
    shape,
    Score(paper).total().with_noun("point", "points"),
  ].join(separator)
}
