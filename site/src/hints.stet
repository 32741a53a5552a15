// Chooses a word to hint at.
import ./paper { Paper, Word }
import ./score
import ./snowflake { Snowflake }
import ./trail { Trail }

// Of the words still to find, this is the one that leaves the fewest pieces, and then the one that
// scores most.
pub fn best_word(paper: Paper, hidden: Map<Text, List<Trail>>) -> Word? {
  var outcomes = List<(Int, Word)>()
  for trail in hidden.values().flat_map(trails => trails) {
    var after = copy paper
    word = after.trace(trail) catch _ { continue }
    outcomes.push((Snowflake(after).pieces().size, word))
  }

  (_, best) = try outcomes.min_by(((pieces, word)) => (pieces, -score.word_points(word.trail)))
  best
}

pub data Hint { word: Word, letters_shown: Size }

// Such as "S N · ·" for the first two letters of SNOW.
pub fn Hint.pattern(self) -> Text {
  capitals = @word.text.upper_ascii()
  List
    .filled_by(capitals.size, i => if i < @letters_shown { "{Char(capitals[i])}" } else { "·" })
    .join(" ")
}
