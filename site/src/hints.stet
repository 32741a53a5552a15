// Chooses a word to hint at, and the trail for a word that was typed.
import ./paper { Paper, Word }
import ./score
import ./snowflake { Snowflake }
import ./trail { Trail }

pub fn best_word(paper: Paper, hidden: Map<Text, List<Trail>>) -> Word? {
  best_along(paper, hidden.values().flat_map(trails => trails))
}

// A tie goes to the trail that keeps to the wedge and to its left, as `search.follow` does. So SNOW
// runs down the first sample's spine, and FLAKE joins it.
pub fn best_typed(paper: Paper, trails: [Trail]) -> Word? {
  best_along(
    paper,
    trails.sorted_by(trail => trail.cells.map(cell => (not cell.is_on_wedge(), cell.q, cell.r))),
  )
}

// Of the new words along these trails, this is the one that leaves the fewest pieces, and then the
// one that scores most.
fn best_along(paper: Paper, trails: [Trail]) -> Word? {
  var outcomes = List<(Int, Word)>()
  for trail in trails {
    var after = copy paper
    word = after.trace(trail) catch _ { continue }
    outcomes.push((Snowflake(after).pieces().size, word))
  }

  (_, best) = try outcomes.min_by(((pieces, word)) => (pieces, -score.word_points(word.trail)))
  best
}

pub data Hint { word: Word, letters_shown: Size }

// Such as "S N · ·" for the first two letters of SNOW.
pub fn Hint.pattern(self) -> Text {
  capitals = @word.text.upper_ascii()
  List
    .filled_by(capitals.size, i => if i < @letters_shown { "{Char(capitals[i])}" } else { "·" })
    .join(" ")
}
