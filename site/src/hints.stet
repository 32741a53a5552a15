// Chooses a word to hint at, and the trail for a word that was typed.
import ./paper { Paper, Word }
import ./score
import ./snowflake { Snowflake }
import ./trail { Trail }
import ./word_list

pub fn best_word(paper: Paper, hidden: Map<Text, List<Trail>>) -> Word? {
  best_along(paper, hidden.values().flat_map(trails => trails))
}

// A tie goes to the trail that keeps to the wedge and to its left, as `search.follow` does. So SNOW
// runs down the first sample's spine, and FLAKE joins it.
pub fn best_typed(paper: Paper, trails: [Trail]) -> Word? {
  claim is_best(result, paper, trails)

  best_along(
    paper,
    trails.sorted_by(trail => trail.cells.map(cell => (not cell.is_on_wedge(), cell.q, cell.r))),
  )
}

// Of the new words along these trails, this is the one that leaves the fewest pieces, and then the
// one that scores most.
fn best_along(paper: Paper, trails: [Trail]) -> Word? {
  claim is_best(result, paper, trails)

  var outcomes = List<(Int, Word)>()
  for at, trail in trails {
    invariant every outcome in outcomes {
      trails.has(outcome.1.trail)
        and is_new(outcome.1.trail, paper)
        and outcome.0 == pieces_left(outcome.1.trail, paper)
    }

    invariant every done in trails[..at] {
      if is_new(done, paper) {
        any outcome in outcomes {
          outcome.0 == pieces_left(done, paper)
            and score.word_points(outcome.1.trail) == score.word_points(done)
        }
      }
    }

    var after = copy paper
    word = after.trace(trail) catch _ { continue }
    outcomes.push((Snowflake(after).pieces().size, word))
  }

  (fewest, best) = try outcomes.min_by(((pieces, word)) => (pieces, -score.word_points(word.trail)))
  prove every outcome in outcomes {
    fewest < outcome.0
      or (fewest == outcome.0
        and score.word_points(best.trail) >= score.word_points(outcome.1.trail))
  }

  best
}

// The choice is one of the trails that spell a new word, if there are any. None of those would
// leave fewer pieces, or as few and give more points.
spec fn is_best(choice: Word?, paper: Paper, trails: [Trail]) -> Bool {
  word = choice else return every trail in trails { not is_new(trail, paper) }
  trails.has(word.trail) and is_new(word.trail, paper) and every other in trails {
    if is_new(other, paper) {
      pieces_left(word.trail, paper) < pieces_left(other, paper)
        or (pieces_left(word.trail, paper) == pieces_left(other, paper)
          and score.word_points(word.trail) >= score.word_points(other))
    }
  }
}

spec fn is_new(trail: Trail, paper: Paper) -> Bool {
  paper.wedge.read_along(trail.cells) is some(text)
    and word_list.has(text)
    and not paper.has_found(text)
}

spec fn pieces_left(trail: Trail, paper: Paper) -> Int {
  Snowflake(score.after_tracing(paper, trail)).pieces().size
}

pub data Hint { word: Word, letters_shown: Size }

// Such as "S N · ·" for the first two letters of SNOW.
pub fn Hint.pattern(self) -> Text {
  capitals = @word.text.upper_ascii()
  List
    .filled_by(capitals.size, i => if i < @letters_shown { "{Char(capitals[i])}" } else { "·" })
    .join(" ")
}
