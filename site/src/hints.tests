import ./helpers { area, paper_with, snow, with_aside }
import ./search
import ./sheet { Cell }
import ./wedge { Wedge }

expect Hint { word: Word { text: "snow", trail: snow() }, letters_shown: 2 }.pattern() == "S N · ·"

test "a word that joins the pieces comes before one that scores more" {
  paper = paper_with([snow(), area()])
  var hidden = search.hidden_words(paper.wedge)
  hidden.retain((word, _) => word is "snow" | "rare" | "elf")
  expect best_word(paper, hidden)?.text == "elf"
}

test "a hint doesn't try to join words that are set aside, and doesn't offer one again" {
  paper = with_aside(paper_with([snow(), area()]), each("snow", "snow area"))
  var hidden = search.hidden_words(paper.wedge)
  hidden.retain((word, _) => word is "snow" | "area" | "rare" | "elf")
  expect best_word(paper, hidden)?.text == "rare"
}

test "there's no hint when every word has been found" {
  var paper = Paper(Wedge("_______ot"))
  hidden = search.hidden_words(paper.wedge)
  paper.trace((best_word(paper, hidden) else panic("no hint")).trail)
  expect best_word(paper, hidden) is none
}

// Every way to finish the word, from anywhere on the sheet and not just from the wedge.
fn every_trail(rest: [u8], used: [Cell], letters: Wedge) -> List<Trail> {
  letter = rest.first() else return [Trail.through(used) else panic("that isn't a trail")]
  sheet.cells
    .filter(
      cell => letters.letter_at(cell) == letter
        and not used.has(cell)
        and (used.is_empty() or used[used.size - 1].touches(cell))
    )
    .flat_map(cell => every_trail(rest[1..], used + [cell], letters))
}

// The pieces that the trail would leave, and what it would add to the score for words.
fn outcome(paper: Paper, trail: Trail) -> (Int, Int) {
  var after = copy paper
  after.trace(trail)
  (Snowflake(after).pieces().size, score.Score(after).for_words - score.Score(paper).for_words)
}

test "no trail anywhere on the sheet beats the best of those that the search found" {
  set_time_limit(120s)
  var paper = Paper(Wedge(each("snowflakewinterice", "mistletoetinselfir", "s_ow_lakewi_terice")))
  for text, trails in search.hidden_words(paper.wedge) {
    best = best_typed(paper, trails) else panic("no trail")
    (pieces, points) = outcome(paper, best.trail)
    expect best.text == text
    for other in every_trail(text, [], paper.wedge) {
      (other_pieces, other_points) = outcome(paper, other)
      expect other_pieces > pieces or (other_pieces == pieces and other_points <= points)
    }

    // The paper is kept sparse, since on a full one every trail leaves one piece.
    paper.trace(best.trail)
    if paper.words.size > 2 { paper = Paper(paper.wedge) }
  }
}

test "a hinted word that's typed does just as well as the hint's trail" {
  var paper = Paper(Wedge("mistletoetinselfir"))
  hidden = search.hidden_words(paper.wedge)
  for _ in 0..8 {
    hinted = best_word(paper, hidden) else panic("no hint")
    typed = best_typed(paper, hidden.get(hinted.text) else []) else panic("no trail")
    expect outcome(paper, typed.trail) == outcome(paper, hinted.trail)
    paper.trace(hinted.trail)
  }
}

test "of SNOW's trails, which all tie, typing takes the one down the spine" {
  paper = paper_with([])
  trails = search.hidden_words(paper.wedge).get("snow") else []
  expect trails.size > 1 and best_typed(paper, trails)?.trail == snow()
}
