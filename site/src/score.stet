// What a snowflake is worth.
import ./paper { Paper, has_same_finds }
import ./pieces { falls_apart }
import ./snowflake { Snowflake }
import ./trail { Trail, echo_count }
import ./word_list

pub const points_per_echo = 2
pub const points_per_ring = 5

table points_for_length(letters: Int) -> Int {
  0..=3 => 1
  4     => 2
  5     => 4
  6     => 7
  7     => 11
  else  => 16
}

// These are README.md's figures, written out again so that a slip in the code can't change both.
spec fn worth(trail: Trail) -> Int {
  [1, 2, 4, 7, 11, 16][min(max(trail.cells.size, 3), 8) - 3] + 2 * echo_count(trail.cells)
}

pub fn word_points(trail: Trail) -> Int {
  claim result == worth(trail)

  points_for_length(trail.cells.size) + points_per_echo * trail.echoes()
}

pub fn reach_points(snowflake: Snowflake) -> Int {
  claim result == 5 * snowflake.reach()

  points_per_ring * snowflake.reach()
}

pub data Score { for_words: Int, for_reach: Int }

// Loose scraps don't reach anywhere, so only a snowflake that's in one piece scores for that.
pub fn Score.new(paper: Paper) -> Score {
  spec flake = Snowflake(paper)
  spec word_total = paper.words.sum(word => worth(word.trail))
  spec reach_total = if falls_apart(flake.cells) { 0 } else { 5 * flake.reach() }
  claim result.for_words == word_total and result.for_reach == reach_total
  claim result.total() == word_total + reach_total

  // Each word is worth finding, and no snowflake reaches beyond the sheet.
  claim result.for_words >= paper.words.size and 0 <= result.for_reach <= 40

  snowflake = Snowflake(paper)
  Score {
    for_words: paper.words.sum(word => word_points(word.trail)),
    for_reach: if snowflake.is_whole() { reach_points(snowflake) } else { 0 },
  }
}

pub fn Score.total(self) -> Int { @for_words + @for_reach }

// Tracing a new word adds just its own points for words. Tracing one that the paper has already, by
// any trail, leaves the whole score as it was.
pub proof fn a_word_scores_once(paper: Paper, trail: Trail) {
  spec text = paper.wedge.read_along(trail.cells) else ""
  spec (before, after) = (Score(paper), Score(after_tracing(paper, trail)))
  claim if paper.has_found(text) { after.total() == before.total() }
  claim if not paper.has_found(text)
      and word_list.has(text)
      and paper.wedge.spells(trail.cells, text) {
    after.for_words == before.for_words + worth(trail)
      and after_tracing(paper, trail).has_found(text)
  }
}

// However the lace is chosen, the words are worth the same. An empty lace gets nothing for reach.
pub proof fn choosing_keeps_word_points(paper: Paper, chosen: Paper) {
  claim if has_same_finds(chosen, paper) { Score(chosen).for_words == Score(paper).for_words }
  claim if not chosen.has_lace() { Score(chosen).for_reach == 0 }
}

// Only claims call this, since they can't make a call that edits.
pub fn after_tracing(paper: Paper, trail: Trail) -> Paper {
  var after = copy paper
  _ = after.trace(trail) catch _ { return after }
  after
}

pub table rank(total: Int) -> Str {
  0..=24    => "First frost"
  25..=59   => "Flurry"
  60..=99   => "Snowfall"
  100..=149 => "Deep drift"
  else      => "Blizzard"
}
