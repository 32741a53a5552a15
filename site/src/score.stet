// What a snowflake is worth.
import ./paper { Paper }
import ./snowflake { Snowflake }
import ./trail { Trail }

pub const points_per_echo = 2
pub const points_per_ring = 5

table points_for_length(letters: Int) -> Int {
  0..=3 => 1
  4     => 2
  5     => 4
  6     => 7
  7     => 11
  else  => 16
}

pub fn word_points(trail: Trail) -> Int {
  points_for_length(trail.cells.size) + points_per_echo * trail.echoes()
}

pub fn reach_points(snowflake: Snowflake) -> Int { points_per_ring * snowflake.reach() }

pub data Score { for_words: Int, for_reach: Int }

// Loose scraps don't reach anywhere, so only a snowflake that's in one piece scores for that.
pub fn Score.new(paper: Paper) -> Score {
  snowflake = Snowflake(paper)
  Score {
    for_words: paper.words.sum(word => word_points(word.trail)),
    for_reach: if snowflake.is_whole() { reach_points(snowflake) } else { 0 },
  }
}

pub fn Score.total(self) -> Int { @for_words + @for_reach }

pub table rank(total: Int) -> Str {
  0..=24    => "First frost"
  25..=59   => "Flurry"
  60..=99   => "Snowfall"
  100..=149 => "Deep drift"
  else      => "Blizzard"
}
