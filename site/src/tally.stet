// The score so far, and how it's worked out.
import ./game
import ./score

pub view Tally() {
  <dl class="tally">
    <div>
      <dt>"Word points"</dt>
      <dd id="word-points">"{game.points.for_words}"</dd>
      <dd id="found">"{game.current.words.size} of {game.hidden_words.size} found"</dd>
    </div>
    <div>
      <dt>"Reach"</dt>
      <dd id="reach-points">"{game.points.for_reach}"</dd>
      <dd id="reach">
        if game.is_whole {
          "{game.flake.reach().with_noun("step", "steps")} × {score.points_per_ring}"
        } else {
          "{score.reach_points(game.flake)} once joined"
        }
      </dd>
    </div>
    <div>
      <dt>"Score"</dt>
      <dd id="total">"{game.points.total()}"</dd>
      <dd id="rank">{score.rank(game.points.total())}</dd>
    </div>
  </dl>
}

pub view Scoring() {
  <details>
    <summary>"How it's scored"</summary>
    <p>
      "Words of 3, 4, 5, 6 and 7 letters score 1, 2, 4, 7 and 11, and longer ones 16. A word gains "
      "{score.points_per_echo} each time it meets a mirrored copy of a letter it has used. Reach is "
      "{score.points_per_ring} for each step from the middle to your farthest cell, so long as the "
      "snowflake is in one piece."
    </p>
    <p>
      "Untick a word to set it aside. It keeps its word points, but holds no paper, so the pieces "
      "and the reach come from the words in the lace alone. Lacier and Fuller choose the words "
      "for you. They step to fewer or more cells, in one piece with the greatest reach, so they "
      "never lower your score."
    </p>
  </details>
}
