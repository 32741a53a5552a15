// The score so far, and the words that earned it.
import icons { Icon }
import ./game { Choice }
import ./paper { Word }
import ./score

pub view Tally() {
  <dl class="tally">
    <div>
      <dt>"Word points"</dt>
      <dd id="word-points">"{game.points.for_words}"</dd>
      <dd id="found">"{game.current.words.size} of {game.hidden_words.size} found"</dd>
    </div>
    <div>
      <dt>"Reach"</dt>
      <dd id="reach-points">"{game.points.for_reach}"</dd>
      <dd id="reach">
        if game.is_whole {
          "{game.flake.reach().with_noun("step", "steps")} × {score.points_per_ring}"
        } else {
          "{score.reach_points(game.flake)} once joined"
        }
      </dd>
    </div>
    <div>
      <dt>"Score"</dt>
      <dd id="total">"{game.points.total()}"</dd>
      <dd id="rank">{score.rank(game.points.total())}</dd>
    </div>
  </dl>
}

pub view Wholeness() {
  <p id="wholeness" role="status" class.apart={not game.is_whole or not game.can_snip}>
    if not game.is_whole {
      <Icon name={icons.unlink}/>
      "In {game.flake.pieces().size} pieces so far. The pink cells are loose."
    } else if game.current.has_lace() {
      <Icon name={icons.link}/>
      "It holds together in one piece."
    } else if not game.current.words.is_empty() {
      <Icon name={icons.info}/>
      "Nothing to snip: no word is in the lace."
    }
  </p>
}

// `pointed_at` is the word that the pointer or the focus is on.
pub view FoundWords(edit pointed_at: Text?) {
  <ul class="words" aria-label="Your words" tabindex="-1">
    for word in game.current.words.reversed() {
      <li
        class.aside={not word.is_in_lace}
        on.pointerenter={@pointed_at = word.text}
        on.pointerleave={@pointed_at = none}
      >
        <TickBox word={word} on.choose={game.choose(value)}/>
        <button
          class="ghost"
          aria-label="Rub out {word.text}"
          data-tip="Rub out"
          on.focus={@pointed_at = word.text}
          on.blur={@pointed_at = none}
          on.click={
            @pointed_at = none
            game.rub_out(word.text)
          }
        >
          <Icon name={icons.eraser}/>
        </button>
      </li>
    }
  </ul>
}

// A card needs a word, so the last one that's ticked is locked.
pub view CardWords(on.choose: Choice) {
  live is_down_to_one = game.current.lace_words().size == 1

  <ul class="words" aria-label="Your words">
    for word in game.current.words.reversed() {
      <li class.aside={not word.is_in_lace}>
        <TickBox
          word={word}
          is_locked={word.is_in_lace and @is_down_to_one}
          on.choose={on.choose(value)}
        />
      </li>
    }
  </ul>
}

view TickBox(word: Word, is_locked: Bool = false, on.choose: Choice) {
  <label>
    <input
      type="checkbox"
      aria-label="Use {word.text} in the lace"
      checked={word.is_in_lace}
      disabled={is_locked}
      on.change={on.choose(:switch(word.text, checked))}
    />
    <b>{word.text.upper_ascii()}</b>
    <small>"{score.word_points(word.trail)}"</small>
  </label>
}

pub view Scoring() {
  <details>
    <summary>"How it's scored"</summary>
    <p>
      "Words of 3, 4, 5, 6 and 7 letters score 1, 2, 4, 7 and 11, and longer ones 16. A word gains "
      "{score.points_per_echo} each time it meets a mirrored copy of a letter it has used. Reach is "
      "{score.points_per_ring} for each step from the middle to your farthest cell, so long as the "
      "snowflake is in one piece."
    </p>
    <p>
      "Untick a word to set it aside. It keeps its word points, but holds no paper, so the pieces "
      "and the reach come from the words in the lace alone. Lacier and Fuller choose the words "
      "for you. They step to fewer or more cells, in one piece with the greatest reach, so they "
      "never lower your score."
    </p>
  </details>
}
