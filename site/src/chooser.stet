// All the controls that choose the lace: its buttons, and the found words with their tick boxes.
// hunt.stet lays them out beside the sheet, and adjuster.stet lays out some beside the card.
import icons { Icon }
import ./card { LacePaths }
import ./game { LaceClick }
import ./paper { Word }
import ./score
import ./sheet

// A small picture of the lace as it would be cut, with the buttons that choose its words.
pub view Chooser() {
  <div class="chooser" role="group" aria-label="Your lace">
    <svg
      id="lace-preview"
      viewBox="-320 -320 640 640"
      role="img"
      aria-label="The lace as it would be cut"
    >
      <LacePaths paper={game.current} color="currentColor"/>
    </svg>
    <p id="cell-count" role="status">"{game.flake.cells.size} of {sheet.cells.size} cells"</p>
    <LacierAndFuller on.choose={game.choose(value)}/>
    <button disabled={not game.current.has_lace()} on.click={game.set_all_in_lace(false)}>
      "Set all aside"
    </button>
    <button
      disabled={game.current.words.all(word => word.is_in_lace)}
      on.click={game.set_all_in_lace(true)}
    >
      "Use all"
    </button>
  </div>
}

pub view LacierAndFuller(on.choose: LaceClick) {
  <button disabled={game.lace_offers.lacier is none} on.click={on.choose(:lacier)}>"Lacier"</button>
  <button disabled={game.lace_offers.fuller is none} on.click={on.choose(:fuller)}>"Fuller"</button>
}

pub view Wholeness() {
  <p id="wholeness" role="status" class.apart={not game.is_whole or not game.can_snip}>
    if not game.is_whole {
      <Icon name={icons.unlink}/>
      "In {game.flake.pieces().size} pieces so far. The pink cells are loose."
    } else if game.current.has_lace() {
      <Icon name={icons.link}/>
      "It holds together in one piece."
    } else if not game.current.words.is_empty() {
      <Icon name={icons.info}/>
      "Nothing to snip: no word is in the lace."
    }
  </p>
}

// `pointed_at` is the word that the pointer or the focus is on.
pub view FoundWords(edit pointed_at: Text?) {
  <ul class="words" aria-label="Your words" tabindex="-1">
    for word in game.current.words.reversed() {
      <li
        class.aside={not word.is_in_lace}
        on.pointerenter={@pointed_at = word.text}
        on.pointerleave={@pointed_at = none}
      >
        <TickBox word={word} on.choose={game.choose(value)}/>
        <button
          class="ghost"
          aria-label="Rub out {word.text}"
          data-tip="Rub out"
          on.focus={@pointed_at = word.text}
          on.blur={@pointed_at = none}
          on.click={
            @pointed_at = none
            game.rub_out(word.text)
          }
        >
          <Icon name={icons.eraser}/>
        </button>
      </li>
    }
  </ul>
}

// A card needs a word, so the last one that's ticked is locked.
pub view CardWords(on.choose: LaceClick) {
  live is_down_to_one = game.current.lace_words().size == 1

  <ul class="words" aria-label="Your words">
    for word in game.current.words.reversed() {
      <li class.aside={not word.is_in_lace}>
        <TickBox
          word={word}
          is_locked={word.is_in_lace and @is_down_to_one}
          on.choose={on.choose(value)}
        />
      </li>
    }
  </ul>
}

view TickBox(word: Word, is_locked: Bool = false, on.choose: LaceClick) {
  <label>
    <input
      type="checkbox"
      aria-label="Use {word.text} in the lace"
      checked={word.is_in_lace}
      disabled={is_locked}
      on.change={on.choose(:switch(word.text, checked))}
    />
    <b>{word.text.upper_ascii()}</b>
    <small>"{score.word_points(word.trail)}"</small>
  </label>
}
