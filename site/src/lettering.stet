// The first stage, in which the player writes on the folded wedge.
import icons { Icon }
import ./asking
import ./game
import ./history
import ./layout
import ./samples
import ./sheet { slot_count, wedge_cell }
import ./tiles { Capital, Folds, capital_at }
import ./wedge { Letter, Wedge }
import ./writing

const key_rows = ["qwertyuiop", "asdfghjkl", "zxcvbnm"]

// Which sample is next depends on the newest letters.
fn offer_next_sample() {
  game.catch_up()
  asking.ask_to_wipe(samples.after(game.letters))
}

pub fn press_key(key: Str) {
  if wedge.letter_of(key) is some(letter) {
    writing.write(letter)

    // Otherwise a space between two words would press whichever button was clicked last.
    Window.focus("wedge")
  }

  if key is "Backspace" | "Delete" { writing.erase() }
}

pub view Lettering() {
  <div class="workbench pair">
    <figure><FoldedWedge/><figcaption>"Folded"</figcaption></figure>
    <figure>
      <Preview/>
      <figcaption id="hidden-count" role="status">
        "Unfolded, it hides " <strong>{game.hidden_words.size.with_noun("word", "words")}</strong>
      </figcaption>
    </figure>
  </div>
  <aside class="panel">
    <hgroup>
      <h2>"Letter the wedge"</h2>
      <p>
        "Each letter is mirrored all round the sheet. Keep these, or pick a cell and write your own. "
        "Then hunt for words, and snip away the rest to make a winter card."
      </p>
    </hgroup>
    <Keys/>
    <div class="buttons">
      <button on.click={offer_next_sample()}>
        <Icon name={icons.shuffle}/>"Other letters"
      </button>
      <button on.click={asking.ask_to_wipe(Wedge())}>
        <Icon name={icons.eraser}/>"Blank wedge"
      </button>
    </div>
    <button class="primary onward" on.click={game.unfold()}>
      <Icon name={icons.unfold_horizontal}/>"Unfold the sheet"
    </button>
    <LostWords/>
  </aside>
}

view LostWords() {
  <p id="lost" role="status">
    lost = history.lost_words
    if not lost.is_empty() {
      named = lost[..min(lost.size, 4)].join(", ").upper_ascii()
      "You lost {lost.size.with_noun("word", "words")}: {named}{if lost.size > 4 { "…" } else { "." }} "
      "Undo brings back the old letters and words."
    }
  </p>
}

view FoldedWedge() {
  <svg
    id="wedge"
    viewBox="-34 -312 144 352"
    role="listbox"
    aria-label="The folded wedge"
    aria-activedescendant="slot-{writing.selected}"
    tabindex="0"
    on.keydown.up.prevent={writing.move_by(-1)}
    on.keydown.left.prevent={writing.move_by(-1)}
    on.keydown.down.prevent={writing.move_by(1)}
    on.keydown.right.prevent={writing.move_by(1)}
  >
    outline = List
      .filled_by(slot_count, slot => layout.hexagon(layout.center(wedge_cell(slot)), 21.0))
      .join("")
    for layer in reverse 0..4 {
      <path
        class="layer"
        d={outline}
        transform="translate({3 * layer} {2 * layer})"
        style.--layer={layer}
      />
    }
    for slot in 0..slot_count {
      <path
        id="slot-{slot}"
        class="tile"
        d={layout.tile(wedge_cell(slot))}
        role="option"
        aria-label="Cell {slot + 1}: {capital_at(game.letters, wedge_cell(slot)) else "blank"}"
        aria-selected={slot == writing.selected}
        on.click={writing.select(slot)}
      />
    }
    <g aria-hidden="true">
      <Folds count={2}/>
      for slot in 0..slot_count {
        <Capital letters={game.letters} cell={wedge_cell(slot)} class="inked"/>
      }
    </g>
  </svg>
}

view Preview() {
  <svg
    id="preview"
    viewBox={layout.sheet_view_box}
    role="img"
    aria-label="The sheet as it will unfold"
  >
    for i, cell in sheet.cells key i {
      <path
        class="tile"
        class.kept={cell.is_on_wedge()}
        class.lit={cell.slot() == writing.selected}
        d={layout.tile(cell)}
      />
    }
    <Folds/>
    for i, cell in sheet.cells key i {
      <Capital
        letters={game.letters}
        cell={cell}
        class.inked={cell.is_on_wedge() or cell.slot() == writing.selected}
      />
    }
  </svg>
}

view Keys() {
  <div class="keys" role="group" aria-label="Letters">
    for row in key_rows {
      <div>
        for letter in row.bytes.filter_map(byte => Letter.of(byte)) {
          <button on.click={writing.write(letter)}>{"{Char(letter)}".upper_ascii()}</button>
        }
        if row == key_rows[2] {
          <button class="erase" aria-label="Erase" on.click={writing.erase()}>
            <Icon name={icons.delete}/>
          </button>
        }
      </div>
    }
  </div>
}
