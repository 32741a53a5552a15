// The second stage, in which the player traces words. Before changing its layout, read
// stillness.stet and hint_button.stet, which have rules about what moves and what stays in view.
import icons { Icon }
import ./asking
import ./board { Board }
import ./chooser { Chooser, FoundWords, Wholeness }
import ./game
import ./hint_button { HintButton }
import ./score
import ./tally { Scoring, Tally }
import ./tracing
import ./wedge

pub fn press_key(key: Str) {
  if wedge.letter_of(key) is some(letter) {
    tracing.type_letter(letter)

    // Otherwise Enter would press whichever button was clicked last.
    Window.focus("sheet")
  }

  if key == "Backspace" { tracing.step_back() }
  if key == "Escape" { tracing.clear() }
}

pub view Hunt() {
  var pointed_at: Text? = none

  <div class="workbench"><WordBar/><Board recalled={@pointed_at}/></div>
  <aside class="panel">
    <hgroup>
      <h2>"Trace words"</h2>
      <p>
        "Go through touching cells, never the same one twice. Cross a dashed fold to meet a letter "
        "again. Only the cells under ticked words, and their reflections, survive the scissors."
      </p>
    </hgroup>
    <Tally/>
    <Chooser/>
    <div class="finds">
      if game.current.words.is_empty() {
        <p>"Your words will gather here. Nothing can be snipped until one is in the lace."</p>
      }
      <Wholeness/>
      <FoundWords pointed_at={edit @pointed_at}/>
    </div>
    <div class="buttons">
      <HintButton/>
      <button class="primary onward" disabled={not game.can_snip} on.click={asking.ask_to_snip()}>
        <Icon name={icons.scissors}/>"Snip it out"
      </button>
    </div>
    <Scoring/>
  </aside>
}

view WordBar() {
  live has_begun = not (tracing.spelled + tracing.stray).is_empty()

  <div class="word-bar">
    if @has_begun {
      <button class="icon ghost" aria-label="Clear the trail" on.click={tracing.clear()}>
        <Icon name={icons.x}/>
      </button>
      <p id="spelled">{tracing.spelled.upper_ascii()}<s>{tracing.stray.upper_ascii()}</s></p>
      <button
        class.primary={tracing.is_new_word}
        aria-label="Keep word"
        on.click={tracing.finish()}
      >
        "Keep"
        if tracing.is_new_word { " +{score.word_points(tracing.trail)}" }
      </button>
    }
    <p id={hint_button.remark_id} class={tracing.remark.tone.name} role="status">
      if not tracing.remark.text.is_empty() {
        {tracing.remark.text}
      } else if not @has_begun {
        "Drag across a word, tap its letters in turn, or type it."
      }
    </p>
  </div>
}
