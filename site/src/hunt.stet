// The second stage, in which the player traces words.
import icons { Icon }
import ./board { Board }
import ./game
import ./score
import ./tracing

pub view Hunt() {
  <div class="workbench"><WordBar/><Board/></div>
  <aside class="panel">
    <hgroup>
      <h2>"Trace words"</h2>
      <p>
        "Go through touching cells, never the same one twice. Cross a dashed fold to meet a letter "
        "again. Only the cells that your words touch, and their reflections, survive the scissors."
      </p>
    </hgroup>
  </aside>
}

view WordBar() {
  <div class="word-bar">
    if not tracing.spelled.is_empty() {
      <button class="icon ghost" aria-label="Clear the trail" on.click={tracing.clear()}>
        <Icon name={icons.x}/>
      </button>
      <p id="spelled">{tracing.spelled.upper_ascii()}</p>
      <button
        class.primary={tracing.is_new_word}
        aria-label="Keep word"
        on.click={tracing.finish()}
      >
        "Keep"
        if tracing.is_new_word { " +{score.word_points(tracing.trail)}" }
      </button>
    }
    <p id="remark" class={tracing.remark.tone.name} role="status">
      if not tracing.remark.text.is_empty() {
        {tracing.remark.text}
      } else if tracing.spelled.is_empty() {
        "Drag across the letters, or tap them in turn."
      }
    </p>
  </div>
}
