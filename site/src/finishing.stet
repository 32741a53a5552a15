// The last stage, in which the player adjusts the card and words it.
import icons { Icon }
import ./adjuster { Adjuster }
import ./card { Card }
import ./design { Colors, max_line_length }
import ./game
import ./sending { SendButtons }
import ./tally { Tally }

pub view Finishing() {
  <div class="workbench"><Card paper={game.current} look={game.look}/></div>
  <Adjuster/>
  <aside class="panel">
    <h2>"Your winter card"</h2>
    <Tally/>
    <label>
      "Greeting"
      <input
        maxlength={max_line_length}
        value={game.look.greeting}
        on.input={game.set_greeting(value)}
      />
    </label>
    <label>
      "Signed"
      <input
        maxlength={max_line_length}
        placeholder="With love from…"
        value={game.look.signature}
        on.input={game.set_signature(value)}
      />
    </label>
    <Swatches/>
    <SendButtons/>
    <button class="ghost" on.click={game.unfold()}>
      <Icon name={icons.arrow_left}/>"Trace more words"
    </button>
  </aside>
}

view Swatches() {
  <div class="swatches" role="group" aria-label="Colors">
    for colors in Colors.all {
      <button
        class="ghost"
        aria-pressed={colors == game.look.colors}
        on.click={game.set_colors(colors)}
      >
        <span style.background-color={colors.glow}></span>
        {colors.label}
      </button>
    }
  </div>
}
