// The whole page: its header, its keys, and which stage or card it shows. The claims that every
// control has to keep are here too.
import icons { Icon }
import widgets/dialog
import widgets/shortcuts
import widgets/tooltips
import ./address
import ./adjuster { Adjuster }
import ./asking
import ./card { Card }
import ./finishing { Finishing }
import ./game
import ./history
import ./hunt { Hunt }
import ./lettering { Lettering }
import ./pieces { falls_apart }
import ./progress { Saved, Stage }
import ./receiving { ReceivedCard }
import ./samples
import ./snowflake { Snowflake }
import ./stillness { KeptRoom }
import ./wedge { Wedge }
import ./writing

// No paper is cut into separate pieces unless the player was warned about that paper, and agreed.
claim before Saved.snip(_, seen) {
  not falls_apart(Snowflake(seen).cells) or dialog.confirm(asking.warning_about(seen)) returned true
}

// Adjusting the card is a cut too.
claim before Saved.adjust(_, _, next) {
  not falls_apart(Snowflake(next).cells) or dialog.confirm(asking.warning_about(next)) returned true
}

// The buttons on the wedge wipe nothing that the player made, unless they agreed for that paper.
claim before writing.wipe(seen, _) {
  (seen.words.is_empty() and (seen.wedge == Wedge() or samples.has(seen.wedge)))
    or dialog.confirm(asking.question_about(seen)) returned true
}

claim never uses game.start_over except [writing.wipe, asking.ask_to_take_on]

// A card is drawn only at the last stage, or from a link.
claim before Finishing() { Saved.shown_stage returned :snipped }
claim never uses Card except [Finishing, ReceivedCard]
claim never uses Adjuster except [Finishing]

type Command = undo | redo

const commands = [
  shortcuts.Command { id: Command.undo, label: "Undo", keys: "mod+z" },
  shortcuts.Command { id: Command.redo, label: "Redo", keys: "mod+shift+z" },
]

var listener = shortcuts.Listener()

fn press_key(event: KeyEvent) {
  if address.has_card { return }
  match @listener.press(event, commands) {
    some(:undo) => asking.ask_to_retrace(:back)
    some(:redo) => asking.ask_to_retrace(:forward)
    none => type_on_paper(event)
  }
}

fn type_on_paper(event: KeyEvent) {
  if event.in_text_field or event.ctrl or event.meta or event.alt { return }
  if game.stage == :folded { lettering.press_key(event.key) }
  if game.stage == :unfolded { hunt.press_key(event.key) }
}

// On a phone, the button that leads on can be far below the drawing.
task show_top {
  restart on game.stage

  Window.scroll("html", 0, 0)
}

view Page() {
  <div class="page dark" on.keydown={press_key(event)}>
    <header>
      <h1><Icon name={icons.snowflake}/>"The Lettered Snowflake"</h1>
      if not address.has_card { <Toolbar/> }
    </header>
    if not address.has_card { <UnreadNotice key={game.stage}/> }
    <main>
      match game.shown_stage() {
        _ if address.has_card => <ReceivedCard/>
        :folded => <Lettering/>
        :unfolded => <Hunt/>
        :snipped => <Finishing/>
      }
    </main>
    <dialog.ConfirmDialog/>
    <tooltips.Tooltips/>
  </div>
}

// Keeping a word ends the notice, so its room is kept, or the sheet would jump.
view UnreadNotice() {
  notice = "Part of your saved snowflake couldn't be read, and has been left out."

  if game.has_unread_work { <p id="unread" role="status">{notice}</p> }
  <KeptRoom notice={notice} is_showing={game.has_unread_work}/>
}

view Toolbar() {
  <nav aria-label="Stages">
    <Step stage={:folded} label="Letter" on.choose={game.fold()}/>
    <Step stage={:unfolded} label="Trace" on.choose={game.unfold()}/>
    <Step stage={:snipped} label="Snip" on.choose={asking.ask_to_snip()}/>
  </nav>
  <div class="history">
    <button
      class="ghost icon"
      aria-label="Undo"
      data-tip="Undo"
      disabled={not history.can_step(:back)}
      on.click={asking.ask_to_retrace(:back)}
    >
      <Icon name={icons.undo_2}/>
    </button>
    <button
      class="ghost icon"
      aria-label="Redo"
      data-tip="Redo"
      disabled={not history.can_step(:forward)}
      on.click={asking.ask_to_retrace(:forward)}
    >
      <Icon name={icons.redo_2}/>
    </button>
  </div>
}

view Step(stage: Stage, label: Str, on.choose) {
  <button
    class="ghost step"
    aria-label={label}
    aria-current={if game.stage == stage { "step" } else { "false" }}
    disabled={stage == :snipped and not game.can_snip}
    on.click={on.choose()}
  >
    <span>"{Int(stage) + 1}"</span>{label}
  </button>
}
