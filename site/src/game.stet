// The paper that the player is working on. Every change to it goes through this file.
import storage
import extra/undo { History }
import widgets/dialog
import ./design { Design }
import ./paper { Paper, Word }
import ./progress { Saved, Stage }
import ./score { Score }
import ./search
import ./sheet { Slot }
import ./snowflake { Snowflake }
import ./trail { Trail }
import ./wedge { Letter, Wedge }

var history = History<Paper>.new()

live saved = storage.slot("snowflake", Saved(), on.outside_change: follow_other_tab())
live written = @saved.value.paper

pub live current = progress.paper_in(@written)
pub live look = @saved.value.look
pub live can_snip = not @current.words.is_empty()
pub live stage = shown_stage()

pub live letters = @current.wedge
pub live flake = Snowflake(@current)
pub live is_whole = @flake.is_whole()
pub live loose_cells = @flake.loose_cells()
pub live points = Score(@current)
pub live hidden_words = search.hidden_words(@letters)
pub live can_undo = @history.can_undo()
pub live can_redo = @history.can_redo()

// Call this in place of reading `stage` where a claim has to see the call.
pub fn shown_stage() -> Stage { @saved.value.shown_stage() }

fn follow_other_tab() {
  @history.clear()
  ask_to_snip.stop()
}

fn put_down(next: Paper) { @saved.change(it => it.put_down(next)) }

fn change_to(next: Paper) {
  if next == @current { return }
  @history.record(@current)
  put_down(next)
}

pub fn undo_change() {
  var next = copy @current
  if @history.undo(edit next) { put_down(next) }
}

pub fn redo_change() {
  var next = copy @current
  if @history.redo(edit next) { put_down(next) }
}

pub fn write(slot: Slot, letter: Letter?) {
  var next = copy @current
  next.write(slot, letter)
  change_to(next)
}

pub fn trace(trail: Trail) -> Word {
  var next = copy @current
  word = next.trace(trail)
  change_to(next)
  word
}

pub fn rub_out(word: Str) {
  var next = copy @current
  next.rub_out(word)
  change_to(next)
}

pub fn fold() { @saved.change(it => it.fold()) }

pub fn unfold() { @saved.change(it => it.unfold()) }

pub fn start_over(start: Wedge) { change_to(Paper(start)) }

pub fn restyle(next: Design) { @saved.change(it => it.look = copy next) }

pub action ask_to_snip() {
  skip if running

  if @stage == :snipped or not @can_snip { return }
  seen = copy @current
  if Snowflake(seen).is_whole() or await accepts_pieces(seen) { snip(seen) }
}

fn accepts_pieces(seen: Paper) -> Bool {
  await dialog.confirm(
    warning_about(seen),
    detail: "A snowflake in pieces scores nothing for its reach. Trace a word that joins them, "
      + "or rub out the words that are loose.",
    accept: "Snip anyway",
    decline: "Not yet",
    is_destructive: true,
  )
}

pub fn warning_about(paper: Paper) -> Text {
  "It would fall into {Snowflake(paper).pieces().size} pieces"
}

// The claims in app.stet say when this may be called.
fn snip(seen: Paper) { @saved.change(it => it.snip(seen)) }
