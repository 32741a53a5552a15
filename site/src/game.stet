// The paper that the player is working on. Every change to it goes through this file.
import json { Json }
import storage
import extra/undo { History }
import widgets/dialog
import ./design { Design }
import ./notation
import ./paper { Paper, Word }
import ./samples
import ./score { Score }
import ./search
import ./sheet { Slot }
import ./snowflake { Snowflake }
import ./trail { Trail }
import ./wedge { Letter, Wedge }

pub type Stage = folded | unfolded | snipped

// The paper is kept in the form that notation.stet writes.
data Saved is Json { paper: Text = "", stage: Stage = :folded, look: Design = Design {} }

var history = History<Paper>.new()

live saved = storage.slot("snowflake", Saved {}, on.outside_change: follow_other_tab())
live written = @saved.value.paper

pub live current = notation.decode(@written) else Paper(samples.first())
pub live look = @saved.value.look
pub live can_snip = not @current.words.is_empty()

pub live stage = match @saved.value.stage {
  :snipped if not @can_snip => Stage.unfolded
  else => @saved.value.stage
}

pub live letters = @current.wedge
pub live flake = Snowflake(@current)
pub live is_whole = @flake.is_whole()
pub live loose_cells = @flake.loose_cells()
pub live points = Score(@current)
pub live hidden_words = search.hidden_words(@letters)
pub live can_undo = @history.can_undo()
pub live can_redo = @history.can_redo()

fn follow_other_tab() {
  @history.clear()
  ask_to_snip.stop()
}

// A snowflake that has changed has to be cut again, and may need the warning this time.
fn put_down(next: Paper) {
  @saved.change(it => {
    it.paper = notation.encode(next)
    if it.stage == :snipped { it.stage = :unfolded }
  })
}

fn change_to(next: Paper) {
  if next == @current { return }
  @history.record(@current)
  put_down(next)
}

pub fn undo_change() {
  var next = copy @current
  if @history.undo(edit next) { put_down(next) }
}

pub fn redo_change() {
  var next = copy @current
  if @history.redo(edit next) { put_down(next) }
}

pub fn write(slot: Slot, letter: Letter?) {
  var next = copy @current
  next.write(slot, letter)
  change_to(next)
}

pub fn trace(trail: Trail) -> Word {
  var next = copy @current
  word = next.trace(trail)
  change_to(next)
  word
}

pub fn rub_out(word: Str) {
  var next = copy @current
  next.rub_out(word)
  change_to(next)
}

pub fn fold() { @saved.change(it => it.stage = :folded) }

pub fn unfold() { @saved.change(it => it.stage = :unfolded) }

pub fn start_over(start: Wedge) { change_to(Paper(start)) }

pub fn restyle(next: Design) { @saved.change(it => it.look = copy next) }

pub action ask_to_snip() {
  skip if running

  if @stage == :snipped or not @can_snip { return }
  if @flake.is_whole() or await accepts_pieces() { snip() }
}

fn accepts_pieces() -> Bool {
  await dialog.confirm(
    "It would fall into {@flake.pieces().size} pieces",
    detail: "A snowflake in pieces scores nothing for its reach. Trace a word that joins them, "
      + "or rub out the words that are loose.",
    accept: "Snip anyway",
    decline: "Not yet",
    is_destructive: true,
  )
}

// The claim in app.stet says when this may be called.
pub fn snip() { @saved.change(it => it.stage = :snipped) }
