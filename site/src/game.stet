// The paper that the player is working on. Every change to it goes through this file.
import storage
import extra/undo { History }
import widgets/dialog
import ./choices { Choices }
import ./design { Colors }
import ./paper { Paper, Word }
import ./progress { Saved, Stage }
import ./score { Score }
import ./search
import ./sheet { Slot }
import ./snowflake { Snowflake }
import ./trail { Trail }
import ./wedge { Letter, Wedge }

// The lost words are undone along with the paper, so Undo can always bring back those it names.
data Version { paper: Paper, lost_words: List<Text> = [] }

var history = History<Version>.new()

// These are the words that new letters have broken since the sheet was folded.
pub var lost_words: List<Text> = []

live saved = storage.slot("snowflake", Saved(), on.outside_change: follow_other_tab())
live written = @saved.value.paper

pub live current = progress.paper_in(@written)
pub live has_unread_work = @saved.is_unreadable or not progress.reads_back_whole(@written)
pub live look = @saved.value.look
pub live can_snip = @current.has_lace()
pub live stage = shown_stage()

pub live letters = @current.wedge
pub live flake = Snowflake(@current)
pub live is_whole = @flake.is_whole()
pub live loose_cells = @flake.loose_cells()
pub live points = Score(@current)
pub live other_laces = Choices(@current)
pub live hidden_words = search.hidden_words(@letters)
pub live can_undo = @history.can_undo()
pub live can_redo = @history.can_redo()

// Call this in place of reading `stage` where a claim has to see the call.
pub fn shown_stage() -> Stage { @saved.value.shown_stage() }

fn follow_other_tab() {
  @history.clear()
  @lost_words.clear()
  ask_to_snip.stop()
  ask_to_adjust.stop()
}

// A tab that was frozen, or kept for the Back button, hasn't heard what the others saved meanwhile.
// So every change starts from this, and not from `current`.
pub fn newest_paper() -> Paper {
  @saved.read_again()
  copy @current
}

fn put_down(version: Version) {
  @lost_words = version.lost_words
  @saved.change(it => it.put_down(version.paper))
}

fn newest_version() -> Version {
  paper = newest_paper()
  Version { paper, lost_words: @lost_words }
}

fn change_to(next: Version) {
  if next.paper == @current { return }
  @history.record(Version { paper: @current, lost_words: @lost_words })
  put_down(next)
}

type Direction = back | forward

fn step(direction: Direction, edit version: Version) -> ignorable Bool {
  if direction == :back { @history.undo(edit version) } else { @history.redo(edit version) }
}

fn retrace(direction: Direction) {
  var next = newest_version()
  if not step(direction, edit next) { return }
  if not @saved.value.can_adjust_to(next.paper) { return put_down(next) }

  // The player may decline a warning, so the history goes back to wait until the card has changed.
  var returned = copy next
  step(if direction == :back { :forward } else { :back }, edit returned)
  ask_to_adjust(next, retracing: direction)
}

pub fn undo_change() { retrace(:back) }

pub fn redo_change() { retrace(:forward) }

fn reletter(next: Paper) {
  broken = @current.words.map(word => word.text).filter(word => not next.has_found(word))
  change_to(Version { paper: next, lost_words: @lost_words + broken })
}

pub fn write(slot: Slot, letter: Letter?) {
  var next = newest_paper()
  next.write(slot, letter)
  reletter(next)
}

// `seen` is the paper that the player chose to replace. This does nothing, and returns false, if
// another tab has saved a different one since, even without this one hearing.
pub fn start_over(seen: Paper, start: Wedge) -> Bool {
  if newest_paper() != seen { return false }
  reletter(Paper(start))
  true
}

pub fn trace(trail: Trail) -> Word {
  var next = newest_paper()
  word = next.trace(trail)
  change_to(Version { paper: next })
  word
}

pub fn rub_out(word: Str) {
  var next = newest_paper()
  next.rub_out(word)
  change_to(Version { paper: next })
}

// This is what a tick box, "Lacier" or "Fuller" asks for.
pub type Choice = switch(word: Text, is_in_lace: Bool) | lacier | fuller

// This is none if the button has nothing to take.
fn paper_after(choice: Choice) -> Paper? {
  var next = newest_paper()
  match choice {
    :switch(word, is_in_lace) => {
      next.set_in_lace(word, is_in_lace)
      next
    }
    :lacier => @other_laces.lacier
    :fuller => @other_laces.fuller
  }
}

pub fn choose(choice: Choice) {
  if paper_after(choice) is some(next) { change_to(Version { paper: next }) }
}

// Makes the same choice as `choose`, but stays at the card.
pub fn adjust(choice: Choice) {
  // `Saved.adjust` keeps the words, their trails and the card, whatever it's given.
  claim never uses Saved.put_down except [Saved.adjust]

  if paper_after(choice) is some(next) { ask_to_adjust(Version { paper: next }) }
}

pub fn set_all_in_lace(is_in_lace: Bool) {
  var next = newest_paper()
  next.choose_lace(_ => is_in_lace)
  change_to(Version { paper: next })
}

pub fn fold() {
  if @stage != :folded { @lost_words.clear() }
  @saved.change(it => it.fold())
}

pub fn unfold() { @saved.change(it => it.unfold()) }

pub fn set_greeting(line: Str) { @saved.change(it => it.look.greeting = line) }

pub fn set_signature(line: Str) { @saved.change(it => it.look.signature = line) }

pub fn set_colors(colors: Colors) { @saved.change(it => it.look.colors = colors) }

pub action ask_to_snip() {
  skip if running

  if @stage == :snipped or not @can_snip { return }
  seen = copy @current
  if Snowflake(seen).is_whole() or await accepts_pieces(seen) { snip(seen) }
}

// Adjusting the card cuts it again, so it needs the same warning as the first cut.
action ask_to_adjust(next: Version, retracing: Direction? = none) {
  skip if running

  seen = copy @current
  if not @saved.value.can_adjust_to(next.paper) { return }
  if not (Snowflake(next.paper).is_whole() or await accepts_pieces(next.paper)) { return }

  // This tab may have missed a save while it was asking.
  var now = newest_version()
  if now.paper != seen or @stage != :snipped { return }
  match retracing {
    some(direction) => if not step(direction, edit now) { return }
    none => @history.record(now)
  }

  @lost_words = next.lost_words
  @saved.change(it => it.adjust(seen, next.paper))
}

fn accepts_pieces(seen: Paper) -> Bool {
  await dialog.confirm(
    warning_about(seen),
    detail: "A snowflake in pieces scores nothing for its reach. Trace a word that joins them, "
      + "or set aside the words that are loose.",
    accept: "Snip anyway",
    decline: "Not yet",
    is_destructive: true,
  )
}

pub fn warning_about(paper: Paper) -> Text {
  "It would fall into {Snowflake(paper).pieces().size} pieces"
}

// The claims in app.stet say when this may be called.
fn snip(seen: Paper) { @saved.change(it => it.snip(seen)) }
