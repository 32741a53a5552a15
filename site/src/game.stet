// The paper that the player is working on. Every change to it goes through this file.
import storage
import widgets/dialog
import ./choices { Choices }
import ./design { Colors }
import ./history { Direction }
import ./paper { Paper, Word }
import ./progress { Saved, Stage }
import ./score { Score }
import ./search
import ./sheet { Slot }
import ./snowflake { Snowflake }
import ./trail { Trail }
import ./wedge { Letter, Wedge }

live saved = storage.slot("snowflake", Saved(), on.outside_change: follow_other_tab())
live written = @saved.value.paper

pub live current = progress.paper_in(@written)
pub live has_unread_work = @saved.is_unreadable or not progress.reads_back_whole(@written)
pub live look = @saved.value.look
pub live can_snip = @current.has_lace()
pub live stage = shown_stage()

pub live letters = @current.wedge
pub live flake = Snowflake(@current)
pub live is_whole = @flake.is_whole()
pub live loose_cells = @flake.loose_cells()
pub live points = Score(@current)
pub live other_laces = Choices(@current)
pub live hidden_words = search.hidden_words(@letters)

// Call this in place of reading `stage` where a claim has to see the call.
pub fn shown_stage() -> Stage { @saved.value.shown_stage() }

fn follow_other_tab() {
  history.clear()
  ask_to_snip.stop()
  ask_to_adjust.stop()
  ask_to_retrace.stop()
}

// Takes in any save that this tab missed, so `current` and all that follows from it may change. A
// tab that was frozen, or kept for the Back button, hasn't heard what the others saved meanwhile,
// so every change starts with this.
pub fn catch_up() { @saved.read_again() }

fn put_down(next: Paper) { @saved.change(it => it.put_down(next)) }

// Makes one step of Undo.
fn change_to(next: Paper, lost_words: [Text] = []) {
  if next == @current { return }
  history.record(@current, lost_words: lost_words)
  put_down(next)
}

// Undo or Redo. A step that only changes the lace stays at the card.
pub fn retrace(direction: Direction) {
  catch_up()
  next = history.peek(direction, @current) else return
  if @saved.value.can_adjust_to(next) { return ask_to_retrace(direction, next) }
  history.step(direction, @current)
  put_down(next)
}

fn reletter(next: Paper) {
  broken = @current.words.map(word => word.text).filter(word => not next.has_found(word))
  change_to(next, lost_words: history.lost_words + broken)
}

pub fn write(slot: Slot, letter: Letter?) {
  catch_up()
  var next = copy @current
  next.write(slot, letter)
  reletter(next)
}

// `seen` is the paper that the player chose to replace. This does nothing, and returns false, if
// another tab has saved a different one since, even without this one hearing.
pub fn start_over(seen: Paper, start: Wedge) -> Bool {
  catch_up()
  if @current != seen { return false }
  reletter(Paper(start))
  true
}

pub fn trace(trail: Trail) -> Word {
  catch_up()
  var next = copy @current
  word = next.trace(trail)
  change_to(next)
  word
}

pub fn rub_out(word: Str) {
  catch_up()
  var next = copy @current
  next.rub_out(word)
  change_to(next)
}

// This is what a tick box, "Lacier" or "Fuller" asks for.
pub type Choice = switch(word: Text, is_in_lace: Bool) | lacier | fuller

// This is none if the button has nothing to take.
fn paper_after(choice: Choice) -> Paper? {
  catch_up()
  var next = copy @current
  match choice {
    :switch(word, is_in_lace) => {
      next.set_in_lace(word, is_in_lace)
      next
    }
    :lacier => @other_laces.lacier
    :fuller => @other_laces.fuller
  }
}

pub fn choose(choice: Choice) {
  if paper_after(choice) is some(next) { change_to(next) }
}

// Makes the same choice as `choose`, but stays at the card.
pub fn adjust(choice: Choice) {
  // `Saved.adjust` keeps the words, their trails and the card, whatever it's given.
  claim never uses Saved.put_down except [Saved.adjust]

  if paper_after(choice) is some(next) { ask_to_adjust(next) }
}

pub fn set_all_in_lace(is_in_lace: Bool) {
  catch_up()
  var next = copy @current
  next.choose_lace(_ => is_in_lace)
  change_to(next)
}

pub fn fold() {
  if @stage != :folded { history.forget_lost_words() }
  @saved.change(it => it.fold())
}

pub fn unfold() { @saved.change(it => it.unfold()) }

pub fn set_greeting(line: Str) { @saved.change(it => it.look.greeting = line) }

pub fn set_signature(line: Str) { @saved.change(it => it.look.signature = line) }

pub fn set_colors(colors: Colors) { @saved.change(it => it.look.colors = colors) }

pub action ask_to_snip() {
  skip if running

  if @stage == :snipped or not @can_snip { return }
  seen = copy @current
  if Snowflake(seen).is_whole() or await accepts_pieces(seen) { snip(seen) }
}

// Adjusting the card cuts it again, so it needs the same warning as the first cut.
action ask_to_adjust(next: Paper) {
  skip if running

  seen = copy @current
  if not @saved.value.can_adjust_to(next) { return }
  if Snowflake(next).is_whole() or await accepts_pieces(next) { adjust_card(seen, next) }
}

action ask_to_retrace(direction: Direction, next: Paper) {
  skip if running

  seen = copy @current
  if Snowflake(next).is_whole() or await accepts_pieces(next) { retrace_at_card(direction, seen, next) }
}

fn cut_again(seen: Paper, next: Paper) -> Bool { @saved.change(it => it.adjust(seen, next)) }

fn adjust_card(seen: Paper, next: Paper) {
  if cut_again(seen, next) { history.record(seen) }
}

fn retrace_at_card(direction: Direction, seen: Paper, next: Paper) {
  // A save that this tab missed ends Undo, even if it left the paper as it was.
  catch_up()
  if history.can_step(direction) and cut_again(seen, next) { history.step(direction, seen) }
}

fn accepts_pieces(seen: Paper) -> Bool {
  await dialog.confirm(
    warning_about(seen),
    detail: "A snowflake in pieces scores nothing for its reach. Trace a word that joins them, "
      + "or set aside the words that are loose.",
    accept: "Snip anyway",
    decline: "Not yet",
    is_destructive: true,
  )
}

pub fn warning_about(paper: Paper) -> Text {
  "It would fall into {Snowflake(paper).pieces().size} pieces"
}

// The claims in app.stet say when this may be called.
fn snip(seen: Paper) { @saved.change(it => it.snip(seen)) }
