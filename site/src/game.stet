// The paper that the player is working on. Every change to it goes through this file. One that may
// need a question first takes `seen`, the paper that was asked about, as asking.stet explains.
import storage
import ./design { Colors }
import ./history { Direction }
import ./offers { Offers }
import ./paper { Paper, Word }
import ./progress { Saved, Stage }
import ./score { Score }
import ./search
import ./sheet { Slot }
import ./snowflake { Snowflake }
import ./trail { Trail }
import ./wedge { Letter, Wedge }

// This counts the saves by other tabs that this one has taken in.
pub var outside_saves = 0

live saved = storage.slot("snowflake", Saved(), on.outside_change: follow_other_tab())
live written = @saved.value.paper

pub live current = progress.paper_in(@written)
pub live has_unread_work = @saved.is_unreadable or not progress.reads_back_whole(@written)
pub live look = @saved.value.look
pub live can_snip = @current.has_lace()
pub live stage = shown_stage()

pub live letters = @current.wedge
pub live flake = Snowflake(@current)
pub live is_whole = @flake.is_whole()
pub live loose_cells = @flake.loose_cells()
pub live points = Score(@current)
pub live lace_offers = Offers(@current)
pub live hidden_words = search.hidden_words(@letters)

// Call this in place of reading `stage` where a claim has to see the call.
pub fn shown_stage() -> Stage { @saved.value.shown_stage() }

fn follow_other_tab() {
  history.clear()
  @outside_saves += 1
}

// Takes in any save that this tab missed, so `current` and all that follows from it may change. A
// tab that was frozen, or kept for the Back button, hasn't heard what the others saved meanwhile,
// so a change starts with this, unless it's made wholly inside `@saved.change`.
pub fn catch_up() { @saved.read_again() }

fn put_down(next: Paper) { @saved.change(it => it.put_down(next)) }

// Makes one step of Undo.
fn change_to(next: Paper, lost_words: [Text] = []) {
  if next == @current { return }
  history.record(@current, lost_words: lost_words)
  put_down(next)
}

pub fn retrace(direction: Direction) {
  catch_up()
  if history.step(direction, @current) is some(next) { put_down(next) }
}

fn reletter(next: Paper) {
  broken = @current.words.map(word => word.text).filter(word => not next.has_found(word))
  change_to(next, lost_words: history.lost_words + broken)
}

pub fn write(slot: Slot, letter: Letter?) {
  catch_up()
  var next = copy @current
  next.write(slot, letter)
  reletter(next)
}

// This returns false if it did nothing.
pub fn start_over(seen: Paper, start: Wedge) -> Bool {
  catch_up()
  if not @saved.value.holds(seen) { return false }
  reletter(Paper(start))
  true
}

pub fn trace(trail: Trail) -> Word {
  catch_up()
  var next = copy @current
  word = next.trace(trail)
  change_to(next)
  word
}

pub fn rub_out(word: Str) {
  catch_up()
  var next = copy @current
  next.rub_out(word)
  change_to(next)
}

// This is what a tick box, "Lacier" or "Fuller" asks for.
pub type LaceClick = switch(word: Text, is_in_lace: Bool) | lacier | fuller

// This is none if the button has nothing to take.
pub fn paper_after(click: LaceClick) -> Paper? {
  match click {
    :switch(word, is_in_lace) => {
      var next = copy @current
      next.set_in_lace(word, is_in_lace)
      next
    }
    :lacier => @lace_offers.lacier
    :fuller => @lace_offers.fuller
  }
}

pub fn choose(click: LaceClick) {
  catch_up()
  if paper_after(click) is some(next) { change_to(next) }
}

pub fn set_all_in_lace(is_in_lace: Bool) {
  catch_up()
  var next = copy @current
  next.choose_lace(_ => is_in_lace)
  change_to(next)
}

pub fn fold() {
  if @stage != :folded { history.forget_lost_words() }
  @saved.change(it => it.fold())
}

pub fn unfold() { @saved.change(it => it.unfold()) }

pub fn set_greeting(line: Str) { @saved.change(it => it.look.greeting = line) }

pub fn set_signature(line: Str) { @saved.change(it => it.look.signature = line) }

pub fn set_colors(colors: Colors) { @saved.change(it => it.look.colors = colors) }

// The claims in app.stet say when the paper may be cut, here or in `cut_again`.
pub fn snip(seen: Paper) { @saved.change(it => it.snip(seen)) }

pub fn can_adjust_to(next: Paper) -> Bool { @saved.value.can_adjust_to(next) }

fn cut_again(seen: Paper, next: Paper) -> Bool { @saved.change(it => it.adjust(seen, next)) }

pub fn adjust(seen: Paper, next: Paper) {
  if cut_again(seen, next) { history.record(seen) }
}

// `next` is the paper that this step of Undo or Redo brings back.
pub fn retrace_at_card(direction: Direction, seen: Paper, next: Paper) {
  // A save that this tab missed ends Undo, even if it left the paper as it was.
  catch_up()
  if history.can_step(direction) and cut_again(seen, next) { history.step(direction, seen) }
}
