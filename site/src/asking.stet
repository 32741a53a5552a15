// The questions that come before a paper is replaced, and the warning before one is cut into
// pieces. The claims in app.stet say when the player has to have agreed.
//
// Each action here notes the paper as `seen`, asks if it has to, and then hands `seen` to a change
// in game.stet. Another tab may save meanwhile. If this tab hears that, `is_stale` decides whether
// the question goes. If it doesn't, the change finds out by `Saved.holds`, which is the one check
// that's made after a yes, and does nothing to any paper but `seen`.
import widgets/dialog
import ./address
import ./game { LaceClick }
import ./history { Direction }
import ./paper { Paper }
import ./progress { Saved, has_work_on, is_own_lettering }
import ./snowflake { Snowflake }
import ./wedge { Wedge }
import ./writing

type Asked = before_replacing(seen: Paper) | warning(outside_saves: Int)

var last_asked: Asked? = none

// This difference is meant. A warning goes at any save by another tab, even of a new color, and the
// other questions go only when the paper differs.
live is_stale = match @last_asked {
  some(:warning(outside_saves)) => game.outside_saves != outside_saves
  some(:before_replacing(seen)) => game.current != seen
  none => false
}

// A question goes when its action is stopped, so each action below has to be listed here.
task drop_stale_question {
  run while @is_stale

  ask_to_wipe.stop()
  ask_to_take_on.stop()
  ask_to_snip.stop()
  ask_to_adjust.stop()
  ask_to_retrace.stop()
}

// "Other letters" and "Blank wedge".
pub action ask_to_wipe(letters: Wedge) {
  skip if running

  game.catch_up()
  seen = copy game.current
  if not has_work_on(seen) or await agrees_to_wipe(seen) { writing.wipe(seen, letters) }
}

// "Hunt on the same sheet". If the player has these letters already, their words stay.
pub action ask_to_take_on(letters: Wedge) {
  skip if running

  game.catch_up()
  seen = copy game.current
  if seen.wedge != letters {
    if has_work_on(seen) and not await agrees_to_replace(seen) { return }
    if not game.start_over(seen, letters) { return }
  }

  game.unfold()
  address.close_card()
}

// This doesn't catch up first, since it's to cut only the paper that the player is looking at.
pub action ask_to_snip() {
  skip if running

  if game.stage == :snipped or not game.can_snip { return }
  seen = copy game.current
  if Snowflake(seen).is_whole() or await accepts_pieces(seen) { game.snip(seen) }
}

// Adjusting the card cuts it again, so it needs the same warning as the first cut.
pub action ask_to_adjust(click: LaceClick) {
  skip if running

  // `Saved.adjust` keeps the words, their trails and the card, whatever it's given.
  claim never uses Saved.put_down except [Saved.adjust]

  game.catch_up()
  seen = copy game.current
  next = game.paper_after(click) else return
  if not game.can_adjust_to(next) { return }
  if Snowflake(next).is_whole() or await accepts_pieces(next) { game.adjust(seen, next) }
}

// Undo and Redo. At the card, a step that only changes the lace is an adjustment.
pub action ask_to_retrace(direction: Direction) {
  skip if running

  game.catch_up()
  seen = copy game.current
  next = history.peek(direction, seen) else return
  if not game.can_adjust_to(next) { return game.retrace(direction) }
  if Snowflake(next).is_whole() or await accepts_pieces(next) {
    game.retrace_at_card(direction, seen, next)
  }
}

fn agrees_to_wipe(seen: Paper) -> Bool {
  @last_asked = :before_replacing(seen)
  await dialog.confirm(
    question_about(seen),
    detail: "The wedge will start afresh. Undo can take that back, until the page is reloaded or "
      + "another tab saves.",
    accept: "Wipe",
    is_destructive: true,
  )
}

pub fn question_about(paper: Paper) -> Text {
  if paper.words.is_empty() { return "Wipe your own letters?" }
  whose = if is_own_lettering(paper.wedge) { "your own" } else { "these" }
  "Wipe {whose} letters and your {paper.words.size.with_noun("word", "words")}?"
}

fn agrees_to_replace(seen: Paper) -> Bool {
  @last_asked = :before_replacing(seen)
  await dialog.confirm(
    "Replace your own snowflake?",
    detail: "These letters will take the place of yours, and of any words that you've found.",
    accept: "Replace it",
    is_destructive: true,
  )
}

fn accepts_pieces(paper: Paper) -> Bool {
  @last_asked = :warning(game.outside_saves)
  await dialog.confirm(
    warning_about(paper),
    detail: "A snowflake in pieces scores nothing for its reach. Trace a word that joins them, "
      + "or set aside the words that are loose.",
    accept: "Snip anyway",
    decline: "Not yet",
    is_destructive: true,
  )
}

pub fn warning_about(paper: Paper) -> Text {
  "It would fall into {Snowflake(paper).pieces().size} pieces"
}
