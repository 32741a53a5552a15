// The papers that Undo and Redo would bring back. game.stet saves whichever one is stepped to.
import extra/undo { History }
import ./paper { Paper }

pub type Direction = back | forward

// The lost words are undone along with the paper, so Undo can always bring back those it names.
data Version { paper: Paper, lost_words: List<Text> }

// The versions are frozen so that `peek` copies none of them.
type Steps = History<Frozen<Version>>

var steps = Steps.new()

// These are the words that new letters have broken since the sheet was folded.
pub var lost_words: List<Text> = []

pub fn can_step(direction: Direction) -> Bool {
  if direction == :back { @steps.can_undo() } else { @steps.can_redo() }
}

fn version_of(paper: Paper) -> Frozen<Version> {
  Frozen.of(Version { paper, lost_words: @lost_words })
}

// Adds a step for a change from `before`, after which these words are the lost ones.
pub fn record(before: Paper, lost_words: [Text] = []) {
  @steps.record(version_of(before))
  @lost_words = lost_words
}

fn moved(
  edit through: Steps,
  direction: Direction,
  take version: Frozen<Version>,
) -> Frozen<Version>? {
  has_moved = if direction == :back {
    through.undo(edit version)
  } else {
    through.redo(edit version)
  }

  if has_moved { version } else { none }
}

// Leaves the paper `now`, and gives the one to put in its place, if there's a step to take.
pub fn step(direction: Direction, now: Paper) -> ignorable Paper? {
  leaving = version_of(now)
  version = try moved(edit @steps, direction, leaving)
  @lost_words = version.lost_words
  version.paper
}

// What `step` would give. This takes no step, since the player may yet decline a warning.
pub fn peek(direction: Direction, now: Paper) -> Paper? {
  var trial = copy @steps
  moved(edit trial, direction, version_of(now))?.paper
}

pub fn forget_lost_words() { @lost_words.clear() }

pub fn clear() {
  @steps.clear()
  forget_lost_words()
}
