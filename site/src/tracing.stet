// The word that's being traced, and what the page has to say about it.
import ./game
import ./gesture { Gesture }
import ./hints { Hint }
import ./layout { Point }
import ./paper { Paper, Refusal, Word }
import ./score
import ./search
import ./sheet { Cell }
import ./wedge { Letter }
import ./word_list

// This is a remark's color.
pub type Tone = calm | glad | sorry

// While a remark that answers "Hint" shows, hint_button.stet keeps that button on the screen.
pub data Remark { text: Text = "", tone: Tone = :calm, answers_hint: Bool = false }

// This is the pointer that's tracing. Any other finger is ignored until it lifts.
data Hold { pointer: Int, at: Point }

// The space bar taps as a pointer does, with an id that no real one has.
const keyboard = -2

var stroke = Gesture {}
var hold: Hold? = none
var last_hint: Hint? = none
pub var cursor = sheet.middle

// This is the latest remark, with the paper as it was when that was made.
var said: (Remark, Paper)? = none

// These are the letters that were typed after the trail ran out. If they were dropped, typing TREE
// could keep TEE.
pub var stray = ""

pub live spelled = game.letters.read_along(@stroke.trail.cells) else ""

// A typed word's best trail depends on the other words, which Undo or another tab may change.
live best: Word? = if @stroke.is_all_typed() and game.hidden_words.get(@spelled) is some(trails) {
  hints.best_typed(game.current, trails)
} else {
  none
}

// This is the trail that's lit, and the one that's kept.
pub live trail = @best?.trail else @stroke.trail

pub live hint: Hint? = if game.current.has_found(@last_hint?.word.text else "") {
  none
} else {
  @last_hint
}

pub live is_new_word =
  @stray.is_empty() and word_list.has(@spelled) and not game.current.has_found(@spelled)

// A remark may not be true of any other paper.
pub live remark = match @said {
  some((latest, about)) if about == game.current => latest
  else => Remark {}
}

fn say(latest: Remark) { @said = (latest, game.current) }

pub fn clear() {
  @stroke = Gesture {}
  @hold = none
  @stray = ""
  @said = none
}

// Whatever the player does next goes on from the trail that they can see.
fn lit_stroke() -> Gesture { Gesture { ..@stroke, trail: @trail } }

fn has_letter(cell: Cell) -> Bool { game.letters.letter_at(cell) is not none }

pub fn press(pointer: Int, at: Point) {
  if @hold is some(other) and other.pointer != pointer { return }
  cell = layout.cell_near(at) else return clear()
  if not has_letter(cell) {
    say(Remark { text: "That cell is blank. Fold the sheet to letter it.", tone: :sorry })
    return
  }

  @hold = Hold { pointer, at }
  @said = none
  @cursor = cell
  @stray = ""
  @stroke = lit_stroke()
  @stroke.press(cell)
}

pub fn drag(pointer: Int, to: Point) {
  held = @hold else return
  if held.pointer != pointer { return }
  @stroke = lit_stroke()
  for cell in layout.cells_along(held.at, to) {
    if has_letter(cell) { @stroke.drag(cell) }
  }

  @hold = Hold { pointer, at: to }
}

pub fn release(pointer: Int) {
  if @hold?.pointer != pointer { return }
  @hold = none
  if @stroke.ends_on_release { finish() }
}

pub fn cancel(pointer: Int) {
  if @hold?.pointer == pointer { clear() }
}

pub fn finish() {
  if not @stray.is_empty() {
    reason = dead_end()
    clear()
    say(reason)
    return
  }

  if @trail.cells.size <= 1 { return clear() }

  // Catching up with a missed save may change what the trail spells, or which trail is best.
  (shown_trail, shown_text, shown_best) = (copy @trail, copy @spelled, copy @best)
  game.catch_up()
  if @spelled != shown_text or (@best is not none and @best != shown_best) {
    say(Remark { text: "Another tab has changed the sheet. Look again, and then keep the word." })
    return
  }

  clear()
  verdict = praise(game.trace(shown_trail)) catch refusal {
    Remark { text: explain(refusal, shown_text.upper_ascii()), tone: :sorry }
  }

  say(verdict)
}

fn praise(word: Word) -> Remark {
  echoes = word.trail.echoes()
  detail = if echoes > 0 {
    ", with {echoes.with_noun("mirrored letter", "mirrored letters")}"
  } else {
    ""
  }

  Remark {
    text: "{word.text.upper_ascii()} scores {score.word_points(word.trail)}{detail}.",
    tone: :glad,
  }
}

fn explain(refusal: Refusal, text: Str) -> Text {
  match refusal {
    :unlisted if text.size < word_list.shortest =>
      "A word needs at least {word_list.shortest} letters."
    :unlisted => "{text} isn't in the word list."
    :already_found => "You have {text} already, and a word scores only once."
  }
}

pub fn type_letter(letter: Letter) {
  if @stray.is_empty()
      and search.follow(@trail, letter, game.letters, game.hidden_words) is some(next) {
    @stroke.type_on(next)
  } else {
    @stray.push(letter)
  }

  after_typing()
}

pub fn step_back() {
  @stroke = lit_stroke()
  if @stray.is_empty() { @stroke.step_back() } else { @stray.truncate(@stray.size - 1) }
  after_typing()
}

fn after_typing() {
  @cursor = @trail.cells.last() else @cursor
  say(if @stray.is_empty() { Remark {} } else { dead_end() })
}

fn dead_end() -> Remark {
  typed = (@spelled + @stray).upper_ascii()
  Remark {
    text: "No word on this sheet starts with {typed.first_bytes(@spelled.size + 1)}.",
    tone: :sorry,
  }
}

pub fn move_cursor(to: Cell?) { @cursor = to else @cursor }

pub fn tap_cursor() {
  press(keyboard, layout.center(@cursor))
  release(keyboard)
}

// Each call gives away one more letter of the same word, until that word is found.
pub fn give_hint() {
  word = @hint?.word else hints.best_word(game.current, game.hidden_words) else {
    say(Remark { text: "There are no more words on this sheet.", answers_hint: true })
    return
  }

  next = Hint { word, letters_shown: min((@hint?.letters_shown else 0) + 1, word.text.size) }
  clear()
  say(Remark { text: "Start from the green ring: {next.pattern()}", answers_hint: true })
  @last_hint = next
}

pub fn reset() {
  clear()
  @last_hint = none
}
