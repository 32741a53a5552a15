// The paper that the player is working on. Every change to it goes through this file.
import ./paper { Paper, Word }
import ./samples
import ./score { Score }
import ./search
import ./sheet { Slot }
import ./snowflake { Snowflake }
import ./trail { Trail }
import ./wedge { Letter, Wedge }

pub type Stage = folded | unfolded | snipped

pub var stage = Stage.folded
pub var current = Paper(samples.first())
pub live letters = @current.wedge
pub live flake = Snowflake(@current)
pub live is_whole = @flake.is_whole()
pub live loose_cells = @flake.loose_cells()
pub live points = Score(@current)
pub live hidden_words = search.hidden_words(@letters)

fn change_to(next: Paper) { @current = next }

pub fn write(slot: Slot, letter: Letter?) {
  var next = copy @current
  next.write(slot, letter)
  change_to(next)
}

pub fn trace(trail: Trail) -> Word {
  var next = copy @current
  word = next.trace(trail)
  change_to(next)
  word
}

pub fn rub_out(word: Str) {
  var next = copy @current
  next.rub_out(word)
  change_to(next)
}

pub fn fold() { @stage = :folded }

pub fn unfold() { @stage = :unfolded }

pub fn start_over(start: Wedge) { change_to(Paper(start)) }
