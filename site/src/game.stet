// The paper that the player is working on. Every change to it goes through this file.
import ./paper { Paper }
import ./samples
import ./search
import ./sheet { Slot }
import ./wedge { Letter, Wedge }

pub var current = Paper(samples.first())
pub live letters = @current.wedge
pub live hidden_words = search.hidden_words(@letters)

fn change_to(next: Paper) { @current = next }

pub fn write(slot: Slot, letter: Letter?) {
  var next = copy @current
  next.write(slot, letter)
  change_to(next)
}

pub fn start_over(start: Wedge) { change_to(Paper(start)) }
