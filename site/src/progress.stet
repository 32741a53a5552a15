// How far the player has got, as it's kept in the browser, and when that may be shown as a card.
import json { Json }
import ./design { Design }
import ./notation
import ./paper { Paper, has_same_finds }
import ./pieces { falls_apart }
import ./samples
import ./snowflake { Snowflake }
import ./wedge { Wedge }

pub type Stage = folded | unfolded | snipped

// Both papers are in the form that notation.stet writes.
pub type Saved {
  pub readonly paper: Text = "",
  stage: Stage = :folded,
  pub look: Design = Design {},
  // This is the paper as it was when it was last cut.
  cut: Text? = none,
}
  claim every method except [put_down, adjust] { @paper == old @paper }
  // Only `snip` and `adjust` cut, and the claims in app.stet say when they may.
  claim every method except [snip, adjust] {
    @cut == old @cut and (@stage != :snipped or (old @stage == :snipped and @paper == old @paper))
  }

pub Saved is Json

pub fn Saved.new() -> Saved {
  claim result.cut is none

  Saved {}
}

pub fn paper_in(written: Str) -> Paper { notation.decode(written) else Paper(samples.first()) }

pub fn is_own_lettering(letters: Wedge) -> Bool { letters != Wedge() and not samples.has(letters) }

// Whether the player has made something, and so has to be asked before this paper is replaced.
pub fn has_work_on(paper: Paper) -> Bool {
  not paper.words.is_empty() or is_own_lettering(paper.wedge)
}

// This is false if `paper_in` had to leave something out, such as a word that's no longer listed.
pub fn reads_back_whole(written: Str) -> Bool {
  claim if result {
    written.is_empty() or notation.is_written(written, paper_in(written))
  }

  written.is_empty() or written == notation.encode(paper_in(written))
}

// The saved stage isn't enough to show a card, since a paper that's read back can lose a word that
// held it together, as when that has been dropped from the list.
pub fn Saved.shown_stage(self) -> Stage {
  spec paper = paper_in(@paper)
  claim if result == :snipped and falls_apart(Snowflake(paper).cells) {
    @cut is some(cut) and notation.is_written(cut, paper)
  }

  claim if result == :snipped { @stage == :snipped and paper.has_lace() }
  claim result == @stage or (@stage == :snipped and result == :unfolded)

  if @stage == :snipped and not @has_card() { :unfolded } else { @stage }
}

fn Saved.has_card(self) -> Bool {
  paper = paper_in(@paper)
  paper.has_lace() and (@cut == notation.encode(paper) or Snowflake(paper).is_whole())
}

// A snowflake that has changed has to be cut again, and may need the warning this time.
pub fn Saved.put_down(edit self, next: Paper) {
  claim paper_in(@paper) == next and reads_back_whole(@paper)
  claim @shown_stage() != :snipped
  claim @look == old @look

  @paper = notation.encode(next)
  if @stage == :snipped { @stage = :unfolded }
}

pub fn Saved.fold(edit self) { @stage = :folded }

pub fn Saved.unfold(edit self) { @stage = :unfolded }

// Whether the paper that the player saw, and may have been asked about, is still the saved one.
// Another tab may have saved a different one since.
pub fn Saved.holds(self, seen: Paper) -> Bool { paper_in(@paper) == seen }

// `seen` is the paper that the player chose to cut.
pub fn Saved.snip(edit self, seen: Paper) {
  claim if paper_in(old @paper) == seen {
    @paper == old @paper
      and @cut == notation.encode(seen)
      and (not seen.has_lace() or @shown_stage() == :snipped)
  } else {
    identical(self, old self)
  }

  claim @look == old @look

  if not @holds(seen) { return }
  @stage = :snipped
  @cut = notation.encode(seen)
}

// Whether there's a card, and `next` is another choice of its words that would make one too.
pub fn Saved.can_adjust_to(self, next: Paper) -> Bool {
  claim result
    == (@shown_stage() == :snipped
      and next.has_lace()
      and has_same_finds(next, paper_in(@paper))
      and next != paper_in(@paper))

  paper = paper_in(@paper)
  @shown_stage() == :snipped and next.has_lace() and next.has_same_finds_as(paper) and next != paper
}

// Cuts the card again as `next`, in one change, so that no tab sees it leave the last stage. `seen`
// is the paper that the player chose to adjust. This returns false if it did nothing.
pub fn Saved.adjust(edit self, seen: Paper, next: Paper) -> ignorable Bool {
  claim result == (paper_in(old @paper) == seen and (old self).can_adjust_to(next))
  claim if paper_in(old @paper) == seen and (old self).can_adjust_to(next) {
    paper_in(@paper) == next and @cut == notation.encode(next)
  } else {
    identical(self, old self)
  }

  // Whatever is asked for, the player keeps their words, their wording and their card.
  claim has_same_finds(paper_in(@paper), paper_in(old @paper))
  claim @look == old @look and @shown_stage() == (old self).shown_stage()

  if not @holds(seen) or not @can_adjust_to(next) { return false }
  @put_down(next)
  @snip(next)
  true
}
