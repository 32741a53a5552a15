// The papers that "Lacier" and "Fuller" offer. patches.stet proposes them, and each is then
// checked by the proved rules.
import ./paper { Paper, has_same_finds }
import ./patches { Patch, cell_count }
import ./pieces { falls_apart }
import ./score { Score }
import ./snowflake { Snowflake }

// Each is none if that button has nothing to take.
pub data Offers { lacier: Paper?, fuller: Paper? }

pub fn Offers.new(paper: Paper) -> Offers {
  claim if result.lacier is some(next) { does_no_harm(next, paper) }
  claim if result.fuller is some(next) { does_no_harm(next, paper) }

  now = Snowflake(paper).cells.size
  sized = farthest_reaching(paper).map(patch => (cell_count(patch), patch))

  // A tie goes by the patch's number, so it doesn't depend on the order that words were found in.
  below = sized.filter(((cells, _)) => cells < now).max()
  above = sized.filter(((cells, _)) => cells > now).min()
  Offers {
    lacier: below.map(((_, patch)) => cut_to(patch, paper)),
    fuller: above.map(((_, patch)) => cut_to(patch, paper)),
  }
}

// Of the patches that some choice of the words makes in one piece, these have the greatest reach.
fn farthest_reaching(paper: Paper) -> List<Patch> {
  whole = patches.unions(paper.words.map(word => patches.under(word.trail.cells)))
    .filter(patches.is_one_piece)
  greatest = whole.map(patches.reach).max()
  whole.filter(patch => patches.reach(patch) == greatest)
}

// Every word that fits on the patch goes in the lace.
fn cut_to(patch: Patch, paper: Paper) -> Paper {
  claim does_no_harm(result, paper)

  var next = copy paper
  next.choose_lace(word => patches.covers(patch, patches.under(word.trail.cells)))
  if Snowflake(next).pieces().size != 1 { panic("the chosen lace isn't one piece") }
  if Score(next).for_reach < Score(paper).for_reach { panic("the chosen lace has less reach") }
  next
}

spec fn does_no_harm(next: Paper, paper: Paper) -> Bool {
  has_same_finds(next, paper)
    and not Snowflake(next).cells.is_empty()
    and not falls_apart(Snowflake(next).cells)
    and Score(next).total() >= Score(paper).total()
}
