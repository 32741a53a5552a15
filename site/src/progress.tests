import ./helpers { area, flake, paper_with, snow, trail_through, with_aside }

fn saved_with(paper: Paper) -> Saved {
  var saved = Saved()
  saved.unfold()
  saved.put_down(paper)
  saved
}

test "a cut doesn't fall on a paper that another tab has saved meanwhile" {
  var saved = saved_with(paper_with([snow()]))
  saved.snip(paper_with([snow(), flake()]))
  expect saved.shown_stage() == :unfolded
  saved.snip(paper_with([snow()]))
  expect saved.shown_stage() == :snipped
}

test "a cut doesn't carry over to another paper, or come back with its own" {
  var saved = saved_with(paper_with([snow()]))
  saved.snip(paper_with([snow()]))
  for trails in [[snow(), area()][..], [snow()][..]] {
    saved.put_down(paper_with(trails))
    expect saved.shown_stage() == :unfolded
  }
}

test "a cut of one lace doesn't fall on another choice of the same words" {
  paper = paper_with([snow(), flake()])
  var saved = saved_with(with_aside(paper, "flake"))
  saved.snip(paper)
  expect saved.shown_stage() == :unfolded
}

test "a paper with every word set aside makes no card" {
  paper = with_aside(paper_with([flake()]), "flake")
  var saved = saved_with(paper)
  saved.snip(paper)
  expect saved.shown_stage() == :unfolded
}

fn card_of(paper: Paper) -> Saved {
  var saved = saved_with(paper)
  saved.snip(paper)
  saved
}

test "a card that's adjusted is still a card, even in pieces" {
  paper = paper_with([snow(), flake()])
  next = with_aside(paper, each("snow", "flake"))
  var saved = card_of(paper)
  saved.adjust(paper, next)
  expect saved.shown_stage() == :snipped and paper_in(saved.paper) == next
}

test "a card can't be adjusted to an empty lace, or to other letters, words or trails" {
  paper = paper_with([snow(), flake()])
  var relettered = copy paper
  relettered.write(17, none)
  lower_snow = trail_through([(0, 8), (0, 7), (0, 6), (0, 5)])
  for next in [
    with_aside(paper, "snow flake"),
    relettered,
    paper_with([flake()]),
    paper_with([snow(), flake(), area()]),
    paper_with([lower_snow, flake()]),
  ] {
    var saved = card_of(paper)
    saved.adjust(paper, next)
    expect saved == card_of(paper)
  }
}

test "an adjustment doesn't fall on a paper that another tab has changed, or taken back to Trace" {
  paper = paper_with([snow(), flake(), area()])
  newest = if each(true, false) { card_of(with_aside(paper, "area")) } else { saved_with(paper) }
  var saved = copy newest
  saved.adjust(paper, with_aside(paper, "snow"))
  expect saved == newest
}
