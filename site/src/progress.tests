import ./helpers { area, flake, paper_with, snow, with_aside }

fn saved_with(paper: Paper) -> Saved {
  var saved = Saved()
  saved.unfold()
  saved.put_down(paper)
  saved
}

test "a cut doesn't fall on a paper that another tab has saved meanwhile" {
  var saved = saved_with(paper_with([snow()]))
  saved.snip(paper_with([snow(), flake()]))
  expect saved.shown_stage() == :unfolded
  saved.snip(paper_with([snow()]))
  expect saved.shown_stage() == :snipped
}

test "a cut doesn't carry over to another paper, or come back with its own" {
  var saved = saved_with(paper_with([snow()]))
  saved.snip(paper_with([snow()]))
  for trails in [[snow(), area()][..], [snow()][..]] {
    saved.put_down(paper_with(trails))
    expect saved.shown_stage() == :unfolded
  }
}

test "a cut of one lace doesn't fall on another choice of the same words" {
  paper = paper_with([snow(), flake()])
  var saved = saved_with(with_aside(paper, "flake"))
  saved.snip(paper)
  expect saved.shown_stage() == :unfolded
}

test "a paper with every word set aside makes no card" {
  paper = with_aside(paper_with([flake()]), "flake")
  var saved = saved_with(paper)
  saved.snip(paper)
  expect saved.shown_stage() == :unfolded
}
