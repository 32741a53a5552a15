import ./helpers { area, flake, lee, paper_with, snow, with_aside }

fn shapes(path: Str) -> Int { path.bytes.count(command => command == 'M') }

expect Lace(paper_with([])) == Lace { beads: "", ribs: "", threads: "", frost: "" }

test "FLAKE makes six ribbed spokes, with a thread round the middle" {
  lace = Lace(paper_with([flake()]))
  expect shapes(lace.beads) == 25 and shapes(lace.ribs) == 24 and shapes(lace.threads) == 6

  // On each spoke, K has two cut edges, A and L have four each, and F has five.
  expect shapes(lace.frost) == 6 * 15
}

test "nothing joins separate pieces" {
  lace = Lace(paper_with([snow()]))
  expect shapes(lace.ribs) == 18 and lace.threads == ""
  expect lace.ribs.contains("M0.0 -277.1L0.0 -242.5")
}

test "a word that leaves the spine has ribs on both sides of each point" {
  expect shapes(Lace(paper_with([lee()])).ribs) == 2 * 12
}

test "there's a bead on each cell that's left, and a strip just where two of them touch" {
  paper = paper_with(
    each([snow()][..], [area()][..], [snow(), area(), lee()][..], [snow(), flake(), area()][..])
  )
  kept = Snowflake(paper).cells
  lace = Lace(paper)
  strips = Set.of((lace.ribs + lace.threads).split('M').list().map(strip => "M{strip}"))
  for a in sheet.cells {
    expect lace.beads.contains(layout.hexagon(layout.center(a), 11.5)) == kept.has(a)
    for b in sheet.cells {
      ends = [layout.center(a), layout.center(b)]
      is_drawn = strips.has(layout.line(ends)) or strips.has(layout.line(ends.reversed()))
      expect is_drawn == (kept.has(a) and kept.has(b) and a.touches(b))
    }
  }
}

test "a word that's set aside leaves no ribs, even where other words hold its cells" {
  winter = helpers.trail_through([(1, -7), (1, -6), (1, -5), (1, -4), (1, -3), (1, -2)])
  paper = paper_with([flake(), winter, area()])
  expect Snowflake(with_aside(paper, "area")) == Snowflake(paper)
  expect Lace(with_aside(paper, "area")) == Lace(paper_with([flake(), winter]))
  expect Lace(with_aside(paper, "area")).ribs != Lace(paper).ribs
}
