import ./helpers { flake, lee, paper_with, snow }

fn shapes(path: Str) -> Int { path.bytes.count(command => command == 'M') }

expect Lace(paper_with([])) == Lace { beads: "", ribs: "", threads: "", frost: "" }

test "FLAKE makes six ribbed spokes, with a thread round the middle" {
  lace = Lace(paper_with([flake()]))
  expect shapes(lace.beads) == 25 and shapes(lace.ribs) == 24 and shapes(lace.threads) == 6

  // On each spoke, K has two cut edges, A and L have four each, and F has five.
  expect shapes(lace.frost) == 6 * 15
}

test "nothing joins separate pieces" {
  lace = Lace(paper_with([snow()]))
  expect shapes(lace.ribs) == 18 and lace.threads == ""
  expect lace.ribs.contains("M0.0 -277.1L0.0 -242.5")
}

test "a word that leaves the spine has ribs on both sides of each point" {
  expect shapes(Lace(paper_with([lee()])).ribs) == 2 * 12
}
