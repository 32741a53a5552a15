import random
import ./helpers { area, flake, paper_with, snow, with_aside }
import ./samples
import ./search
import ./wedge { Wedge }

const nothing = Offers { lacier: none, fuller: none }

expect Offers(paper_with([])) == nothing

test "when no choice makes one piece there's nothing to take, not even an empty lace" {
  expect Offers(with_aside(paper_with([snow()]), each("", "snow"))) == nothing
}

test "reach that can't be joined up doesn't count" {
  paper = paper_with([snow(), area()])
  wreath = with_aside(paper, "snow")
  expect Offers(paper) == Offers { lacier: wreath, fuller: none }
  expect Offers(with_aside(paper, "snow area")) == Offers { lacier: none, fuller: wreath }
}

test "a lace with as many cells as now is neither lacier nor fuller" {
  // SNOW's six tips and AREA's wreath are 24 cells each.
  expect Offers(with_aside(paper_with([snow(), area()]), "area")) == nothing
}

test "Fuller passes over a nearer choice that has less reach" {
  paper = paper_with([snow(), flake(), area()])
  expect Offers(with_aside(paper, "snow flake"))
    == Offers { lacier: none, fuller: with_aside(paper, "area") }
}

// The reach and the cells of a lace.
fn measure(paper: Paper) -> (Int, Int) { (Snowflake(paper).reach(), Snowflake(paper).cells.size) }

// This follows README.md's words, and tries every choice on a paper that has only those words.
fn slow_offers(paper: Paper) -> ((Int, Int)?, (Int, Int)?) {
  var whole = List<(Int, Int)>()
  for choice in 0..1 << paper.words.size {
    var only = Paper(paper.wedge)
    for i, word in paper.words {
      if (choice >> i) & 1 == 1 { only.trace(word.trail) }
    }

    if Snowflake(only).pieces().size == 1 { whole.push(measure(only)) }
  }

  greatest = whole.map(((reach, _)) => reach).max()
  kept = whole.filter(((reach, _)) => reach == greatest)
  now = measure(paper).1
  (kept.filter(((_, cells)) => cells < now).max(), kept.filter(((_, cells)) => cells > now).min())
}

fn sample(number: Int) -> Wedge {
  var letters = samples.first()
  for _ in 0..number { letters = samples.after(letters) }
  letters
}

test "the buttons take what trying every choice of words would" {
  set_time_limit(120s)
  number = each(0..9)
  var chance = random.new(u64(number))
  trails = search.hidden_words(sample(number)).values()
  var times_both = 0
  for _ in 0..60 {
    var paper = Paper(sample(number))
    for _ in 0..=chance.below(8) {
      ways = trails[chance.below(trails.size)]
      word = paper.trace(ways[chance.below(ways.size)]) catch _ { continue }
      paper.set_in_lace(word.text, chance.below(2) == 0)
    }

    offered = Offers(paper)
    expect (offered.lacier.map(measure), offered.fuller.map(measure)) == slow_offers(paper)
    if offered.lacier is not none and offered.fuller is not none { times_both += 1 }
  }

  expect times_both > 0
}

test "with all of a sample's words, Fuller climbs back through the laces that Lacier came down" {
  set_time_limit(120s)
  var paper = Paper(sample(each(0..9)))
  for _, trails in search.hidden_words(paper.wedge) { paper.trace(trails[0]) }
  best = Score(paper)
  var sizes = List<Int>()
  while Offers(paper).lacier is some(next) {
    expect measure(next).1 < measure(paper).1 and Score(next) == best
    sizes.push(measure(paper).1)
    paper = next
  }

  expect sizes.size > 10
  for size in sizes.reversed() {
    paper = Offers(paper).fuller else panic("nothing is fuller")
    expect measure(paper).1 == size and Score(paper) == best
  }

  expect Offers(paper).fuller is none
}
