import ./helpers { area, flake, paper_with, snow, trail_through, with_aside }

test "a word may use two copies of one wedge letter" {
  expect paper_with([area()]).words.map(word => word.text) == ["area"]
}

test "a trail has to spell a listed word" {
  var paper = paper_with([])
  expect paper.trace(trail_through([(0, -8), (0, -7), (0, -6)])) fails Refusal.unlisted
  expect paper.trace(Trail()) fails Refusal.unlisted
}

test "a word is refused a second time, on any arm" {
  var paper = paper_with([snow()])
  symmetry = each(0..12)
  reflection = Trail.through(snow().cells.map(cell => cell.image(symmetry))) else panic("no trail")
  expect paper.trace(reflection) fails Refusal.already_found
}

test "a new letter loses the words that needed the old one" {
  var paper = paper_with([snow(), flake(), area()])
  paper.write(6, 'a')
  expect paper.words.size == 3
  paper.write(6, 'u')
  expect paper.words.map(word => word.text) == ["snow"]
  expect paper.trace(flake()).text == "fluke"
}

test "a word that's rubbed out can be traced again" {
  var paper = paper_with([snow(), flake()])
  paper.rub_out("snow")
  paper.trace(snow())
  expect paper.words.map(word => word.text) == ["flake", "snow"]
}

test "a word that's set aside is still found, and a new word starts in the lace" {
  var paper = with_aside(paper_with([snow()]), "snow")
  expect not paper.has_lace()
  expect paper.trace(snow()) fails Refusal.already_found
  paper.trace(flake())
  expect paper.words.map(word => word.trail) == [snow(), flake()]
  expect paper.has_lace() and paper.lace_words().map(word => word.text) == ["flake"]
}

test "a new letter loses a word that's set aside, and leaves the others as they were chosen" {
  var paper = with_aside(paper_with([snow(), flake(), area()]), "snow area")
  paper.write(0, 'q')
  expect paper.words == with_aside(paper_with([flake(), area()]), "area").words
}

test "a word that's set aside and rubbed out comes back in the lace" {
  var paper = with_aside(paper_with([snow()]), "snow")
  paper.rub_out("snow")
  paper.trace(snow())
  expect paper == paper_with([snow()])
}
