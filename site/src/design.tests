import ./helpers { area, flake, paper_with, snow, with_aside }
import ./search

expect fitted_size("", 500.0, 44.0) == 44.0
expect fitted_size("W".repeat(40), 500.0, 44.0) < 12.5

test "a long list of words is cut to two lines, with the best first" {
  paper = paper_with(search.hidden_words(paper_with([]).wedge).values().map(trails => trails[0]))
  lines = word_lines(paper)
  expect lines.size == 2 and lines.all(line => 40 < line.char_count() <= 52)
  expect lines[0].starts_with("SNOWFLAKE · TEETER · ")
}

test "the card lists the words in the lace, and counts the points of them all" {
  paper = paper_with([snow(), flake(), area()])
  expect word_lines(with_aside(paper, "flake")) == ["AREA · SNOW"]
  expect summary(with_aside(paper, "flake")) == "2 of 3 words · 7 pieces · 10 points"
  expect summary(with_aside(paper, "snow area")) == "1 of 3 words · reach 4 · 30 points"
}
