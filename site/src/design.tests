import ./helpers { paper_with }
import ./search

expect fitted_size("", 500.0, 44.0) == 44.0
expect fitted_size("W".repeat(40), 500.0, 44.0) < 12.5

test "a long list of words is cut to two lines, with the best first" {
  paper = paper_with(search.hidden_words(paper_with([]).wedge).values().map(trails => trails[0]))
  lines = word_lines(paper)
  expect lines.size == 2 and lines.all(line => 40 < line.char_count() <= 52)
  expect lines[0].starts_with("SNOWFLAKE · TEETER · ")
}
