import ./helpers { area, flake, paper_with, snow, with_aside }

test "with no words, nothing is left" {
  snowflake = Snowflake(paper_with([]))
  expect snowflake.cells.is_empty() and snowflake.reach() == 0
}

test "a word on one point leaves six separate tips" {
  snowflake = Snowflake(paper_with([snow()]))
  expect snowflake.cells.size == 24 and snowflake.reach() == 8
  expect snowflake.pieces().size == 6 and not snowflake.is_whole()
}

test "a word through the middle joins them" {
  snowflake = Snowflake(paper_with([snow(), flake()]))
  expect snowflake.cells.size == 49 and snowflake.is_whole()
}

test "a wreath is whole without the middle" {
  snowflake = Snowflake(paper_with([area()]))
  expect not snowflake.cells.has(sheet.middle)
  expect snowflake.cells.size == 24 and snowflake.is_whole() and snowflake.reach() == 3
}

test "the largest piece isn't loose, unless another is as large" {
  tips = Snowflake(paper_with([snow()]))
  expect Set.of(tips.loose_cells()) == Set.of(tips.cells)
  expect Set.of(Snowflake(paper_with([snow(), area()])).loose_cells()) == Set.of(tips.cells)
  expect Snowflake(paper_with([area()])).loose_cells().is_empty()
  expect Snowflake(paper_with([])).loose_cells().is_empty()
}

test "a word that's set aside holds no paper, but leaves the cells that it shares" {
  paper = paper_with([snow(), flake(), area()])
  expect Snowflake(with_aside(paper, "flake")) == Snowflake(paper_with([snow(), area()]))
  expect Snowflake(with_aside(paper, "snow")).reach() == 4
  expect Snowflake(with_aside(paper, "snow flake area")).cells.is_empty()
}
