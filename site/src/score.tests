import ./helpers { area, flake, paper_with, snow, with_aside }
import ./sheet

expect word_points(area()) == 2 + 2
expect Score(paper_with([])).total() == 0
expect Score(paper_with([snow()])) == Score { for_words: 2, for_reach: 0 }
expect Score(paper_with([flake()])) == Score { for_words: 4, for_reach: 20 }
expect Score(paper_with([snow(), flake(), area()])).total() == 2 + 4 + 4 + 40
expect rank(24) == "First frost" and rank(25) == "Flurry" and rank(150) == "Blizzard"

expect [59, 60, 99, 100, 149].map(total => Text(rank(total)))
  == ["Flurry", "Snowfall", "Snowfall", "Deep drift", "Deep drift"]

// The wreath is whole by itself, and loses its reach once there are loose tips beside it.
expect Score(paper_with([area()])) == Score { for_words: 4, for_reach: 15 }
expect Score(paper_with([area(), snow()])) == Score { for_words: 6, for_reach: 0 }

test "longer words score more" {
  spine = List.filled_by(9, slot => sheet.wedge_cell(slot))
  points = [3, 4, 5, 6, 7, 8, 9].filter_map(size => Trail.through(spine[..size])).map(word_points)
  expect points == [1, 2, 4, 7, 11, 16, 16]
}

test "a word that's set aside keeps its points, but gives no reach and breaks none" {
  paper = paper_with([area(), snow()])
  expect Score(with_aside(paper, "snow")) == Score { for_words: 6, for_reach: 15 }
  expect Score(with_aside(paper, "snow area")) == Score { for_words: 6, for_reach: 0 }
}
