import test_tabs { css }
import ./helpers { area, flake, snow }
import ./playing { drag, open_unfolded, shown }

with test_tabs

test "the figures follow the words" {
  tab = open_unfolded()
  expect shown(tab, ".tally dd") == "0 | 0 of 52 found | 0 | 0 steps × 5 | 0 | First frost"
  expect shown(tab, ".tally dt") == "Word points | Reach | Score"
  expect shown(tab, "#wholeness") == ""

  drag(tab, snow())
  expect shown(tab, ".tally dd") == "2 | 1 of 52 found | 0 | 40 once joined | 2 | First frost"
  expect shown(tab, "#wholeness") == "In 6 pieces so far. The pink cells are loose."

  drag(tab, area())
  expect shown(tab, "#wholeness") == "In 7 pieces so far. The pink cells are loose."
  expect tab.count(css(".tile.kept")) == 24 and tab.count(css(".tile.loose")) == 24
  expect tab.count(css("#cell_0_8.loose")) == 1

  drag(tab, flake())
  expect shown(tab, ".tally dd") == "10 | 3 of 52 found | 40 | 8 steps × 5 | 50 | Flurry"
  expect shown(tab, "#wholeness") == "It holds together in one piece."
  expect shown(tab, ".words b, .words small") == "FLAKE | 4 | AREA | 4 | SNOW | 2"
  expect tab.count(css(".tile.kept")) == 67 and tab.count(css(".tile.loose")) == 0
}

test "a word that's traced twice scores once" {
  tab = open_unfolded()
  for _ in 0..2 { drag(tab, flake()) }
  expect shown(tab, "#total") == "24"
}

test "the page explains the points that are given" {
  tab = open_unfolded()
  tab.click("How it's scored")
  expect shown(tab, "details p")
    == "Words of 3, 4, 5, 6 and 7 letters score 1, 2, 4, 7 and 11, and longer ones 16. A word gains "
      + "2 each time it meets a mirrored copy of a letter it has used. Reach is 5 for each step from "
      + "the middle to your farthest cell, so long as the snowflake is in one piece."
      + " | Untick a word to set it aside. It keeps its word points, but holds no paper, so the "
      + "pieces and the reach come from the words in the lace alone. Lacier and Fuller choose the "
      + "words for you. They step to fewer or more cells, in one piece with the greatest reach, so "
      + "they never lower your score."
}
