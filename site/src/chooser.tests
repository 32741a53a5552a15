import test_tabs { BrowserTab, css }
import ./helpers { flake, paper_with, snow }
import ./lace { Lace }
import ./playing { open_unfolded, open_with_four_words, shown, switch_words, ticked_words }

with test_tabs

// The cells, and then the points for words, for reach and in all.
fn figures(tab: BrowserTab) -> Text {
  "{shown(tab, "#cell-count")}: {shown(tab, "#word-points, #reach-points, #total")}"
}

fn drawn_in(tab: BrowserTab, picture: Str) -> List<Text?> {
  ["beads", "ribs", "threads"].map(part => tab.attribute(css("{picture} #{part}"), "d"))
}

test "with no words, the preview is empty and there's nothing to choose" {
  tab = open_unfolded()
  expect figures(tab) == "0 of 145 cells: 0 | 0 | 0"
  expect tab.attribute(css("#lace-preview #beads"), "d") == ""
  expect tab.count(css(".chooser button:enabled")) == 0
}

test "the preview follows each change, and is the lace that's then cut" {
  tab = open_with_four_words()
  expect figures(tab) == "133 of 145 cells: 14 | 40 | 54"
  switch_words(tab, "ice")
  expect figures(tab) == "103 of 145 cells: 14 | 40 | 54"
  switch_words(tab, "winter")
  expect figures(tab) == "49 of 145 cells: 14 | 40 | 54"
  previewed = drawn_in(tab, "#lace-preview")
  expected = Lace(paper_with([snow(), flake()]))
  expect previewed == [some(expected.beads), some(expected.ribs), some(expected.threads)]
  tab.click("Snip it out")
  expect drawn_in(tab, "#card") == previewed
}

test "all the words are set aside or used in one step" {
  tab = open_with_four_words()
  expect tab.is_disabled("Use all")
  tab.click("Set all aside")
  expect figures(tab) == "0 of 145 cells: 14 | 0 | 14" and tab.is_disabled("Set all aside")
  expect tab.is_disabled("Snip it out") and tab.is_disabled("Snip")
  switch_words(tab, "flake")
  expect figures(tab) == "25 of 145 cells: 14 | 20 | 34"
  tab.click("Use all")
  expect figures(tab) == "133 of 145 cells: 14 | 40 | 54"
  tab.click("Undo")
  expect figures(tab) == "25 of 145 cells: 14 | 20 | 34" and ticked_words(tab) == "FLAKE"
  for _ in 0..2 { tab.click("Undo") }
  expect ticked_words(tab) == "SNOW FLAKE WINTER ICE"
}
