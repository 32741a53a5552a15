import test_tabs { BrowserTab, css }
import ./helpers { flake, paper_with, snow, written }
import ./lace { Lace }
import ./playing { open_unfolded, open_with_four_words, points, shown, switch_words, ticked_words }
import ./save_helpers { miss_save }

with test_tabs

// The cells, and then the points for words, for reach and in all.
fn figures(tab: BrowserTab) -> Text { "{shown(tab, "#cell-count")}: {points(tab)}" }

fn drawn_in(tab: BrowserTab, picture: Str) -> List<Text?> {
  ["beads", "ribs", "threads"].map(part => tab.attribute(css("{picture} #{part}"), "d"))
}

test "with no words, the preview is empty and there's nothing to choose" {
  tab = open_unfolded()
  expect figures(tab) == "0 of 145 cells: 0 | 0 | 0"
  expect tab.attribute(css("#lace-preview #beads"), "d") == ""
  expect tab.count(css(".chooser button:enabled")) == 0
}

test "the preview follows each change, and is the lace that's then cut" {
  tab = open_with_four_words()
  expect figures(tab) == "133 of 145 cells: 14 | 40 | 54"
  switch_words(tab, "ice")
  expect figures(tab) == "103 of 145 cells: 14 | 40 | 54"
  switch_words(tab, "winter")
  expect figures(tab) == "49 of 145 cells: 14 | 40 | 54"
  previewed = drawn_in(tab, "#lace-preview")
  expected = Lace(paper_with([snow(), flake()]))
  expect previewed == [some(expected.beads), some(expected.ribs), some(expected.threads)]
  tab.click("Snip it out")
  expect drawn_in(tab, "#card") == previewed
}

test "all the words are set aside or used in one step" {
  tab = open_with_four_words()
  expect tab.is_disabled("Use all")
  tab.click("Set all aside")
  expect figures(tab) == "0 of 145 cells: 14 | 0 | 14" and tab.is_disabled("Set all aside")
  expect tab.is_disabled("Snip it out") and tab.is_disabled("Snip")
  switch_words(tab, "flake")
  expect figures(tab) == "25 of 145 cells: 14 | 20 | 34"
  tab.click("Use all")
  expect figures(tab) == "133 of 145 cells: 14 | 40 | 54"
  tab.click("Undo")
  expect figures(tab) == "25 of 145 cells: 14 | 20 | 34" and ticked_words(tab) == "FLAKE"
  for _ in 0..2 { tab.click("Undo") }
  expect ticked_words(tab) == "SNOW FLAKE WINTER ICE"
}

test "Lacier and Fuller each mend a lace that's in pieces" {
  tab = open_with_four_words()
  switch_words(tab, "winter")
  expect figures(tab) == "79 of 145 cells: 14 | 0 | 14"
  expect shown(tab, "#wholeness").starts_with("In 7 pieces")
  tab.click("Snip it out")
  expect tab.is_visible("It would fall into 7 pieces")
  for button in ["Not yet", "Lacier"] { tab.click(button) }
  expect figures(tab) == "78 of 145 cells: 14 | 40 | 54" and ticked_words(tab) == "SNOW WINTER"
  tab.click("Undo")
  expect figures(tab) == "79 of 145 cells: 14 | 0 | 14"
  tab.click("Fuller")
  expect figures(tab) == "103 of 145 cells: 14 | 40 | 54"
  expect ticked_words(tab) == "SNOW FLAKE WINTER"
}

test "Lacier stops at the fewest cells that keep the greatest reach" {
  tab = open_with_four_words()
  expect tab.is_disabled("Fuller")
  for (cells, words) in [
    (108, "SNOW WINTER ICE"),
    (103, "SNOW FLAKE WINTER"),
    (78, "SNOW WINTER"),
    (49, "SNOW FLAKE"),
  ] {
    tab.click("Lacier")
    expect figures(tab) == "{cells} of 145 cells: 14 | 40 | 54" and ticked_words(tab) == words
  }

  expect tab.is_disabled("Lacier") and not tab.is_disabled("Fuller")

  // The button had the focus when it was disabled.
  tab.press("ctrl+z")
  expect ticked_words(tab) == "SNOW WINTER"
}

test "Lacier and Fuller choose from the words of a save that this tab missed" {
  tab = open_with_four_words()
  switch_words(tab, "ice")

  // The save's words make 67 cells, or 49 without AREA.
  is_lacier = each(true, false)
  miss_save(tab, written(if is_lacier { "snow flake area" } else { "snow flake .area" }), :unfolded)
  tab.click(if is_lacier { "Lacier" } else { "Fuller" })
  expect figures(tab) == "{if is_lacier { 49 } else { 67 }} of 145 cells: 10 | 40 | 50"
  expect shown(tab, ".words b") == "AREA | FLAKE | SNOW"
}

test "pointing at a word shows its trail, and rubbing it out frees its cells" {
  tab = open_unfolded()
  playing.drag(tab, snow())
  playing.drag(tab, flake())
  tab.hover(css(".words b", text: "SNOW"))
  expect tab.attribute(css(".recalled"), "d") == "M0.0 -277.1L0.0 -242.5L0.0 -207.8L0.0 -173.2"
  tab.click("Rub out snow")
  expect shown(tab, ".words b") == "FLAKE" and shown(tab, "#total") == "24"
  expect tab.count(css(".tile.kept")) == 25 and tab.count(css(".recalled")) == 0
}

test "on a phone, the preview is in view with Lacier and Fuller, and a switch moves nothing" {
  tab = open_with_four_words()
  tab.resize(each(320, 390), 568)
  picture = tab.bounding_box(css("#lace-preview"))
  for part in [
    tab.bounding_box("Lacier"), tab.bounding_box("Fuller"), tab.bounding_box(css("#cell-count")),
  ] {
    expect part.y >= picture.y - 1.0 and part.y + part.height <= picture.y + picture.height + 1.0
  }

  expect picture.height < 200.0 and not tab.overflows_horizontally(css("html"))

  // Otherwise a second tap could land on an eraser. The lace goes from whole to pieces to nothing.
  var places = List<(F64, F64)>()
  for word in ["flake", "winter", "ice", "snow"] {
    switch_words(tab, word)
    eraser = tab.bounding_box("Rub out snow")
    places.push((eraser.x, (eraser.y - tab.bounding_box(css("#sheet")).y).round()))
  }

  expect places.all(place => place == places[0])
}
