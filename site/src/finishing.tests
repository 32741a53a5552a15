import test_tabs { css, role }
import ./helpers { flake, paper_with, sample_letters, snow }
import ./lace { Lace }
import ./layout
import ./playing { letter_on, open_unfolded, shown, type_words }
import ./sheet

with test_tabs

test "there's nothing to snip until there's a word" {
  tab = open_unfolded()
  expect tab.is_disabled("Snip it out") and tab.is_disabled("Snip")
}

test "a whole snowflake is snipped without a warning, and the card shows what's left" {
  tab = open_unfolded()
  type_words(tab, "snow flake")
  tab.click("Snip it out")
  expect tab.count(role(:dialog)) == 0
  expect shown(tab, "#wording text")
    == "Warm winter wishes |  | FLAKE · SNOW | 2 words · reach 8 · 46 points"
  expect tab.texts(css("#lace-letters text")).sorted().join("")
    == "AAAAAAEFFFFFFKKKKKKLLLLLLNNNNNNOOOOOOSSSSSSWWWWWW"
  expect tab.count(css(".falling")) == 145 - 49
  expected = Lace(paper_with([snow(), flake()]))
  expect tab.attribute(css("#beads"), "d") == expected.beads
  expect tab.attribute(css("#ribs"), "d") == expected.ribs
  expect tab.attribute(css("#threads"), "d") == expected.threads
}

test "each cell either stays in its place with its letter, or falls" {
  tab = open_unfolded()
  type_words(tab, "flake area")
  tab.click("Snip")
  capitals = sample_letters.upper_ascii()
  for cell in sheet.cells {
    // FLAKE is slots 4 to 8, and AREA adds the R of WINTER and the E beside it.
    stays = cell.slot() is 4..=8 | 13 | 14
    expect letter_on(tab, "#lace-letters", cell)
      == if stays { "{Char(capitals[cell.slot()])}" } else { "" }
    expect tab.count(css(".falling[d='{layout.tile(cell)}']")) == if stays { 0 } else { 1 }
  }
}

test "either way of snipping warns about separate pieces, every time" {
  tab = open_unfolded()
  type_words(tab, "snow area")
  button = each("Snip it out", "Snip")
  tab.click(button)
  expect tab.is_visible("It would fall into 7 pieces") and tab.count(css("#card")) == 0
  tab.click("Not yet")
  tab.click(button)
  tab.press("escape")
  expect tab.count(css("#card")) == 0
  tab.click(button)
  tab.click("Snip anyway")
  expect shown(tab, "#wording text:last-child") == "2 words · 7 pieces · 6 points"
}

test "keys can't change the paper behind the warning" {
  tab = open_unfolded()
  type_words(tab, "snow area")
  tab.click(each("Letter", "Trace"))
  tab.click("Snip")
  for key in ["y", "backspace", "ctrl+z"] { tab.press(key) }
  tab.click("Snip anyway")
  expect shown(tab, "#wording text:last-child") == "2 words · 7 pieces · 6 points"
}

test "the card's wording and colors survive more tracing" {
  tab = open_unfolded()
  type_words(tab, "flake")
  tab.click("Snip")
  tab.type("Greeting", "Stay <warm> & dry")
  tab.type("Signed", "Zoë")
  tab.click("Spruce")
  tab.click("Trace more words")
  type_words(tab, "area")
  tab.click("Snip")
  expect shown(tab, "#wording text")
    == "Stay <warm> & dry | Zoë | FLAKE · AREA | 2 words · reach 4 · 28 points"
  expect tab.attribute(css("stop:first-child"), "stop-color") == "#22755f"
}
