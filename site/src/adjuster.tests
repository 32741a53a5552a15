// Adjusting the lace at the card. Undo there is in undo.tests, and what another tab's save does to
// the warning is in asking.tests.
import test_tabs { BrowserTab, css, open_blank_tab, open_tab, role }
import ./card_helpers { on_card, open_card, uncut, without_flake, without_ice, without_winter }
import ./helpers { paper_with, written }
import ./notation
import ./playing { open_with_four_words, points, shown, switch_words, ticked_words }
import ./save_helpers { miss_save, store_paper, stored_text }
import ./search

with test_tabs

test "Lacier and Fuller step through the laces at the card" {
  tab = open_card()
  expect on_card(tab) == uncut and tab.is_disabled("Fuller")
  tab.click("Lacier")
  expect on_card(tab) == without_flake and ticked_words(tab) == "SNOW WINTER ICE"
  expect shown(tab, "#wording text:nth-child(3)") == "WINTER · SNOW · ICE"
  for (letters, words) in [(103, 3), (78, 2), (49, 2)] {
    tab.click("Lacier")
    expect on_card(tab) == "{letters}: {words} of 4 words · reach 8 · 54 points"
  }

  expect tab.is_disabled("Lacier")
  tab.click("Fuller")
  expect on_card(tab) == "78: 2 of 4 words · reach 8 · 54 points"
}

test "the card and the score follow the tick boxes, and the last word stays ticked" {
  tab = open_card()
  for (word, card, scored) in [
    ("ice", without_ice, "14 | 40 | 54"),
    ("winter", "49: 2 of 4 words · reach 8 · 54 points", "14 | 40 | 54"),
    ("snow", "25: 1 of 4 words · reach 4 · 34 points", "14 | 20 | 34"),
    ("winter", "85: 2 of 4 words · reach 6 · 44 points", "14 | 30 | 44"),
  ] {
    switch_words(tab, word)
    expect on_card(tab) == card and points(tab) == scored
    expect tab.is_disabled("Use flake in the lace") == (word == "snow")
    expect tab.count(css(".words input:disabled")) == if word == "snow" { 1 } else { 0 }
  }
}

test "rubbing out, Set all aside and Use all stay at Trace" {
  tab = open_card()
  for is_tracing in [false, true] {
    if is_tracing { tab.click("Trace more words") }
    for label in ["Rub out snow", "Set all aside", "Use all"] {
      expect tab.is_visible(label) == is_tracing
    }
  }
}

test "an adjusted card keeps its wording and colors, after a reload and in other tabs" {
  tab = open_card()
  earlier = open_tab("/")
  tab.type("Greeting", "Hello")
  tab.click("Cranberry")
  switch_words(tab, "flake")
  tab.reload()
  for viewer in [tab, earlier, open_tab("/")] {
    expect on_card(viewer) == without_flake
      and shown(viewer, "#wording text:first-child") == "Hello"
    expect viewer.attribute(css("stop:first-child"), "stop-color") == "#b02a42"
  }

  tab.click("Trace more words")
  expect shown(tab, "#cell-count") == "108 of 145 cells" and shown(tab, ".aside b") == "FLAKE"
}

test "a tick box that would leave the card in pieces gets the warning first" {
  tab = open_card()
  saved = stored_text(tab)
  switch_words(tab, "winter")
  expect tab.is_visible("It would fall into 7 pieces") and on_card(tab) == uncut
  if each(true, false) { tab.click("Not yet") } else { tab.press("escape") }
  expect on_card(tab) == uncut and ticked_words(tab) == "SNOW FLAKE WINTER ICE"
  expect stored_text(tab) == saved

  switch_words(tab, "winter")
  tab.click("Snip anyway")
  expect on_card(tab) == without_winter and ticked_words(tab) == "SNOW FLAKE ICE"
  tab.reload()
  expect on_card(tab) == without_winter
}

test "a card that's in pieces gets a new warning for other pieces, and none for being mended" {
  tab = open_card()
  switch_words(tab, "winter")
  tab.click("Snip anyway")
  switch_words(tab, "flake")
  expect tab.is_visible("It would fall into 12 pieces")
  for button in ["Not yet", "Fuller"] { tab.click(button) }
  expect tab.count(role(:dialog)) == 0 and on_card(tab) == without_ice
}

test "a word stays ticked if a missed save has made it the card's last" {
  tab = open_card()
  miss_save(tab, written(".snow flake"), :snipped)
  switch_words(tab, "flake")
  expect on_card(tab) == "25: 1 of 2 words · reach 4 · 26 points" and ticked_words(tab) == "FLAKE"
}

test "a tab that missed a return to Trace catches up, and cuts nothing" {
  tab = open_card()
  miss_save(tab, written("snow flake"), :unfolded)
  switch_words(tab, "snow")
  expect tab.count(css("#card")) == 0 and ticked_words(tab) == "SNOW FLAKE"
}

test "a lace that's changed while tracing has to be snipped, even if a missed save made a card" {
  tab = open_with_four_words()
  miss_save(tab, written("snow flake"), :snipped)
  switch_words(tab, "snow")
  expect tab.count(css("#card")) == 0 and ticked_words(tab) == "FLAKE"
}

test "no scrap changes with the lace, so none falls again until the next snip" {
  tab = open_card()
  for button in ["Lacier", "Lacier", "Undo"] {
    tab.click(button)
    expect tab.count(css(".falling")) == 145 - 133 and tab.count(css(".trimmed")) == 133
  }

  for button in ["Trace", "Snip"] { tab.click(button) }
  expect tab.count(css(".falling")) == 145 - 108
}

fn open_card_of_every_word(width: Int, height: Int) -> BrowserTab {
  trails = search.hidden_words(paper_with([]).wedge).values().map(all => all[0])
  paper = notation.encode(paper_with(trails))
  tab = open_blank_tab()
  if width < 900 { tab.add_touch_screen() }
  tab.resize(width, height)
  store_paper(tab, paper, :unfolded)
  tab.visit("/")
  tab.click("Snip it out")
  expect shown(tab, "#found") == "52 of 52 found"
  tab
}

fn bottom_of(tab: BrowserTab, target: Str) -> F64 {
  box = tab.bounding_box(target)
  box.y + box.height
}

test "with every word found, the snowflake is in view with Lacier and Fuller, and stays put" {
  set_time_limit(120s)
  (width, height) = each((390, 800), (800, 390), (1024, 768), (1280, 800))
  tab = open_card_of_every_word(width, height)
  expect not tab.overflows_horizontally(css("html"))
  for part in ["Greeting", "Copy link"] { expect bottom_of(tab, part) <= 1600.0 }

  // A phone that's held sideways has room for the snowflake once the header is scrolled away.
  if height < 400 {
    tab.scroll_by(css("html"), 0.0, tab.bounding_box("Lacier").y)
  }

  for part in [css("#beads"), "Lacier", "Fuller"] {
    expect tab.bounding_box(part).y >= -1.0 and bottom_of(tab, part) <= F64(height)
  }

  parts = [css("#card"), "Lacier", "Copy link"]
  places = parts.map(part => tab.bounding_box(part))
  before = on_card(tab)
  tab.click("Lacier")
  expect on_card(tab) != before and parts.map(part => tab.bounding_box(part)) == places
}

test "an adjusted card is printed by itself" {
  tab = open_card()
  tab.resize(each(700, 1000, 1280), 900)
  tab.click("Lacier")
  tab.set_printing(true)
  expect tab.is_visible(css("#card")) and on_card(tab) == without_flake
  expect tab.bounding_box(css("#card")).width == 480.0
  for control in ["Lacier", "Use snow in the lace", "Copy link"] {
    expect not tab.is_visible(control)
  }
}
