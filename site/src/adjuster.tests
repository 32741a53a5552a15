import test_tabs { BrowserTab, css, open_tab, role }
import ./playing { open_with_four_words, shown, switch_words, ticked_words }

with test_tabs

fn open_card() -> BrowserTab {
  tab = open_with_four_words()
  tab.click("Snip it out")
  tab
}

// How many letters the card has, and its last line.
fn on_card(tab: BrowserTab) -> Text {
  "{tab.count(css("#lace-letters text"))}: {shown(tab, "#wording text:last-child")}"
}

const uncut = "133: 4 words · reach 8 · 54 points"
const without_ice = "103: 3 of 4 words · reach 8 · 54 points"
const without_flake = "108: 3 of 4 words · reach 8 · 54 points"
const without_winter = "79: 3 of 4 words · 7 pieces · 14 points"

test "Lacier and Fuller step through the laces at the card" {
  tab = open_card()
  expect on_card(tab) == uncut and tab.is_disabled("Fuller")
  tab.click("Lacier")
  expect on_card(tab) == without_flake and ticked_words(tab) == "SNOW WINTER ICE"
  expect shown(tab, "#wording text:nth-child(3)") == "WINTER · SNOW · ICE"
  for (letters, words) in [(103, 3), (78, 2), (49, 2)] {
    tab.click("Lacier")
    expect on_card(tab) == "{letters}: {words} of 4 words · reach 8 · 54 points"
  }

  expect tab.is_disabled("Lacier")
  tab.click("Fuller")
  expect on_card(tab) == "78: 2 of 4 words · reach 8 · 54 points"
}

test "the card and the score follow the tick boxes, and the last word stays ticked" {
  tab = open_card()
  for (word, card, points) in [
    ("ice", without_ice, "14 | 40 | 54"),
    ("winter", "49: 2 of 4 words · reach 8 · 54 points", "14 | 40 | 54"),
    ("snow", "25: 1 of 4 words · reach 4 · 34 points", "14 | 20 | 34"),
    ("winter", "85: 2 of 4 words · reach 6 · 44 points", "14 | 30 | 44"),
  ] {
    switch_words(tab, word)
    expect on_card(tab) == card and shown(tab, "#word-points, #reach-points, #total") == points
    expect tab.is_disabled("Use flake in the lace") == (word == "snow")
    expect tab.count(css(".words input:disabled")) == if word == "snow" { 1 } else { 0 }
  }
}

test "rubbing out, Set all aside and Use all stay at Trace" {
  tab = open_card()
  for is_tracing in [false, true] {
    if is_tracing { tab.click("Trace more words") }
    for label in ["Rub out snow", "Set all aside", "Use all"] {
      expect tab.is_visible(label) == is_tracing
    }
  }
}

test "an adjusted card keeps its wording and colors, after a reload and in other tabs" {
  tab = open_card()
  earlier = open_tab("/")
  tab.type("Greeting", "Hello")
  tab.click("Cranberry")
  switch_words(tab, "flake")
  tab.reload()
  for viewer in [tab, earlier, open_tab("/")] {
    expect on_card(viewer) == without_flake
      and shown(viewer, "#wording text:first-child") == "Hello"
    expect viewer.attribute(css("stop:first-child"), "stop-color") == "#b02a42"
  }

  tab.click("Trace more words")
  expect shown(tab, "#cell-count") == "108 of 145 cells" and shown(tab, ".aside b") == "FLAKE"
}

test "a tick box that would leave the card in pieces gets the warning first" {
  tab = open_card()
  saved = tab.stored(:local, "snowflake")
  switch_words(tab, "winter")
  expect tab.is_visible("It would fall into 7 pieces") and on_card(tab) == uncut
  if each(true, false) { tab.click("Not yet") } else { tab.press("escape") }
  expect on_card(tab) == uncut and ticked_words(tab) == "SNOW FLAKE WINTER ICE"
  expect tab.stored(:local, "snowflake") == saved

  switch_words(tab, "winter")
  tab.click("Snip anyway")
  expect on_card(tab) == without_winter and ticked_words(tab) == "SNOW FLAKE ICE"
  tab.reload()
  expect on_card(tab) == without_winter
}

test "a card that's in pieces gets a new warning for other pieces, and none for being mended" {
  tab = open_card()
  switch_words(tab, "winter")
  tab.click("Snip anyway")
  switch_words(tab, "flake")
  expect tab.is_visible("It would fall into 12 pieces")
  for button in ["Not yet", "Fuller"] { tab.click(button) }
  expect tab.count(role(:dialog)) == 0 and on_card(tab) == without_ice
}

test "another tab's adjustment takes away the warning" {
  tab = open_card()
  switch_words(tab, "winter")
  expect tab.is_visible("Snip anyway")
  switch_words(open_tab("/"), "ice")
  expect not tab.is_visible("Snip anyway") and on_card(tab) == without_ice
  expect ticked_words(tab) == "SNOW FLAKE WINTER"
}

// The save has SNOW and FLAKE, with a dot before the trail of one that's set aside.
fn miss_save(tab: BrowserTab, trails: Str, stage: Str) {
  saved = "\{\"paper\":\"snowflakewinterice-{trails}\",\"stage\":\"{stage}\"}"
  tab.store(:local, "snowflake", saved, is_heard: false)
}

test "a yes doesn't cut over a save that this tab missed while it was asking" {
  tab = open_card()
  switch_words(tab, "winter")
  miss_save(tab, "iaibicid-ieifigihii", "snipped")
  tab.click("Snip anyway")
  expect on_card(tab) == "49: 2 words · reach 8 · 46 points" and tab.is_disabled("Undo")
}

test "a word stays ticked if a missed save has made it the card's last" {
  tab = open_card()
  miss_save(tab, ".iaibicid-ieifigihii", "snipped")
  switch_words(tab, "flake")
  expect on_card(tab) == "25: 1 of 2 words · reach 4 · 26 points" and ticked_words(tab) == "FLAKE"
}

test "a tab that missed a return to Trace catches up, and cuts nothing" {
  tab = open_card()
  miss_save(tab, "iaibicid-ieifigihii", "unfolded")
  switch_words(tab, "snow")
  expect tab.count(css("#card")) == 0 and ticked_words(tab) == "SNOW FLAKE"
}

test "a lace that's changed while tracing has to be snipped, even if a missed save made a card" {
  tab = open_with_four_words()
  miss_save(tab, "iaibicid-ieifigihii", "snipped")
  switch_words(tab, "snow")
  expect tab.count(css("#card")) == 0 and ticked_words(tab) == "FLAKE"
}
