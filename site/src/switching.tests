// Setting words aside, and putting them back in the lace.
import test_tabs { css, open_blank_tab }
import ./helpers { written }
import ./playing {
  cells_left, open_with_four_words, points, shown, switch_words, ticked_words, type_keys,
  type_words,
}
import ./save_helpers { miss_save, open_with_paper }

with test_tabs

test "a word that's set aside holds no paper, but is still found" {
  tab = open_with_four_words()
  expect cells_left(tab) == 133 and ticked_words(tab) == "SNOW FLAKE WINTER ICE"
  switch_words(tab, "winter ice")
  expect cells_left(tab) == 49 and ticked_words(tab) == "SNOW FLAKE"
  expect shown(tab, ".tally dd") == "14 | 4 of 52 found | 40 | 8 steps × 5 | 54 | Flurry"
  expect shown(tab, ".aside b, .aside small") == "ICE | 1 | WINTER | 7"
  type_words(tab, "winter")
  expect shown(tab, "#remark") == "You have WINTER already, and a word scores only once."
  tab.reload()
  expect cells_left(tab) == 49 and ticked_words(tab) == "SNOW FLAKE"
  expect shown(tab, "#unread") == ""
}

test "a word is switched by pointer, touch or keyboard, and the keys still work from there" {
  tab = open_blank_tab()
  tab.add_touch_screen()
  tab.visit("/")
  tab.click("Trace")
  type_words(tab, "snow flake")
  match each(0..3) {
    0 => tab.click(css(".words b", text: "SNOW"))
    1 => tab.tap(css(".words b", text: "SNOW"))
    else => tab.press_in("Use snow in the lace", "space")
  }

  expect ticked_words(tab) == "FLAKE" and shown(tab, ".words b") == "FLAKE | SNOW"
  tab.press_in("Use snow in the lace", "ctrl+z")
  expect ticked_words(tab) == "SNOW FLAKE"
  type_words(tab, "ice")
  expect ticked_words(tab) == "SNOW FLAKE ICE"
}

test "with no word in the lace there's nothing to snip, and the page says why" {
  tab = open_with_four_words()
  switch_words(tab, "snow flake winter ice")
  expect shown(tab, ".tally dd") == "14 | 4 of 52 found | 0 | 0 steps × 5 | 14 | First frost"
  expect tab.is_disabled("Snip it out") and tab.is_disabled("Snip")
  expect shown(tab, "#wholeness") == "Nothing to snip: no word is in the lace."
}

test "a word that's set aside counts before a wipe, and is lost and brought back like any other" {
  tab = open_with_four_words()
  switch_words(tab, "ice")
  for button in ["Letter", "Other letters"] { tab.click(button) }
  expect tab.is_visible("Wipe these letters and your 4 words?")
  tab.click("Cancel")
  tab.click(css("#slot-16"))
  tab.press("z")
  expect shown(tab, "#lost") == "You lost 1 word: ICE. Undo brings back the old letters and words."
  tab.click("Trace")
  expect shown(tab, "#total") == "53"
  tab.click("Undo")
  expect shown(tab, ".aside b") == "ICE" and shown(tab, "#total") == "54" and cells_left(tab) == 103
}

test "a lace that has changed has to be cut again, with its warning" {
  tab = open_with_four_words()
  for button in ["Snip", "Trace"] { tab.click(button) }
  switch_words(tab, "winter")
  tab.reload()
  expect tab.attribute("Trace", "aria-current") == "step"
  tab.click("Snip")
  expect tab.is_visible("It would fall into 7 pieces")
}

test "a typed word's trail goes by the words in the lace alone" {
  tab = open_with_paper("mistletoetinselfir")
  type_words(tab, "mistletoe")
  match each(0..3) {
    0 => {
      type_words(tab, "seer")
      expect shown(tab, ".words small") == "4 | 16" and shown(tab, "#total") == "60"
      return
    }
    1 => {
      switch_words(tab, "mistletoe")
      type_words(tab, "seer")
    }
    else => {
      type_keys(tab, "seer")
      switch_words(tab, "mistletoe")
      tab.click("Keep word")
    }
  }

  expect points(tab) == "18 | 20 | 38"
  expect cells_left(tab) == 36 and shown(tab, "#wholeness") == "It holds together in one piece."
}

test "a switch does what its box showed, even if a missed save has done that already" {
  tab = open_with_four_words()
  miss_save(tab, written(".snow flake"), :unfolded)
  switch_words(tab, each("snow", "ice"))
  expect ticked_words(tab) == "FLAKE" and shown(tab, ".words b") == "FLAKE | SNOW"
}
