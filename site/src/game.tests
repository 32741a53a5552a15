import test_tabs { css }
import ./playing { open_unfolded, shown, type_words }

with test_tabs

test "a new letter costs the words that used the old one, until it's undone" {
  tab = open_unfolded()
  type_words(tab, "snow flake area")
  tab.click("Letter")
  expect shown(tab, "#lost") == ""
  tab.click(css("#slot-6"))
  tab.press("u")
  expect shown(tab, "#lost")
    == "You lost 2 words: FLAKE, AREA. Undo brings back the old letters and words."
  tab.click("Undo")
  expect shown(tab, "#lost") == ""
  tab.click("Redo")
  tab.click("Trace")
  expect shown(tab, ".words b") == "SNOW" and shown(tab, "#total") == "2"
}

test "undo and redo have their usual keys, and stop at each end" {
  tab = open_unfolded()
  type_words(tab, "snow")
  for _ in 0..2 { tab.press("ctrl+z") }
  expect shown(tab, "#found") == "0 of 49 found" and tab.is_disabled("Undo")
  tab.press("ctrl+shift+z")
  expect shown(tab, ".words b") == "SNOW" and tab.is_disabled("Redo")
}

test "undo can't break a finished snowflake without the warning" {
  tab = open_unfolded()
  type_words(tab, "snow flake")
  tab.click("Snip")
  expect tab.count(css("#card")) == 1
  tab.click("Undo")
  expect tab.count(css("#card")) == 0 and shown(tab, ".words b") == "SNOW"
}
