import test_tabs { css, open_blank_tab, open_tab }
import ./helpers { written }
import ./playing { open_unfolded, shown, type_words }
import ./progress { Stage }
import ./save_helpers { miss_save, open_with_paper, open_with_text, save_of, store_text }

with test_tabs

test "a new letter costs the words that used the old one, until it's undone" {
  tab = open_unfolded()
  type_words(tab, "snow flake area")
  tab.click("Letter")
  expect shown(tab, "#lost") == ""
  tab.click(css("#slot-6"))
  tab.press("u")
  expect shown(tab, "#lost")
    == "You lost 2 words: FLAKE, AREA. Undo brings back the old letters and words."
  tab.click("Undo")
  expect shown(tab, "#lost") == ""
  tab.click("Redo")
  tab.click("Trace")
  expect shown(tab, ".words b") == "SNOW" and shown(tab, "#total") == "2"
}

test "a word that Undo took back isn't said to be one that Undo would bring back" {
  tab = open_unfolded()
  type_words(tab, "snow flake area")
  for button in ["Letter", "Undo"] { tab.click(button) }
  expect shown(tab, "#lost") == ""
}

test "a word that Undo brought back is named if a new letter costs it" {
  tab = open_unfolded()
  type_words(tab, "snow")
  for button in ["Rub out snow", "Letter", "Undo"] { tab.click(button) }
  tab.press("q")
  expect shown(tab, "#lost") == "You lost 1 word: SNOW. Undo brings back the old letters and words."
}

test "the notice of lost words goes when the sheet is folded again, or another tab ends Undo" {
  tab = open_unfolded()
  type_words(tab, "snow flake area winter elf")
  for button in ["Letter", "Blank wedge", "Wipe", "Letter"] { tab.click(button) }
  expect shown(tab, "#lost").starts_with("You lost 5 words: SNOW, FLAKE, AREA, WINTER… Undo")
  other = if each(true, false) { tab } else { open_tab("/") }
  for button in ["Trace", "Letter"] { other.click(button) }
  expect shown(tab, "#lost") == ""
}

test "undo brings back the words after the whole wedge is replaced" {
  tab = open_unfolded()
  type_words(tab, "snow flake")
  for button in ["Letter", each("Blank wedge", "Other letters"), "Wipe", "Trace"] {
    tab.click(button)
  }

  expect shown(tab, ".words b") == ""
  tab.click("Undo")
  expect shown(tab, ".words b") == "FLAKE | SNOW"
}

test "undo and redo have their usual keys, and stop at each end" {
  tab = open_unfolded()
  type_words(tab, "snow")
  for _ in 0..2 { tab.press("ctrl+z") }
  expect shown(tab, "#found") == "0 of 52 found" and tab.is_disabled("Undo")
  expect shown(tab, "#remark") == "Drag across a word, tap its letters in turn, or type it."
  tab.press("ctrl+shift+z")
  expect shown(tab, ".words b") == "SNOW" and tab.is_disabled("Redo")
}

test "undo can't break a finished snowflake without the warning" {
  tab = open_unfolded()
  type_words(tab, "snow flake")
  tab.click("Snip")
  expect tab.count(css("#card")) == 1
  tab.click("Undo")
  expect tab.count(css("#card")) == 0 and shown(tab, ".words b") == "SNOW"
}

test "a reload keeps the letters, the words and the card" {
  tab = open_unfolded()
  type_words(tab, "snow flake")
  tab.reload()
  expect shown(tab, ".words b") == "FLAKE | SNOW"
  tab.click("Snip")
  tab.type("Signed", "Ada")
  tab.reload()
  expect shown(tab, "#wording text")
    == "Warm winter wishes | Ada | FLAKE · SNOW | 2 words · reach 8 · 46 points"
}

test "two tabs share one paper, and neither can undo the other's word" {
  first = open_unfolded()
  type_words(first, "snow")
  second = open_tab("/")
  type_words(second, "flake")
  expect first.is_disabled("Undo")
  type_words(first, "area")
  expect shown(second, ".words b") == "AREA | FLAKE | SNOW"
}

test "a tab that was asleep keeps the word that another tab found meanwhile" {
  tab = open_unfolded()
  miss_save(tab, written("flake"), :unfolded)
  type_words(tab, "snow")
  expect shown(tab, ".words b") == "SNOW | FLAKE"
}

test "a warning goes if another tab changes the snowflake that it was about" {
  first = open_unfolded()
  type_words(first, "snow")
  first.click("Snip")
  expect first.is_visible("Snip anyway")
  open_tab("/").click("Rub out snow")
  expect not first.is_visible("Snip anyway")
}

test "a saved card that has lost the word that joined it needs the warning" {
  // FLAKE's last cell is wrong, so it's left out, as it would be if it were dropped from the list.
  damaged = "{written("snow")}-ieifigihjh"
  tab = open_with_text(save_of(damaged, :snipped, more: each("", "\"cut\":\"{damaged}\"")))
  expect tab.count(css("#card")) == 0 and shown(tab, ".words b") == "SNOW"
  tab.click("Snip")
  expect tab.is_visible("It would fall into 6 pieces")
  tab.click("Snip anyway")
  tab.reload()
  expect shown(tab, "#wording text:last-child") == "1 word · 6 pieces · 2 points"
}

test "a saved word that's no longer listed doesn't go without a notice" {
  // SNO stands for a word that the list had when it was traced.
  tab = open_with_paper(written("sno flake"), stage: Stage.all[each(0..Stage.all.size)])
  expect shown(tab, "#unread").starts_with("Part of your saved snowflake couldn't be read")
  tab.click("Trace")
  type_words(tab, "snow")
  expect shown(tab, "#unread") == ""
}

// Each is some saved text, and whether all of it can be read. They're written out, since people's
// browsers hold this form. `iaibicid` is SNOW and `ieifigihii` is FLAKE, and the shorter trails are
// those cut off.
const saves: List<(Text?, Bool)> = [
  (none, true),
  (`{"stage":"unfolded"}`, true),
  (`{"paper":"__________________"}`, true),
  (`{"paper":"snowflakewinterice-iaibicid-ieifigihii"}`, true),
  (`{"paper":"snowflakewinterice-iaibicid-ieifig"}`, false),
  (`{"paper":"snowflakewinterice-iaibicid-zz-ieifigihii"}`, false),
  (`{"paper":"snowflakewinterice-iaibic"}`, false),
  (`{"paper":"snowflakewinteric3"}`, false),
  (`{"paper":"snowflake-iaibicid"}`, false),
  (`{"paper":"snowflakewinterice-iaibicid","look":{"colors":"plum"}}`, false),
  ("nonsense", false),
]

test "there's a notice just when some of what was saved can't be read" {
  (text, is_readable) = saves[each(0..saves.size)]
  tab = open_with_text(text)
  expect shown(tab, "#unread").is_empty() == is_readable
}

test "a whole card that was saved before cuts were recorded is still a card" {
  // Its one word is FLAKE.
  tab = open_with_text(`{"paper":"snowflakewinterice-ieifigihii","stage":"snipped"}`)
  expect shown(tab, "#wording text:last-child") == "1 word · reach 4 · 24 points"
}

test "keys can't change the paper behind the warning" {
  tab = open_unfolded()
  type_words(tab, "snow area")
  tab.click(each("Letter", "Trace"))
  tab.click("Snip")
  for key in ["y", "backspace", "ctrl+z"] { tab.press(key) }
  tab.click("Snip anyway")
  expect shown(tab, "#wording text:last-child") == "2 words · 7 pieces · 6 points"
}

test "the game plays on when it can't save, or can't read what was saved" {
  tab = open_blank_tab()
  store_text(tab, each("nonsense", save_of("?", :snipped)))
  tab.set_storage_full(true)
  tab.visit("/")
  expect tab.count(css("#card")) == 0
  tab.click("Trace")
  type_words(tab, "snow flake")
  expect shown(tab, "#total") == "46"
}

test "once storage is full, looking for another tab's work doesn't bring back the last save" {
  tab = open_unfolded()
  type_words(tab, "snow")
  tab.set_storage_full(true)
  type_words(tab, "flake area winter")
  tab.click("Undo")
  expect shown(tab, ".words b") == "AREA | FLAKE | SNOW"
}
