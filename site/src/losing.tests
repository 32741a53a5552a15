// The notice of the words that new letters have cost.
import random
import test_tabs { BrowserTab, css, open_tab }
import ./playing { open_unfolded, shown, type_words }
import ./progress
import ./save_helpers { stored_paper }

with test_tabs

test "a new letter costs the words that used the old one, until it's undone" {
  tab = open_unfolded()
  type_words(tab, "snow flake area")
  tab.click("Letter")
  expect shown(tab, "#lost") == ""
  tab.click(css("#slot-6"))
  tab.press("u")
  expect shown(tab, "#lost")
    == "You lost 2 words: FLAKE, AREA. Undo brings back the old letters and words."
  tab.click("Undo")
  expect shown(tab, "#lost") == ""
  tab.click("Redo")
  tab.click("Trace")
  expect shown(tab, ".words b") == "SNOW" and shown(tab, "#total") == "2"
}

test "a word that Undo took back isn't said to be one that Undo would bring back" {
  tab = open_unfolded()
  type_words(tab, "snow flake area")
  for button in ["Letter", "Undo"] { tab.click(button) }
  expect shown(tab, "#lost") == ""
}

test "a word that Undo brought back is named if a new letter costs it" {
  tab = open_unfolded()
  type_words(tab, "snow")
  for button in ["Rub out snow", "Letter", "Undo"] { tab.click(button) }
  tab.press("q")
  expect shown(tab, "#lost") == "You lost 1 word: SNOW. Undo brings back the old letters and words."
}

test "the notice of lost words goes when the sheet is folded again, or another tab ends Undo" {
  tab = open_unfolded()
  type_words(tab, "snow flake area winter elf")
  for button in ["Letter", "Blank wedge", "Wipe", "Letter"] { tab.click(button) }
  expect shown(tab, "#lost").starts_with("You lost 5 words: SNOW, FLAKE, AREA, WINTER… Undo")
  other = if each(true, false) { tab } else { open_tab("/") }
  for button in ["Trace", "Letter"] { other.click(button) }
  expect shown(tab, "#lost") == ""
}

// The random games below use these words. There are few enough that the notice names them all.
const traced = ["SNOW", "FLAKE", "AREA", "WINTER"]

fn saved_words(tab: BrowserTab) -> List<Text> {
  progress.paper_in(stored_paper(tab)).words.map(word => word.text.upper_ascii())
}

fn named_words(tab: BrowserTab) -> List<Text> {
  notice = shown(tab, "#lost")
  traced.filter(word => notice.contains(word)).map(word => Text(word))
}

// Follows the notice's advice until it goes, and then redoes all that.
fn expect_undo_to_mend(tab: BrowserTab) {
  (kept, named) = (saved_words(tab), named_words(tab))
  expect not named.any(word => kept.has(word))
  var presses = 0
  while shown(tab, "#lost") != "" {
    tab.click("Undo")
    presses += 1
  }

  expect saved_words(tab).sorted() == (kept + named).sorted()
  for _ in 0..presses { tab.click("Redo") }
}

// This leaves AREA rubbed out, for Undo to bring back.
fn trace_and_fold(tab: BrowserTab) {
  tab.click("Trace")
  type_words(tab, traced.join(" ").lower_ascii())
  if saved_words(tab).has("AREA") { tab.click("Rub out area") }
  tab.click("Letter")
}

fn change_letters(tab: BrowserTab, edit chance: random.Rng) {
  before = saved_words(tab)
  if chance.below(4) == 0 {
    tab.click(["Blank wedge", "Other letters"][chance.below(2)])
    if not before.is_empty() or tab.is_visible("Wipe your own letters?") { tab.click("Wipe") }
  } else {
    tab.click(css("#slot-{chance.below(18)}"))
    tab.press(["q", "backspace"][chance.below(2)])
  }

  accounted_for = saved_words(tab) + named_words(tab)
  expect before.all(word => accounted_for.has(word))
}

test "each word that a letter costs is named, and Undo brings back just those that are named" {
  set_time_limit(120s)
  var chance = random.new(each(1, 2, 3))
  tab = open_tab("/")
  trace_and_fold(tab)
  var notices = 0
  for _ in 0..40 {
    match chance.below(8) {
      0..=2 => change_letters(tab, edit chance)
      3..=5 => tab.press("ctrl+z")
      6 => tab.press("ctrl+shift+z")
      else => trace_and_fold(tab)
    }

    if shown(tab, "#lost") != "" { notices += 1 }
    expect_undo_to_mend(tab)
  }

  expect notices > 0
}
