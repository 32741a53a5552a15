// The notice of lost words, through random changes to the folded wedge.
import random
import test_tabs { BrowserTab, css, open_tab }
import ./playing { shown, type_words }
import ./progress
import ./save_helpers { stored_paper }

with test_tabs

// There are few enough of these that the notice names them all.
const traced = ["SNOW", "FLAKE", "AREA", "WINTER"]

fn saved_words(tab: BrowserTab) -> List<Text> {
  progress.paper_in(stored_paper(tab)).words.map(word => word.text.upper_ascii())
}

fn named_words(tab: BrowserTab) -> List<Text> {
  notice = shown(tab, "#lost")
  traced.filter(word => notice.contains(word)).map(word => Text(word))
}

// Follows the notice's advice until it goes, and then redoes all that.
fn expect_undo_to_mend(tab: BrowserTab) {
  (kept, named) = (saved_words(tab), named_words(tab))
  expect not named.any(word => kept.has(word))
  var presses = 0
  while shown(tab, "#lost") != "" {
    tab.click("Undo")
    presses += 1
  }

  expect saved_words(tab).sorted() == (kept + named).sorted()
  for _ in 0..presses { tab.click("Redo") }
}

// This leaves AREA rubbed out, for Undo to bring back.
fn trace_and_fold(tab: BrowserTab) {
  tab.click("Trace")
  type_words(tab, traced.join(" ").lower_ascii())
  if saved_words(tab).has("AREA") { tab.click("Rub out area") }
  tab.click("Letter")
}

fn change_letters(tab: BrowserTab, edit chance: random.Rng) {
  before = saved_words(tab)
  if chance.below(4) == 0 {
    tab.click(["Blank wedge", "Other letters"][chance.below(2)])
    if not before.is_empty() or tab.is_visible("Wipe your own letters?") { tab.click("Wipe") }
  } else {
    tab.click(css("#slot-{chance.below(18)}"))
    tab.press(["q", "backspace"][chance.below(2)])
  }

  accounted_for = saved_words(tab) + named_words(tab)
  expect before.all(word => accounted_for.has(word))
}

test "each word that a letter costs is named, and Undo brings back just those that are named" {
  set_time_limit(120s)
  var chance = random.new(each(1, 2, 3))
  tab = open_tab("/")
  trace_and_fold(tab)
  var notices = 0
  for _ in 0..40 {
    match chance.below(8) {
      0..=2 => change_letters(tab, edit chance)
      3..=5 => tab.press("ctrl+z")
      6 => tab.press("ctrl+shift+z")
      else => trace_and_fold(tab)
    }

    if shown(tab, "#lost") != "" { notices += 1 }
    expect_undo_to_mend(tab)
  }

  expect notices > 0
}
