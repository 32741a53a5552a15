// Keeping tabs in step. One that's frozen, or kept for the Back button, doesn't hear what the
// others save. asking.tests has the saves that come while a question is up.
import test_tabs { BrowserTab, open_tab }
import ./helpers { written }
import ./playing { open_unfolded, shown, type_words }
import ./progress { Stage }
import ./save_helpers { miss_save, save_of, store_text, stored_text }

with test_tabs

test "two tabs share one paper, and neither can undo the other's word" {
  first = open_unfolded()
  type_words(first, "snow")
  second = open_tab("/")
  type_words(second, "flake")
  expect first.is_disabled("Undo")
  type_words(first, "area")
  expect shown(second, ".words b") == "AREA | FLAKE | SNOW"
}

test "a tab that was asleep keeps the word that another tab found meanwhile" {
  tab = open_unfolded()
  miss_save(tab, written("flake"), :unfolded)
  type_words(tab, "snow")
  expect shown(tab, ".words b") == "SNOW | FLAKE"
}

// These are all the ways to change a paper or its wording, with the step that each is on.
table Move | step: Str | stage: Stage {
  write    | "Letter"  | :folded
  erase    | "Letter"  | :folded
  blank    | "Letter"  | :folded
  trace    | "Trace"   | :unfolded
  rub_out  | "Trace"   | :unfolded
  switch   | "Trace"   | :unfolded
  set_all  | "Trace"   | :unfolded
  undo     | "Trace"   | :unfolded
  redo     | "Trace"   | :unfolded
  adjust   | "Snip"    | :snipped
  greet    | "Snip"    | :snipped
  sign     | "Snip"    | :snipped
  recolor  | "Snip"    | :snipped
}

fn make(move: Move, tab: BrowserTab) {
  match move {
    :write => tab.press("q")
    :erase => tab.click("Erase")
    :blank => for button in ["Blank wedge", "Wipe"] { tab.click(button) }
    :trace => type_words(tab, "winter")
    :rub_out => tab.click("Rub out flake")
    :switch | :adjust => playing.switch_words(tab, "flake")
    :set_all => tab.click("Set all aside")
    :undo => tab.press("ctrl+z")
    :redo => tab.press("ctrl+shift+z")
    :greet => tab.type("Greeting", "H")
    :sign => tab.type("Signed", "J")
    :recolor => tab.click("Spruce")
  }
}

// What's saved after the move, and after Undo, when another tab has put AREA in place of LEE and
// changed the wording.
fn saved_after(move: Move, is_heard: Bool) -> List<Text> {
  tab = open_tab("/", browser: "{is_heard}")
  tab.click("Trace")
  type_words(tab, "flake lee snow")
  for button in ["Undo", move.step] { tab.click(button) }

  look = `"look":{"greeting":"Noel","signature":"Ada","colors":"cranberry"}`
  store_text(tab, save_of(written("flake area"), move.stage, more: look), is_heard: is_heard)
  make(move, tab)
  moved = stored_text(tab)
  tab.press_in("Letter", "ctrl+z")
  [moved, stored_text(tab)]
}

test "a tab that missed a save goes on from it, just as one that heard it does" {
  set_time_limit(120s)
  move = Move.all[each(0..Move.all.size)]
  expect saved_after(move, is_heard: false) == saved_after(move, is_heard: true)
}
