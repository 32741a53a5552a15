import test_tabs { css, open_tab }
import ./helpers { area, at, snow, trail_through }
import ./playing { open_unfolded, shown, start_drag, tap }
import ./save_helpers { open_with_paper }

with test_tabs

const invitation = "Drag across a word, tap its letters in turn, or type it."
const hides_only_too = "_______ot_________"

test "a drag lights its cells and their copies, and letting go keeps the word" {
  tab = open_unfolded()
  start_drag(tab, [at(0, -8), at(0, -5)])
  expect shown(tab, "#spelled") == "SNOW"
  expect tab.count(css(".tile.lit")) == 4 and tab.count(css(".tile.mirrored")) == 20
  expect tab.attribute(css(".trail"), "d") == "M0.0 -277.1L0.0 -242.5L0.0 -207.8L0.0 -173.2"
  tab.pointer_up()
  expect shown(tab, "#remark") == "SNOW scores 2."
  expect tab.count(css(".tile.loose")) == 24 and tab.count(css(".tile.lit")) == 0
}

test "a word can be tapped out across a fold" {
  tab = open_unfolded()
  tap(tab, area().cells)
  expect shown(tab, ".word-bar .primary") == "Keep +4"
  if each(true, false) { tab.click("Keep word") } else { tap(tab, [at(2, -2)]) }
  expect shown(tab, "#remark") == "AREA scores 4, with 1 mirrored letter."
}

test "points are offered only for a word that would score" {
  tab = open_unfolded()
  playing.type_keys(tab, "snow")
  expect shown(tab, ".word-bar .primary") == "Keep +2"
  tab.press("z")
  expect shown(tab, "[aria-label='Keep word']") == "Keep"
  for key in ["backspace", "enter"] { tab.press(key) }
  playing.type_keys(tab, "snow")
  expect shown(tab, "[aria-label='Keep word']") == "Keep"
}

test "a word can't come back to the cell that it began on" {
  tab = open_unfolded()
  start_drag(tab, [at(0, -2), at(1, -2), at(1, -3), at(0, -2)])
  expect shown(tab, "#spelled") == "ARE"
}

test "each kind of mistake is explained, and keeps no paper" {
  tab = open_unfolded()
  playing.drag(tab, trail_through([(0, -7), (0, -6)]))
  expect shown(tab, "#remark") == "A word needs at least 3 letters."
  playing.drag(tab, trail_through([(0, -5), (0, -4), (0, -3)]))
  expect shown(tab, "#remark") == "WFL isn't in the word list."
  playing.drag(tab, snow())
  playing.drag(tab, trail_through([(0, 8), (0, 7), (0, 6), (1, 6)]))
  expect shown(tab, "#remark") == "You have SNOW already, and a word scores only once."
  expect tab.count(css(".tile.loose")) == 24
}

test "a blank cell can't be traced" {
  tab = open_tab("/")
  tab.click("Erase")
  tab.click("Unfold the sheet")
  tap(tab, [at(0, -8)])
  expect shown(tab, "#remark") == "That cell is blank. Fold the sheet to letter it."
  start_drag(tab, [at(0, -6), at(0, -8)])
  expect shown(tab, "#spelled") == "ON"
}

test "a second finger doesn't disturb the first" {
  tab = open_unfolded()
  tab.finger_down(css("#sheet"), 0.0, -277.0)
  tab.finger_down(css("#sheet"), 0.0, 100.0, finger: 2)
  tab.finger_move(css("#sheet"), 0.0, 170.0, finger: 2)
  tab.finger_up(finger: 2)
  tab.finger_move(css("#sheet"), 0.0, -173.0)
  tab.finger_up()
  expect shown(tab, "#remark") == "SNOW scores 2."
}

test "folding the sheet drops a half-traced word" {
  tab = open_unfolded()
  tap(tab, snow().cells[..2])
  expect shown(tab, "#spelled") == "SN"
  tab.click("Letter")
  tab.click("Trace")
  expect shown(tab, "#spelled") == ""
}

test "typing traces a word, and a slip can be taken back" {
  tab = open_unfolded()
  playing.type_keys(tab, "winz")
  expect shown(tab, "#spelled") == "WINZ" and shown(tab, "#spelled s") == "Z"
  expect shown(tab, "#remark") == "No word on this sheet starts with WINZ."
  for key in ["backspace", "c", "backspace", "t", "e", "r", "enter"] { tab.press(key) }
  expect shown(tab, "#remark") == "WINTER scores 7."
  for key in ["s", "escape", "enter"] { tab.press(key) }
  expect shown(tab, "#spelled") == "" and shown(tab, ".words b") == "WINTER"
}

test "clearing the trail drops all that was typed, and no word that was kept" {
  tab = open_unfolded()
  playing.type_words(tab, "flake")
  playing.type_keys(tab, "snowz")
  expect tab.count(css(".tile.lit")) == 4 and tab.is_visible("Keep word")
  tab.click("Clear the trail")
  expect tab.count(css(".tile.lit")) == 0 and not tab.is_visible("Keep word")
  expect shown(tab, "#total") == "24" and shown(tab, "#remark") == invitation
}

test "the arrows and the space bar choose a word's cells exactly" {
  tab = open_unfolded()
  tab.focus(css("#sheet"))
  for key in "up up space right space right space down space".words() { tab.press(key) }
  expect tab.attribute(css("#sheet"), "aria-activedescendant") == "cell_2_-2"
  tab.press("enter")
  expect shown(tab, ".words b") == "AREA"
}

test "a typed word that isn't on the sheet doesn't turn into one that is" {
  tab = open_unfolded()
  playing.type_words(tab, "snowy tree")
  expect shown(tab, "#remark") == "No word on this sheet starts with TR."
  expect shown(tab, "#found") == "0 of 52 found"
}

test "a hint gives away a letter at a time, and goes when its word is found" {
  tab = open_unfolded()
  for _ in 0..2 { tab.click("Hint") }
  expect shown(tab, "#remark") == "Start from the green ring: S N · · · · · · ·"
  expect tab.count(css(".hinted")) == 2
  for _ in 0..9 { tab.click("Hint") }
  expect tab.count(css(".hinted")) == 9
  playing.type_words(tab, "snowflake")
  expect tab.count(css(".hinted")) == 0
}

test "a hint doesn't outlast its letters" {
  tab = open_unfolded()
  for button in ["Hint", "Letter", "Blank wedge", "Trace", "Hint"] { tab.click(button) }
  expect tab.count(css(".hinted")) == 0
  expect shown(tab, "#remark") == "There are no more words on this sheet."
}

test "the page stops saying that there are no more words once one is rubbed out" {
  tab = open_with_paper(hides_only_too)
  playing.type_words(tab, "too")
  tab.click("Hint")
  expect shown(tab, "#remark") == "There are no more words on this sheet."
  tab.click("Rub out too")
  expect shown(tab, "#remark") == invitation
}

type Prompt = praise | repeat | no_more | hint

test "no remark about the words outlasts a change to them" {
  tab = open_with_paper(hides_only_too)
  playing.type_words(tab, "too")
  prompt = each(Prompt.praise, Prompt.repeat, Prompt.no_more, Prompt.hint)
  if prompt == :repeat { playing.type_words(tab, "too") }
  if prompt == :hint { tab.click("Undo") }
  if prompt is :no_more | :hint { tab.click("Hint") }
  expect shown(tab, "#remark") != invitation
  if each(true, false) {
    tab.click(if prompt == :hint { "Redo" } else { "Undo" })
  } else if prompt == :hint {
    playing.type_words(open_tab("/"), "too")
  } else {
    open_tab("/").click("Rub out too")
  }

  expect shown(tab, "#remark") == invitation
}

test "a drag that ends off the sheet still ends" {
  tab = open_unfolded()
  start_drag(tab, [at(0, -5), at(0, -7)])
  tab.point_at(css("#sheet"), 300.0, -242.0)
  tab.pointer_up()
  playing.point_at(tab, at(0, 0))
  expect shown(tab, ".words b") == "WON" and shown(tab, "#spelled") == ""
}

test "Escape abandons a drag" {
  tab = open_unfolded()
  start_drag(tab, snow().cells)
  tab.press("escape")
  playing.point_at(tab, at(0, 0))
  tab.pointer_up()
  expect shown(tab, "#found") == "0 of 52 found" and shown(tab, "#spelled") == ""
}

test "each letter is drawn on its own cell" {
  tab = open_unfolded()
  spine = tab.texts(css("#sheet text[x='0']")).sorted().join("")
  expect spine == "AAEFFKKLLNNOOSSWW"
  expect shown(tab, "#sheet text[x='-240']") == "S | S"
  expect shown(tab, "#sheet text[x='60'][y='0']") == "R"
}

test "a drag that the browser cancels keeps no word" {
  tab = open_unfolded()
  tab.finger_down(css("#sheet"), 0.0, -277.0)
  tab.finger_move(css("#sheet"), 0.0, -173.0)
  expect shown(tab, "#spelled") == "SNOW"
  tab.cancel_touch()
  expect shown(tab, "#found") == "0 of 52 found" and shown(tab, "#spelled") == ""
}
