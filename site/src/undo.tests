// Undo and Redo, on the sheet and at the card.
import test_tabs { css }
import ./card_helpers { on_card, open_card, uncut, without_ice, without_winter }
import ./playing { open_unfolded, open_with_four_words, shown, switch_words, type_words }

with test_tabs

test "undo and redo have their usual keys, and stop at each end" {
  tab = open_unfolded()
  type_words(tab, "snow")
  for _ in 0..2 { tab.press("ctrl+z") }
  expect shown(tab, "#found") == "0 of 52 found" and tab.is_disabled("Undo")
  expect shown(tab, "#remark") == "Drag across a word, tap its letters in turn, or type it."
  tab.press("ctrl+shift+z")
  expect shown(tab, ".words b") == "SNOW" and tab.is_disabled("Redo")
}

test "undo brings back the words after the whole wedge is replaced" {
  tab = open_unfolded()
  type_words(tab, "snow flake")
  for button in ["Letter", each("Blank wedge", "Other letters"), "Wipe", "Trace"] {
    tab.click(button)
  }

  expect shown(tab, ".words b") == ""
  tab.click("Undo")
  expect shown(tab, ".words b") == "FLAKE | SNOW"
}

test "undo can't break a finished snowflake without the warning" {
  tab = open_unfolded()
  type_words(tab, "snow flake")
  tab.click("Snip")
  expect tab.count(css("#card")) == 1
  tab.click("Undo")
  expect tab.count(css("#card")) == 0 and shown(tab, ".words b") == "SNOW"
}

test "Undo and Redo stay at the card for a choice of lace, and leave it for a found word" {
  tab = open_card()
  switch_words(tab, "ice")
  for (button, card) in [("Undo", uncut), ("Redo", without_ice), ("Undo", uncut)] {
    tab.click(button)
    expect on_card(tab) == card
  }

  tab.click("Undo")
  expect tab.attribute("Trace", "aria-current") == "step" and tab.count(css("#card")) == 0
  expect shown(tab, "#found, #total") == "3 of 52 found | 53"

  // A choice that's redone at Trace is made while tracing.
  for _ in 0..2 { tab.click("Redo") }
  expect tab.count(css("#card")) == 0 and shown(tab, "#cell-count") == "103 of 145 cells"
}

test "undoing to an empty lace, or to other letters, goes to Trace" {
  tab = open_with_four_words()
  is_emptied = each(true, false)
  if is_emptied {
    for button in ["Set all aside", "Use all"] { tab.click(button) }
  } else {
    // This is the C of ICE, which is the only word to need it.
    for button in ["Rub out ice", "Letter"] { tab.click(button) }
    tab.click(css("#slot-16"))
    tab.press("z")
  }

  for button in ["Snip", "Undo"] { tab.click(button) }
  expect tab.count(css("#card")) == 0
  expect shown(tab, "#cell-count") == "{if is_emptied { 0 } else { 103 }} of 145 cells"
}

test "undoing a switch from the card doesn't show pieces without the warning" {
  tab = open_with_four_words()
  switch_words(tab, "winter winter")
  tab.click("Snip")
  expect tab.count(css("#card")) == 1
  tab.click("Undo")
  expect tab.is_visible("It would fall into 7 pieces")
    and tab.count(css("#lace-letters text")) == 133
  tab.click("Snip anyway")
  expect tab.count(css("#lace-letters text")) == 79
}

test "a warning that's declined leaves Undo and Redo where they were" {
  tab = open_card()
  switch_words(tab, "winter")
  for button in ["Snip anyway", "Fuller", "Undo", "Not yet"] { tab.click(button) }
  expect on_card(tab) == without_ice and tab.is_disabled("Redo")
  for button in ["Undo", "Snip anyway"] { tab.click(button) }
  expect on_card(tab) == without_winter
  for button in ["Undo", "Redo", "Not yet"] { tab.click(button) }
  switch_words(tab, "winter")
  tab.click("Not yet")
  expect on_card(tab) == uncut
  for button in ["Redo", "Snip anyway", "Redo"] { tab.click(button) }
  expect on_card(tab) == without_ice and tab.is_disabled("Redo")
}
