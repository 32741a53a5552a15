// The question that "Other letters" and "Blank wedge" ask. What another tab's save does to it is
// in asking.tests.
import test_tabs { BrowserTab, css, open_tab }
import ./helpers { written }
import ./playing { fold_with_three_words, question_asked, shown, wedge_text }
import ./save_helpers { save_of, store_text, stored_text }

with test_tabs

const first_sample = "SNOWFLAKEWINTERICE"
const second_sample = "EVERGREENCAROLSTEA"

fn expect_three_words(tab: BrowserTab) {
  expect wedge_text(tab) == first_sample
  tab.click("Trace")
  expect shown(tab, ".words b") == "WINTER | FLAKE | SNOW" and shown(tab, "#total") == "53"
}

test "someone who has made nothing leafs through the samples with no question" {
  tab = open_tab("/")
  for (button, letters) in [
    ("Other letters", second_sample),
    ("Blank wedge", ""),
    ("Other letters", first_sample),
  ] {
    tab.click(button)
    expect question_asked(tab) == "" and wedge_text(tab) == letters
  }
}

test "declining keeps the letters and the words, through a reload" {
  tab = fold_with_three_words()
  tab.click(each("Other letters", "Blank wedge"))
  expect question_asked(tab) == "Wipe these letters and your 3 words?"
  tab.click("Cancel")
  tab.reload()
  expect_three_words(tab)
}

test "agreeing wipes the hunt, and one Undo brings it back" {
  (button, letters) = each(("Other letters", second_sample), ("Blank wedge", ""))
  tab = fold_with_three_words()
  tab.click(css("#slot-5"))
  for label in [button, "Wipe"] { tab.click(label) }
  expect wedge_text(tab) == letters and tab.is_disabled("Snip")
  expect tab.attribute(css("#wedge"), "aria-activedescendant") == "slot-0"
  tab.click("Undo")
  expect_three_words(tab)
}

test "one letter of the player's own is asked about, and Escape keeps it" {
  tab = open_tab("/")
  tab.press("z")
  expect question_asked(tab) == ""
  tab.click("Other letters")
  expect question_asked(tab) == "Wipe your own letters?"
  tab.press("escape")
  expect question_asked(tab) == "" and wedge_text(tab) == "ZNOWFLAKEWINTERICE"
}

test "a question that's declined leaves Undo, Redo and the chosen cell, whatever keys were hit" {
  tab = fold_with_three_words()
  tab.click("Undo")
  tab.click(css("#slot-5"))
  saved = stored_text(tab)
  tab.click(each("Other letters", "Blank wedge"))
  for key in ["y", "backspace", "ctrl+z"] { tab.press(key) }
  if each(true, false) { tab.click("Cancel") } else { tab.press("escape") }
  expect stored_text(tab) == saved and not tab.is_disabled("Undo")
  expect tab.attribute(css("#wedge"), "aria-activedescendant") == "slot-5"
  tab.click("Redo")
  expect_three_words(tab)
}

// Each is a saved paper, and what's asked about it. `iaibicid` spells STAR here.
const questions: List<(Text, Text)> = [
  ("starlightfrostyowl", ""),
  ("__________________", ""),
  ("snowflakewinteric_", "Wipe your own letters?"),
  ("________a_________", "Wipe your own letters?"),
  ("starlightfrostyowl-iaibicid", "Wipe these letters and your 1 word?"),
  (written("snow flake", letters: "snowflakewinterica"), "Wipe your own letters and your 2 words?"),
]

test "each button asks just when the player has made something, in any tab, and says what" {
  (paper, asked) = questions[each(0..questions.size)]
  (button, letters) = each(("Other letters", first_sample), ("Blank wedge", ""))
  saved = save_of(paper, :folded)
  tab = open_tab("/")
  store_text(tab, saved, is_heard: each(true, false))
  tab.click(button)
  expect question_asked(tab) == asked
  if asked != "" {
    expect stored_text(tab) == saved
    tab.click("Wipe")
  }

  expect wedge_text(tab) == letters
}
