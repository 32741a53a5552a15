// "Hunt on the same sheet", and the question that it asks before replacing the player's own work.
// What another tab's save does to that question is in asking.tests.
import test_tabs { open_tab }
import ./helpers { green_card, green_paper, written }
import ./playing { open_unfolded, shown, type_words }
import ./save_helpers { save_of, store_text, stored_text }

with test_tabs

test "someone's card replaces the player's words only if they agree" {
  tab = open_unfolded()
  type_words(tab, "snow")
  tab.click("Letter")
  tab.visit(green_card)
  tab.press("x")
  for button in ["Hunt on the same sheet", "Cancel", "Make my own", "Trace"] { tab.click(button) }
  expect shown(tab, ".words b") == "SNOW"
  tab.back()
  for button in ["Hunt on the same sheet", "Replace it"] { tab.click(button) }
  expect shown(tab, "#found") == "0 of 99 found"
}

test "someone's card doesn't replace the player's own lettering without asking" {
  tab = open_tab("/")
  playing.type_keys(tab, "grandmasbestcookie")
  tab.visit(green_card)
  tab.click("Hunt on the same sheet")
  expect tab.is_visible("Replace it")
}

// Each is a saved paper, and whether the player made any of it.
const own_papers: List<(Text, Bool)> = [
  ("snowflakewinterice", false),
  ("starlightfrostyowl", false),
  ("__________________", false),
  ("snowflakewinterica", true),
  ("snowflakewinteric_", true),
  ("________a_________", true),
  (written("snow"), true),
  (written(".snow"), true),
  (written("snow", letters: "snowflakewinterica"), true),
]

test "taking on a card asks first just when the player has made something, in any tab" {
  (paper, is_their_own) = own_papers[each(0..own_papers.size)]
  saved = save_of(paper, :folded)
  tab = open_tab(green_card)
  store_text(tab, saved, is_heard: each(true, false))
  tab.click("Hunt on the same sheet")
  expect tab.is_visible("Replace it") == is_their_own
  if is_their_own {
    expect stored_text(tab) == saved
    tab.click("Replace it")
  }

  expect shown(tab, "#found") == "0 of 99 found"
}

test "a card on the player's own sheet leaves their words alone" {
  tab = open_unfolded()
  type_words(tab, "snow")
  tab.visit("/?card={written("flake")}")
  tab.click("Hunt on the same sheet")
  expect not tab.is_visible("Replace it") and shown(tab, ".words b") == "SNOW"
}

test "one Undo brings back the paper that was replaced, in every tab" {
  first = open_unfolded()
  type_words(first, "snow flake")
  second = open_tab("/?card={green_paper}&greeting=Hi&signed=&colors=midnight")
  for button in ["Hunt on the same sheet", "Replace it"] { second.click(button) }
  expect shown(second, "#found") == "0 of 99 found"
  second.click("Undo")
  for tab in [first, second] {
    expect shown(tab, "#found, #total, .words b") == "2 of 52 found | 46 | FLAKE | SNOW"
  }
}
