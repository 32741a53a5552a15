// The word list once had five misspellings. They stay out, and the right spellings are in.
import test_tabs { open_tab }
import ./playing { shown, type_words }
import ./save_helpers { open_with_paper }
import ./word_list

with test_tabs

test "the right spelling scores, and the wrong one is refused" {
  (wedge, right, points, wrong) = each(
    ("controledxxxxlxxxx", "controlled", 16, "controled"),
    ("forgetingxxxxtxxxx", "forgetting", 16, "forgeting"),
    ("lochesxxxxxsxxxxxx", "lochs", 4, "loches"),
    ("belyingxxxxxxxxxxx", "belying", 11, "beliing"),
  )
  tab = open_with_paper(wedge)
  type_words(tab, "{wrong} {right}")
  expect shown(tab, ".words b, .words small") == "{right.upper_ascii()} | {points}"
}

expect word_list.has("controlling") and not word_list.has("controling")

test "BELIING is refused where it can be traced" {
  tab = open_with_paper("beliingxxxyxxxxxxx")
  type_words(tab, "beliing")
  expect shown(tab, "#remark") == "BELIING isn't in the word list."
}

test "Hint spells out CONTROLLED" {
  tab = open_with_paper("controledxxxxlxxxx")
  for _ in 0..10 { tab.click("Hint") }
  expect shown(tab, "#remark") == "Start from the green ring: C O N T R O L L E D"
}

// This is from when CONTROLED was listed. Its trails are CONTROLED and ROLE.
const older_paper = "controledxxxxlxxxx-iaibicidieifigihii-ieifigih"

test "an older link or save opens without its misspelling, and says so" {
  friend = open_tab("/?card={older_paper}&greeting=Hi&signed=&colors=midnight", browser: "friend")
  expect shown(friend, "#wording text") == "Hi |  | ROLE | 1 word · reach 4 · 22 points"
  expect shown(friend, "#damaged")
    == "Part of its link couldn't be read, so this isn't the whole card."

  tab = open_with_paper(older_paper)
  expect shown(tab, ".words b, #total") == "22 | ROLE"
  expect shown(tab, "#unread")
    == "Part of your saved snowflake couldn't be read, and has been left out."
}
