// What the browser keeps, and what becomes of a save that's old, damaged or can't be made.
import test_tabs { css, open_blank_tab }
import ./helpers { written }
import ./playing { open_unfolded, shown, type_words }
import ./progress { Stage }
import ./save_helpers { open_with_paper, open_with_text, save_of, store_text, stored_text }

with test_tabs

test "a reload keeps the letters, the words and the card" {
  tab = open_unfolded()
  type_words(tab, "snow flake")
  tab.reload()
  expect shown(tab, ".words b") == "FLAKE | SNOW"
  tab.click("Snip")
  tab.type("Signed", "Ada")
  tab.reload()
  expect shown(tab, "#wording text")
    == "Warm winter wishes | Ada | FLAKE · SNOW | 2 words · reach 8 · 46 points"
}

test "a saved card that has lost the word that joined it needs the warning" {
  // FLAKE's last cell is wrong, so it's left out, as it would be if it were dropped from the list.
  damaged = "{written("snow")}-ieifigihjh"
  tab = open_with_text(save_of(damaged, :snipped, more: each("", "\"cut\":\"{damaged}\"")))
  expect tab.count(css("#card")) == 0 and shown(tab, ".words b") == "SNOW"
  tab.click("Snip")
  expect tab.is_visible("It would fall into 6 pieces")
  tab.click("Snip anyway")
  tab.reload()
  expect shown(tab, "#wording text:last-child") == "1 word · 6 pieces · 2 points"
}

test "a saved word that's no longer listed doesn't go without a notice" {
  // SNO stands for a word that the list had when it was traced.
  tab = open_with_paper(written("sno flake"), stage: Stage.all[each(0..Stage.all.size)])
  expect shown(tab, "#unread").starts_with("Part of your saved snowflake couldn't be read")
  tab.click("Trace")
  type_words(tab, "snow")
  expect shown(tab, "#unread") == ""
}

// Each is some saved text, and whether all of it can be read. They're written out, since people's
// browsers hold this form. `iaibicid` is SNOW and `ieifigihii` is FLAKE, and the shorter trails are
// those cut off.
const saves: List<(Text?, Bool)> = [
  (none, true),
  (`{"stage":"unfolded"}`, true),
  (`{"paper":"__________________"}`, true),
  (`{"paper":"snowflakewinterice-iaibicid-ieifigihii"}`, true),
  (`{"paper":"snowflakewinterice-iaibicid-ieifig"}`, false),
  (`{"paper":"snowflakewinterice-iaibicid-zz-ieifigihii"}`, false),
  (`{"paper":"snowflakewinterice-iaibic"}`, false),
  (`{"paper":"snowflakewinteric3"}`, false),
  (`{"paper":"snowflake-iaibicid"}`, false),
  (`{"paper":"snowflakewinterice-iaibicid","look":{"colors":"plum"}}`, false),
  ("nonsense", false),
]

test "there's a notice just when some of what was saved can't be read" {
  (text, is_readable) = saves[each(0..saves.size)]
  tab = open_with_text(text)
  expect shown(tab, "#unread").is_empty() == is_readable
}

test "a whole card that was saved before cuts were recorded is still a card" {
  // Its one word is FLAKE.
  tab = open_with_text(`{"paper":"snowflakewinterice-ieifigihii","stage":"snipped"}`)
  expect shown(tab, "#wording text:last-child") == "1 word · reach 4 · 24 points"
}

test "the game plays on when it can't save, or can't read what was saved" {
  tab = open_blank_tab()
  store_text(tab, each("nonsense", save_of("?", :snipped)))
  tab.set_storage_full(true)
  tab.visit("/")
  expect tab.count(css("#card")) == 0
  tab.click("Trace")
  type_words(tab, "snow flake")
  expect shown(tab, "#total") == "46"
}

test "once storage is full, looking for another tab's work doesn't bring back the last save" {
  tab = open_unfolded()
  type_words(tab, "snow")
  tab.set_storage_full(true)
  type_words(tab, "flake area winter")
  tab.click("Undo")
  expect shown(tab, ".words b") == "AREA | FLAKE | SNOW"
}

test "a save is written in the form that people's browsers already hold" {
  tab = open_unfolded()
  type_words(tab, "flake")
  tab.click("Snip")

  // The trail is FLAKE.
  expect stored_text(tab)
    == `{"paper":"snowflakewinterice-ieifigihii","stage":"snipped",`
      + `"look":{"greeting":"Warm winter wishes","signature":"","colors":"midnight"},`
      + `"cut":"snowflakewinterice-ieifigihii"}`
}
