// Opening a card's link, which may be old or damaged. Hunting on its sheet is in replacing.tests.
import test_tabs { css, open_tab }
import ./helpers { green_card, written }
import ./playing { shown }

with test_tabs

test "a link from before words could be set aside opens as it did" {
  // Its words are SNOW and FLAKE.
  tab = open_tab(
    "/?card=snowflakewinterice-iaibicid-ieifigihii&greeting=Hi&signed=&colors=midnight"
  )
  expect shown(tab, "#damaged") == "" and tab.count(css("#lace-letters text")) == 49
  expect shown(tab, "#wording text:last-child") == "2 words · reach 8 · 46 points"
}

test "a link that has gained a backslash still shows its card" {
  tab = open_tab("{green_card}\\!")
  expect shown(tab, "h2") == "A card for you"
}

test "nothing that's added after a link's own parts changes its card" {
  printable = List.filled_by(95, i => "{Char(u8(32 + i))}").join("")
  added = each("&x={printable.replace("#", "")}", "#{printable}", "&x=é☃%zz%")
  tab = open_tab("{green_card}&signed=Jo&colors=spruce{added}")
  expect shown(tab, "#wording text") == "Hello | Jo | GREEN | 1 word · reach 4 · 24 points"
  expect shown(tab, "#damaged") == ""
}

test "a damaged link says so" {
  tab = open_tab("/?card=evergre")
  expect tab.is_visible("This card melted on the way")
  tab.click("Make my own")
  expect tab.is_visible("Letter the wedge")
}

test "a card that has lost a word on the way says so" {
  // FLAKE is cut off inside a cell, cut off at FLA, or has a cell that's off the sheet.
  tab = open_tab("/?card={written("snow")}-{each("ieifigihi", "ieifig", "ieifigihzz")}")
  expect shown(tab, "#wording text:last-child") == "1 word · 6 pieces · 2 points"
  expect shown(tab, "#damaged")
    == "Part of its link couldn't be read, so this isn't the whole card."
}

test "a link that's cut off after a listed word, or in the wording, says so" {
  // The card was SNOWFLAKE, with the greeting "Hello". The first cut leaves SNOW.
  tab = open_tab("/?card={written("snow")}{each("", "ieifigihii&greeting=Hell")}")
  expect shown(tab, "#damaged")
    == "Part of its link couldn't be read, so this isn't the whole card."
}

test "a link with colors that the page doesn't have is shown in Midnight, and says so" {
  tab = open_tab("/?card={written("flake")}&greeting=Hi&signed=Jo&colors=plum")
  expect tab.attribute(css("stop:first-child"), "stop-color") == "#2a5aa3"
  expect shown(tab, "#wording text") == "Hi | Jo | FLAKE | 1 word · reach 4 · 24 points"
  expect shown(tab, "#damaged")
    == "Part of its link couldn't be read, so this isn't the whole card."
}
