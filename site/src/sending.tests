// That the link and the file have the card that's shown.
import test_tabs { BrowserTab, css, open_tab }
import ./helpers { flake, paper_with, snow }
import ./lace { Lace }
import ./playing { open_unfolded, open_with_four_words, shown, switch_words, type_words }

with test_tabs

test "a first card is made, and its link is copied" {
  tab = open_unfolded()
  type_words(tab, "flake")
  for button in ["Snip it out", "Parchment", "Copy link"] { tab.click(button) }
  expect shown(tab, "#wording text:last-child") == "1 word · reach 4 · 24 points"

  // README.md gives this link. Its trail is FLAKE.
  expect tab.copied()?.cut('?').1
    == "card=snowflakewinterice-ieifigihii&greeting=Warm+winter+wishes&signed=&colors=parchment"
}

test "a friend who opens the link sees the same card, and can hunt on its sheet" {
  tab = open_tab("/")
  for button in ["Other letters", "Trace"] { tab.click(button) }
  type_words(tab, "evergreen")
  tab.click("Snip")
  tab.type("Signed", "Jo & Zoë")
  tab.click("Cranberry")
  tab.click("Copy link")
  expect shown(tab, "#copying") == "Copied. Paste it to a friend."

  friend = open_tab("/?{tab.copied()?.cut('?').1 else ""}", browser: "friend")
  expect shown(friend, "#card text") == shown(tab, "#card text")
  expect friend.attribute(css("stop:first-child"), "stop-color") == "#b02a42"
  expect shown(friend, "#to-beat") == "56" and shown(friend, "#damaged") == ""
  friend.click("Hunt on the same sheet")
  type_words(friend, "carols")
  expect shown(friend, ".words b") == "CAROLS"

  tab.click("Spruce")
  expect shown(tab, "#copying") == "The link holds the whole card."
}

fn copy_link(tab: BrowserTab) -> Text {
  tab.click("Copy link")
  "/?{tab.copied()?.cut('?').1 else ""}"
}

test "the card, its link and its file show the chosen lace, with the points of every word" {
  tab = open_with_four_words()
  switch_words(tab, "winter ice")
  tab.reload()
  tab.click("Snip it out")
  friend = open_tab(copy_link(tab), browser: "friend")
  for viewer in [tab, friend] {
    expect viewer.count(css("#lace-letters text")) == 49
    expect shown(viewer, "#wording text")
      == "Warm winter wishes |  | FLAKE · SNOW | 2 of 4 words · reach 8 · 54 points"
  }

  expect shown(friend, "#to-beat") == "54" and shown(friend, "#damaged") == ""
  tab.click("Save")
  markup = tab.downloads()[0].text()
  expect markup.contains(">2 of 4 words · reach 8 · 54 points<") and not markup.contains("WINTER")
  expected = Lace(paper_with([snow(), flake()]))
  expect friend.attribute(css("#beads"), "d") == expected.beads
  expect friend.attribute(css("#ribs"), "d") == expected.ribs
  for path in [expected.beads, expected.ribs] { expect markup.contains("d=\"{path}\"") }
}

test "a link keeps the lace that it was copied with" {
  tab = open_with_four_words()
  tab.click("Snip")
  address = copy_link(tab)
  tab.click("Trace")
  switch_words(tab, "winter")
  tab.visit(address)
  expect tab.count(css("#lace-letters text")) == 133
  expect shown(tab, "#wording text:last-child") == "4 words · reach 8 · 54 points"
}

test "the link and the file follow an adjustment, and a friend's card can't be adjusted" {
  tab = open_with_four_words()
  tab.click("Snip it out")
  earlier = copy_link(tab)
  expect shown(tab, "#copying") == "Copied. Paste it to a friend."
  tab.click("Lacier")
  expect shown(tab, "#copying") == "The link holds the whole card."
  for (address, letters) in [(earlier, 133), (copy_link(tab), 108)] {
    friend = open_tab(address, browser: "friend")
    expect friend.count(css("#lace-letters text")) == letters
    expect (shown(friend, "#card text") == shown(tab, "#card text")) == (letters == 108)
    for control in ["Use snow in the lace", "Lacier", "Fuller"] {
      expect tab.is_visible(control) and not friend.is_visible(control)
    }
  }

  tab.click("Save")
  markup = tab.downloads()[0].text()
  expect markup.split_text(`dy="0.35em"`).list().size == 108 + 1
  expect markup.contains(">WINTER · SNOW · ICE<")
  expect markup.contains(">3 of 4 words · reach 8 · 54 points<")
  expect markup.contains("d=\"{tab.attribute(css("#beads"), "d") else "?"}\"")
}

test "the note about a copied link goes just when the lace changes, from any tab" {
  tab = open_with_four_words()
  tab.click("Snip it out")
  switch_words(tab, "ice")
  for button in ["Undo", "Copy link", "Use winter in the lace", "Not yet"] { tab.click(button) }

  expect shown(tab, "#copying") == "Copied. Paste it to a friend."
  if each(true, false) { tab.click("Redo") } else { open_tab("/").click("Lacier") }
  expect shown(tab, "#copying") == "The link holds the whole card."
}

test "the card is saved as an SVG file that stands by itself" {
  tab = open_unfolded()
  type_words(tab, "flake")
  tab.click("Snip")
  tab.type("Greeting", "Ice & <snow>")
  tab.click("Save")
  [file] = tab.downloads() else panic("there should be one file")
  markup = file.text()
  expect file.name == "snowflake.svg" and markup.contains(`xmlns="http://www.w3.org/2000/svg"`)
  expect markup.contains("Ice &amp; &lt;snow&gt;") and markup.contains(`stop-color="#2a5aa3"`)
}

test "a greeting that was pasted with a soft line break doesn't spoil the file" {
  tab = open_unfolded()
  type_words(tab, "flake")
  tab.click("Snip")
  tab.paste("Greeting", "\u{b}to you")
  tab.click("Save")
  expect tab.downloads()[0].text().contains(">Warm winter wishes to you<")
}

// This is the rule for a character in XML 1.0, section 2.2.
fn is_xml(character: Char) -> Bool {
  Int(character) is 0x9 | 0xa | 0xd | 0x20..=0xd7ff | 0xe000..=0xfffd | 0x10000..=0x10ffff
}

test "the file has only characters that XML allows, and keeps the rest of the wording" {
  controls = List.filled_by(31, i => "{Char(u8(i + 1))}").join("")
  tab = open_unfolded()
  type_words(tab, "flake")
  tab.click("Snip")
  tab.type("Greeting", "")
  for field in ["Greeting", "Signed"] { tab.paste(field, "{controls}\u{fffe}\u{ffff}Zoë☃🎄") }
  tab.click("Save")
  markup = tab.downloads()[0].text()
  for character in markup.chars { expect is_xml(character) }
  expect markup.split_text("Zoë☃🎄</text>").list().size == 3
}
