// Helpers for the page tests that start at the card of SNOW, FLAKE, WINTER and ICE.
import test_tabs { BrowserTab, css }
import ./playing { open_with_four_words, shown }

pub fn open_card() -> BrowserTab {
  tab = open_with_four_words()
  tab.click("Snip it out")
  tab
}

// How many letters the card has, and its last line.
pub fn on_card(tab: BrowserTab) -> Text {
  "{tab.count(css("#lace-letters text"))}: {shown(tab, "#wording text:last-child")}"
}

// These are what `on_card` gives for some choices of lace.
pub const uncut = "133: 4 words · reach 8 · 54 points"
pub const without_ice = "103: 3 of 4 words · reach 8 · 54 points"
pub const without_flake = "108: 3 of 4 words · reach 8 · 54 points"
pub const without_winter = "79: 3 of 4 words · 7 pieces · 14 points"
