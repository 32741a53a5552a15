// Steps that several page tests take.
import test_tabs { BrowserTab, css, open_tab }
import ./layout
import ./sheet { Cell }
import ./trail { Trail }

pub fn open_unfolded() -> BrowserTab {
  tab = open_tab("/")
  tab.click("Unfold the sheet")
  tab
}

// These make 133 cells, for 14 + 40 points.
pub fn open_with_four_words() -> BrowserTab {
  tab = open_unfolded()
  type_words(tab, "snow flake winter ice")
  tab
}

pub fn fold_with_three_words() -> BrowserTab {
  tab = open_unfolded()
  type_words(tab, "snow flake winter")
  expect shown(tab, "#total") == "53"
  tab.click("Letter")
  tab
}

// Sets each of these words aside, or puts it back in the lace.
pub fn switch_words(tab: BrowserTab, words: Str) {
  for word in words.words() { tab.click("Use {word} in the lace") }
}

// The words that are ticked, in the order that they were found.
pub fn ticked_words(tab: BrowserTab) -> Text {
  found = tab.texts(css(".words b")).reversed()
  found.filter(word => tab.is_checked("Use {word.lower_ascii()} in the lace")).join(" ")
}

pub fn cells_left(tab: BrowserTab) -> Int { tab.count(css("#sheet .kept, #sheet .loose")) }

pub fn point_at(tab: BrowserTab, cell: Cell) {
  center = layout.center(cell)
  tab.point_at(css("#sheet"), center.x, center.y)
}

pub fn tap(tab: BrowserTab, cells: [Cell]) {
  for cell in cells {
    point_at(tab, cell)
    tab.pointer_down()
    tab.pointer_up()
  }
}

pub fn start_drag(tab: BrowserTab, cells: [Cell]) {
  point_at(tab, cells[0])
  tab.pointer_down()
  for cell in cells[1..] { point_at(tab, cell) }
}

pub fn drag(tab: BrowserTab, trail: Trail) {
  start_drag(tab, trail.cells)
  tab.pointer_up()
}

pub fn shown(tab: BrowserTab, selector: Str) -> Text { tab.texts(css(selector)).join(" | ") }

// The points for words, for reach and in all.
pub fn points(tab: BrowserTab) -> Text { shown(tab, "#word-points, #reach-points, #total") }

pub fn wedge_text(tab: BrowserTab) -> Text { tab.texts(css("#wedge text")).join("") }

pub fn type_keys(tab: BrowserTab, letters: Str) {
  for letter in letters.chars { tab.press("{letter}") }
}

pub fn type_words(tab: BrowserTab, words: Str) {
  for word in words.words() {
    type_keys(tab, word)
    tab.press("enter")
  }
}

// The letter that's drawn at a cell's center, in the part of the page that the selector picks.
pub fn letter_on(tab: BrowserTab, selector: Str, cell: Cell) -> Text {
  center = layout.center(cell)
  shown(tab, "{selector} text[x='{center.x}'][y='{center.y}']")
}

// This is empty if nothing is being asked.
pub fn question_asked(tab: BrowserTab) -> Text { shown(tab, "dialog h2") }
