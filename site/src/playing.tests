// Steps that several page tests take.
import test_tabs { BrowserTab, css, open_tab }
import ./layout
import ./sheet { Cell }
import ./trail { Trail }

pub fn open_unfolded() -> BrowserTab {
  tab = open_tab("/")
  tab.click("Unfold the sheet")
  tab
}

pub fn point_at(tab: BrowserTab, cell: Cell) {
  center = layout.center(cell)
  tab.point_at(css("#sheet"), center.x, center.y)
}

pub fn tap(tab: BrowserTab, cells: [Cell]) {
  for cell in cells {
    point_at(tab, cell)
    tab.pointer_down()
    tab.pointer_up()
  }
}

pub fn start_drag(tab: BrowserTab, cells: [Cell]) {
  point_at(tab, cells[0])
  tab.pointer_down()
  for cell in cells[1..] { point_at(tab, cell) }
}

pub fn drag(tab: BrowserTab, trail: Trail) {
  start_drag(tab, trail.cells)
  tab.pointer_up()
}

pub fn shown(tab: BrowserTab, selector: Str) -> Text { tab.texts(css(selector)).join(" | ") }

pub fn wedge_text(tab: BrowserTab) -> Text { tab.texts(css("#wedge text")).join("") }

pub fn type_keys(tab: BrowserTab, letters: Str) {
  for letter in letters.chars { tab.press("{letter}") }
}

pub fn type_words(tab: BrowserTab, words: Str) {
  for word in words.words() {
    type_keys(tab, word)
    tab.press("enter")
  }
}

// The letter that's drawn at a cell's center, in the part of the page that the selector picks.
pub fn letter_on(tab: BrowserTab, selector: Str, cell: Cell) -> Text {
  center = layout.center(cell)
  shown(tab, "{selector} text[x='{center.x}'][y='{center.y}']")
}
