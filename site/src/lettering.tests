import test_tabs { css, open_tab }
import ./playing { letter_on, type_keys, wedge_text }

with test_tabs

test "the page opens on a lettered wedge" {
  tab = open_tab("/")
  expect wedge_text(tab) == "SNOWFLAKEWINTERICE"
  expect tab.count(css("#preview text")) == 145
}

test "a new letter shows in each of its copies" {
  tab = open_tab("/")
  tab.click(css("#slot-8"))
  expect tab.count(css("#preview .lit")) == 1
  tab.press("q")
  expect tab.count(css("#preview .lit")) == 12
  tab.click("Z")
  expect wedge_text(tab) == "SNOWFLAKQZINTERICE"
  shown = tab.texts(css("#preview text"))
  expect shown.count(letter => letter == "Q") == 1 and shown.count(letter => letter == "Z") == 12
}

test "every cell shows the letter that was written on the cell that it folds onto" {
  letters = "ABCDEFGHIJKLMNOPQR"
  tab = open_tab("/")
  type_keys(tab, letters.lower_ascii())
  for drawing in ["#preview", "#sheet"] {
    for cell in sheet.cells {
      expect letter_on(tab, drawing, cell) == "{Char(letters[cell.slot()])}"
    }

    tab.click("Trace")
  }
}

test "the count of hidden words follows the letters" {
  tab = open_tab("/")
  tab.click("Blank wedge")
  expect tab.texts(css("#hidden-count strong")) == ["0 words"]
  tab.click(css("#slot-6"))
  for key in ["t", "shift+o"] { tab.press(key) }
  expect tab.texts(css("#hidden-count strong")) == ["2 words"]
}

test "erasing works backward, and other keys write nothing" {
  tab = open_tab("/")
  tab.click("Blank wedge")
  for key in ["a", "b", "7", "space", "ctrl+c", "c", "backspace"] { tab.press(key) }
  expect wedge_text(tab) == "AB"
  tab.click("Erase")
  expect wedge_text(tab) == "A"
}

test "the arrow keys go round the wedge" {
  tab = open_tab("/")
  tab.press_in(css("#wedge"), "up")
  for key in ["x", "y"] { tab.press(key) }
  expect wedge_text(tab) == "YNOWFLAKEWINTERICX"
}

test "there are other letters to start from" {
  tab = open_tab("/")
  tab.click("Other letters")
  expect wedge_text(tab) == "EVERGREENCAROLSTEA"
}
