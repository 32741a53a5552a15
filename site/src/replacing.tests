// The question that "Hunt on the same sheet" asks, while other tabs are saving.
import test_tabs { BrowserTab, open_tab }
import ./helpers { written }
import ./playing { shown, type_keys, type_words }
import ./save_helpers { miss_save, stored_paper }

with test_tabs

const first_sample_card = "/?card={written("snow flake")}&greeting=Hi&signed=&colors=midnight"

fn write_z() -> BrowserTab {
  tab = open_tab("/")
  tab.press("z")
  tab
}

fn open_and_ask() -> BrowserTab {
  tab = open_tab(first_sample_card)
  tab.click("Hunt on the same sheet")
  expect tab.is_visible("Replace it")
  tab
}

fn expect_just_the_card(tab: BrowserTab) {
  expect not tab.is_visible("Replace it") and tab.is_visible("A card for you")
}

test "a yes in one tab takes away the question in another, so the new words are safe" {
  _ = write_z()
  (first, second) = (open_and_ask(), open_and_ask())
  first.click("Replace it")
  expect_just_the_card(second)
  type_words(first, "winter ice")
  second.click("Hunt on the same sheet")
  expect not second.is_visible("Replace it") and shown(second, ".words b") == "ICE | WINTER"
}

test "letters that are written while the question is up stay, until it's asked afresh" {
  writer = write_z()
  tab = open_and_ask()
  if each(true, false) {
    type_keys(writer, "qq")
  } else {
    miss_save(tab, "zqqwflakewinterice", :folded)
    tab.click("Replace it")
  }

  expect_just_the_card(tab)
  expect stored_paper(tab) == "zqqwflakewinterice"
  for button in ["Hunt on the same sheet", "Replace it"] { tab.click(button) }
  expect stored_paper(tab) == "snowflakewinterice" and tab.is_visible("Trace words")
}

test "a yes to replacing still counts if another tab saved the same paper" {
  writer = write_z()
  tab = open_and_ask()
  writer.click("Trace")
  tab.click("Replace it")
  expect stored_paper(tab) == "snowflakewinterice" and tab.is_visible("Trace words")
}
