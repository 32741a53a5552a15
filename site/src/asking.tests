// What becomes of a question when another tab saves. When each one is asked, and what it says, is
// tested with its control, in wiping.tests, replacing.tests, finishing.tests and adjuster.tests.
import test_tabs { BrowserTab, css, open_blank_tab, open_tab }
import ./card_helpers { on_card, open_card, uncut, without_ice, without_winter }
import ./helpers { green_card, green_paper, written }
import ./playing {
  fold_with_three_words, open_unfolded, open_with_four_words, question_asked, shown, switch_words,
  ticked_words, type_keys, type_words, wedge_text,
}
import ./progress { Stage }
import ./save_helpers { miss_save, save_of, store_paper, store_text, stored_paper, stored_text }

with test_tabs

// There's a row for each way of asking, apart from Undo and Redo, which are tested below.
// Without FLAKE in the lace, SNOW is in six pieces.
table Question  | address: Str | stage: Stage | control: Str             | yes: Str {
  other_letters | "/"          | :folded      | "Other letters"          | "Wipe"
  blank_wedge   | "/"          | :folded      | "Blank wedge"            | "Wipe"
  replace       | green_card   | :folded      | "Hunt on the same sheet" | "Replace it"
  snip          | "/"          | :unfolded    | "Snip it out"            | "Snip anyway"
  adjust        | "/"          | :snipped     | "Use flake in the lace"  | "Snip anyway"
}

// Each differs from the paper that was asked about: in a letter, in its words, in its lace, or in
// everything.
const other_papers: List<Text> = [
  written("snow .flake", letters: "snowflakewintericz"),
  written("snow .flake area"),
  written("snow"),
  written(".snow .flake"),
  written("area"),
  written(""),
  green_paper,
  "starlightfrostyowl",
]

test "a question goes when another paper is saved, and if it missed that, a yes changes nothing" {
  set_time_limit(120s)
  question = Question.all[each(0..Question.all.size)]
  is_heard = each(true, false)
  asked_about = written(if question == :adjust { "snow flake" } else { "snow .flake" })
  tab = open_blank_tab()
  for paper in other_papers {
    store_paper(tab, asked_about, question.stage)
    tab.visit(question.address)
    tab.click(question.control)
    expect tab.is_visible(question.yes)

    store_paper(tab, paper, question.stage, is_heard: is_heard)
    if not is_heard { tab.click(question.yes) }
    expect not tab.is_visible(question.yes) and tab.address() == question.address
    expect stored_text(tab) == save_of(paper, question.stage)
  }
}

// The rest of this file goes through the questions in turn, for what that table leaves out: what
// the player sees next, and saves of the same paper. First comes the question before a wipe.

test "once the question before a wipe has gone, it's asked afresh about the newer paper" {
  tab = fold_with_three_words()
  tab.click(each("Other letters", "Blank wedge"))
  other = open_tab("/")
  other.click(css("#slot-17"))
  other.press("z")
  expect question_asked(tab) == "" and wedge_text(tab) == "SNOWFLAKEWINTERICZ"
  tab.click("Blank wedge")
  expect question_asked(tab) == "Wipe your own letters and your 3 words?"
}

test "a yes to a wipe still counts if another tab saved the same paper" {
  tab = fold_with_three_words()
  tab.click("Blank wedge")
  other = open_tab("/")
  for button in ["Trace", "Letter"] { other.click(button) }
  tab.click("Wipe")
  expect wedge_text(tab) == "" and wedge_text(other) == ""
}

// Next comes the question before a friend's sheet replaces the player's.

const first_sample_card = "/?card={written("snow flake")}&greeting=Hi&signed=&colors=midnight"

fn write_z() -> BrowserTab {
  tab = open_tab("/")
  tab.press("z")
  tab
}

fn ask_to_replace() -> BrowserTab {
  tab = open_tab(first_sample_card)
  tab.click("Hunt on the same sheet")
  expect tab.is_visible("Replace it")
  tab
}

fn expect_just_the_card(tab: BrowserTab) {
  expect not tab.is_visible("Replace it") and tab.is_visible("A card for you")
}

test "a yes in one tab takes away the question in another, so the new words are safe" {
  _ = write_z()
  (first, second) = (ask_to_replace(), ask_to_replace())
  first.click("Replace it")
  expect_just_the_card(second)
  type_words(first, "winter ice")
  second.click("Hunt on the same sheet")
  expect not second.is_visible("Replace it") and shown(second, ".words b") == "ICE | WINTER"
}

test "letters that are written while the question is up stay, until it's asked afresh" {
  writer = write_z()
  tab = ask_to_replace()
  if each(true, false) {
    type_keys(writer, "qq")
  } else {
    miss_save(tab, "zqqwflakewinterice", :folded)
    tab.click("Replace it")
  }

  expect_just_the_card(tab)
  expect stored_paper(tab) == "zqqwflakewinterice"
  for button in ["Hunt on the same sheet", "Replace it"] { tab.click(button) }
  expect stored_paper(tab) == "snowflakewinterice" and tab.is_visible("Trace words")
}

test "a yes to replacing still counts if another tab saved the same paper" {
  writer = write_z()
  tab = ask_to_replace()
  writer.click("Trace")
  tab.click("Replace it")
  expect stored_paper(tab) == "snowflakewinterice" and tab.is_visible("Trace words")
}

// Last comes the warning about pieces.

test "a switch reaches another tab, and takes away its warning" {
  first = open_with_four_words()
  switch_words(first, "winter")
  first.click("Snip")
  expect first.is_visible("Snip anyway")
  switch_words(open_tab("/"), "ice")
  expect not first.is_visible("Snip anyway") and ticked_words(first) == "SNOW FLAKE"
}

test "another tab's adjustment takes away the warning" {
  tab = open_card()
  switch_words(tab, "winter")
  expect tab.is_visible("Snip anyway")
  switch_words(open_tab("/"), "ice")
  expect not tab.is_visible("Snip anyway") and on_card(tab) == without_ice
  expect ticked_words(tab) == "SNOW FLAKE WINTER"
}

test "a yes doesn't cut over a save that this tab missed while it was asking" {
  tab = open_card()
  switch_words(tab, "winter")
  miss_save(tab, written("snow flake"), :snipped)
  tab.click("Snip anyway")
  expect on_card(tab) == "49: 2 words · reach 8 · 46 points" and tab.is_disabled("Undo")
}

test "the warning before a snip goes at any save, even of the same paper" {
  tab = open_unfolded()
  type_words(tab, "snow")
  other = open_tab("/")
  tab.click("Snip it out")
  expect question_asked(tab) == "It would fall into 6 pieces"
  other.click("Letter")
  expect question_asked(tab) == "" and tab.is_visible("Letter the wedge")
}

test "the warning at the card goes at any save, whether a tick box or Undo brought it" {
  tab = open_card()
  other = open_tab("/")
  switch_words(tab, "winter")
  if each(false, true) {
    for button in ["Snip anyway", "Use winter in the lace", "Undo"] { tab.click(button) }
  }

  expect question_asked(tab) == "It would fall into 7 pieces"
  other.click("Spruce")
  expect question_asked(tab) == "" and on_card(tab) == uncut and tab.is_disabled("Undo")
  expect ticked_words(tab) == "SNOW FLAKE WINTER ICE"
  expect tab.attribute(css("stop:first-child"), "stop-color") == "#22755f"
}

fn miss_new_greeting(tab: BrowserTab) {
  store_text(tab, stored_text(tab).replace("Warm winter wishes", "Noel"), is_heard: false)
}

test "a yes to the warning still cuts if this tab missed a save of the same paper" {
  tab = open_with_four_words()
  is_at_card = each(true, false)
  if is_at_card { tab.click("Snip it out") }
  switch_words(tab, "winter")
  if not is_at_card { tab.click("Snip it out") }
  miss_new_greeting(tab)
  tab.click("Snip anyway")
  expect on_card(tab) == without_winter and shown(tab, "#wording text:first-child") == "Noel"

  // That save ended Undo, but an adjustment is a new step.
  expect tab.is_disabled("Undo") != is_at_card
}

test "a yes undoes nothing once a missed save has ended Undo" {
  tab = open_card()
  switch_words(tab, "winter")
  for button in ["Snip anyway", "Fuller", "Undo"] { tab.click(button) }
  miss_new_greeting(tab)
  tab.click("Snip anyway")
  expect on_card(tab) == without_ice and shown(tab, "#wording text:first-child") == "Noel"
}
