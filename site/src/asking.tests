// Each question that the page asks is about one paper, and a yes does nothing to any other.
import test_tabs { open_blank_tab, open_tab }
import ./helpers { green_card, green_paper, written }
import ./playing { open_unfolded, shown, type_words }
import ./progress { Stage }
import ./save_helpers { store_paper, stored_paper }

with test_tabs

// These are all the controls that ask. Without FLAKE in the lace, SNOW is in six pieces.
table Question  | address: Str | stage: Stage | control: Str             | yes: Str {
  other_letters | "/"          | :folded      | "Other letters"          | "Wipe"
  blank_wedge   | "/"          | :folded      | "Blank wedge"            | "Wipe"
  replace       | green_card   | :folded      | "Hunt on the same sheet" | "Replace it"
  snip          | "/"          | :unfolded    | "Snip it out"            | "Snip anyway"
  adjust        | "/"          | :snipped     | "Use flake in the lace"  | "Snip anyway"
}

// Each differs from the paper that was asked about: in a letter, by a word more or fewer, in its
// lace, or in everything.
const other_papers: List<Text> = [
  written("snow .flake", letters: "snowflakewintericz"),
  written("snow .flake area"),
  written("snow"),
  written(".snow .flake"),
  green_paper,
  "starlightfrostyowl",
]

test "a question goes when another paper is saved, and if it missed that, a yes changes nothing" {
  set_time_limit(120s)
  question = Question.all[each(0..Question.all.size)]
  is_heard = each(true, false)
  asked_about = written(if question == :adjust { "snow flake" } else { "snow .flake" })
  tab = open_blank_tab()
  for paper in other_papers {
    store_paper(tab, asked_about, question.stage)
    tab.visit(question.address)
    tab.click(question.control)
    expect tab.is_visible(question.yes)

    store_paper(tab, paper, question.stage, is_heard: is_heard)
    if not is_heard { tab.click(question.yes) }
    expect not tab.is_visible(question.yes) and tab.address() == question.address
    expect stored_paper(tab) == paper
  }
}

test "keys can't change the paper behind the warning" {
  tab = open_unfolded()
  type_words(tab, "snow area")
  tab.click(each("Letter", "Trace"))
  tab.click("Snip")
  for key in ["y", "backspace", "ctrl+z"] { tab.press(key) }
  tab.click("Snip anyway")
  expect shown(tab, "#wording text:last-child") == "2 words · 7 pieces · 6 points"
}

test "a warning goes if another tab changes the snowflake that it was about" {
  first = open_unfolded()
  type_words(first, "snow")
  first.click("Snip")
  expect first.is_visible("Snip anyway")
  open_tab("/").click("Rub out snow")
  expect not first.is_visible("Snip anyway")
}
