// Whether the list has the words that a player would expect.
import test_tabs
import ./playing { open_with_paper, shown, type_words }
import ./word_list

fn missing_from(words: Str) -> Text {
  words.words().list().filter(word => not word_list.has(word)).join(" ")
}

test "everyday words that can be traced on the samples score" with test_tabs {
  (wedge, word, points) = each(
    ("pineconesforestash", "hero", 2),
    ("pineconesforestash", "content", 15),
    ("starlightfrostyowl", "slight", 7),
  )
  tab = open_with_paper(wedge)
  type_words(tab, word)
  expect shown(tab, ".words b, .words small") == "{word.upper_ascii()} | {points}"
}

const asked_for = """
  activity attention beautiful brought budget business campaign church college community company
  computer country daughter decision defense development difference different director economy
  education evidence experience forgotten fought government heard heroic hospital husband important
  industry information knives language material mess officer official opportunity organization
  performance population position practice president product question relationship research security
  shelves situation soccer society subject taught technology tension thieves understood yesterday
  """

expect missing_from(asked_for) == ""
expect missing_from("activities budgeted churches messing practiced questions researches") == ""
