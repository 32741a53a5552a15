import ./helpers { area, paper_with, snow }
import ./search
import ./wedge { Wedge }

expect Hint { word: Word { text: "snow", trail: snow() }, letters_shown: 2 }.pattern() == "S N · ·"

test "a word that joins the pieces comes before one that scores more" {
  paper = paper_with([snow(), area()])
  var hidden = search.hidden_words(paper.wedge)
  hidden.retain((word, _) => word is "snow" | "rare" | "elf")
  expect best_word(paper, hidden)?.text == "elf"
}

test "there's no hint when every word has been found" {
  var paper = Paper(Wedge("_______ot"))
  hidden = search.hidden_words(paper.wedge)
  paper.trace((best_word(paper, hidden) else panic("no hint")).trail)
  expect best_word(paper, hidden) is none
}
