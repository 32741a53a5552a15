import ./hints
import ./paper { Paper }
import ./score { Score }
import ./search
import ./snowflake { Snowflake }

test "each sample hides plenty of words, and its first hint makes a whole snowflake" {
  letters = Wedge(samples[each(0..samples.size)])
  hidden = search.hidden_words(letters)
  expect hidden.size >= 45 and not letters.text().has('_')
  var paper = Paper(letters)
  paper.trace((hints.best_word(paper, hidden) else panic("no hint")).trail)
  expect Snowflake(paper).is_whole()
}

expect after(Wedge(samples[samples.size - 1])) == first() and after(Wedge()) == first()

test "the top rank can be reached on each sample" {
  letters = Wedge(samples[each(0..samples.size)])
  var paper = Paper(letters)
  for _, trails in search.hidden_words(letters) { paper.trace(trails[0]) }
  expect score.rank(Score(paper).total()) == "Blizzard"
}
