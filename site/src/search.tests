import ./helpers { sample_letters }

expect hidden_words(Wedge()).is_empty()

test "a ring of Os round one T spells TOO, but not TOOT or TOT, which would need that T twice" {
  expect hidden_words(Wedge("_______ot")).keys() == ["too"]
}

test "with a T on each spine, TOOT can end on another copy" {
  expect hidden_words(Wedge("______to_")).keys().sorted() == ["too", "toot"]
}

test "every trail that's found spells its word" {
  wedge = Wedge(sample_letters)
  hidden = hidden_words(wedge)
  expect ["snowflake", "winter", "ice", "area"].all(word => hidden.has(word))
  for word, trails in hidden { expect trails.all(trail => wedge.spells(trail.cells, word)) }
}
