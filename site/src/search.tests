import ./helpers { sample_letters }

expect hidden_words(Wedge()).is_empty()

test "a ring of Os round one T spells TOO, but not TOOT or TOT, which would need that T twice" {
  expect hidden_words(Wedge("_______ot")).keys() == ["too"]
}

test "with a T on each spine, TOOT can end on another copy" {
  expect hidden_words(Wedge("______to_")).keys().sorted() == ["too", "toot"]
}

test "every trail that's found spells its word" {
  wedge = Wedge(sample_letters)
  hidden = hidden_words(wedge)
  expect ["snowflake", "winter", "ice", "area"].all(word => hidden.has(word))
  for word, trails in hidden { expect trails.all(trail => wedge.spells(trail.cells, word)) }
}

test "every hidden word can be typed" {
  letters = Wedge(sample_letters)
  hidden = hidden_words(letters)
  for word, _ in hidden {
    var trail = Trail()
    for letter in word.bytes.filter_map(byte => Letter.of(byte)) {
      trail = follow(trail, letter, letters, hidden) else panic("the trail was lost")
    }

    expect letters.spells(trail.cells, word)
  }
}
