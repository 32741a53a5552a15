import ./helpers { sample_letters }

expect hidden_words(Wedge()).is_empty()

test "a ring of Os round one T spells TOO, but not TOOT or TOT, which would need that T twice" {
  expect hidden_words(Wedge("_______ot")).keys() == ["too"]
}

test "with a T on each spine, TOOT can end on another copy" {
  expect hidden_words(Wedge("______to_")).keys().sorted() == ["too", "toot"]
}

test "every trail that's found spells its word" {
  wedge = Wedge(sample_letters)
  hidden = hidden_words(wedge)
  expect ["snowflake", "winter", "ice", "area"].all(word => hidden.has(word))
  for word, trails in hidden { expect trails.all(trail => wedge.spells(trail.cells, word)) }
}

test "every hidden word can be typed" {
  letters = Wedge(sample_letters)
  hidden = hidden_words(letters)
  for word, _ in hidden {
    var trail = Trail()
    for letter in word.bytes.filter_map(byte => Letter.of(byte)) {
      trail = follow(trail, letter, letters, hidden) else panic("the trail was lost")
    }

    expect letters.spells(trail.cells, word)
  }
}

// A slower search, which tries one word from every cell, and uses neither the wedge's symmetry, nor
// `neighbors`, nor Trail.
fn can_trace(rest: [u8], used: [Cell], wedge: Wedge) -> Bool {
  letter = rest.first() else return true
  sheet.cells.any(
    cell => wedge.letter_at(cell) == letter
      and not used.has(cell)
      and (used.is_empty() or used[used.size - 1].touches(cell))
      and can_trace(rest[1..], used + [cell], wedge)
  )
}

const all_words: Str = embed "words.txt"

test "the search finds just the listed words that a slow one can trace" {
  letters = each(sample_letters, "evergreencarolstea", "seasteastreetseats", "s_ow_lakewi_terice")
  wedge = Wedge(letters)
  hidden = hidden_words(wedge)
  var count = 0
  for word in all_words.words() {
    is_there = word.bytes.all(letter => letters.bytes.has(letter)) and can_trace(word, [], wedge)
    expect hidden.has(word) == is_there
    if is_there { count += 1 }
  }

  expect hidden.size == count and count > 0
}
