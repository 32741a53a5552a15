expect has("snow") and has("snowflakes") and has("skiing") and has("sledding")
expect not has("snowf") and not has("") and not has("zzz") and not has("SNOW")
expect has_word_starting("snowf") and has_word_starting("snow") and has_word_starting("")
expect not has_word_starting("snx") and not has_word_starting("zzz")

test "the list is in order, with no word twice" {
  words = source.words().list()
  for i in 1..words.size { expect words[i - 1] < words[i] }
}

test "every word is long enough, uses only a to z, and can be looked up" {
  for word in source.words() {
    expect word.size >= shortest and word.bytes.all(letter => letter is 'a'..='z')
    expect has(word)
  }

  expect listed.words.size == source.words().list().size
}
