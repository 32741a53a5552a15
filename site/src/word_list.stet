// The built-in list of words.

pub const shortest = 3

// The words are in lower case and in alphabetical order, which the search relies on.
const source: Str = embed "words.txt"
const words: List<Text> = source.words().list().map(word => Text(word))

fn first_from(text: Str) -> read Text? { words.get(words.partition_point(word => word < text)) }

pub fn has(word: Str) -> Bool {
  claim if result { words.has(word) }

  first_from(word) == word
}

pub fn has_word_starting(prefix: Str) -> Bool {
  first_from(prefix) is some(word) and word.starts_with(prefix)
}
