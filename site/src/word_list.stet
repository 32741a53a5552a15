// The built-in list of words.

pub const shortest = 3

// The lookups halve the list, so they'd miss words if it were out of order.
type Sorted { words: List<Text> }
  claim every later in 0..@words.size {
    every earlier in 0..later { @words[earlier] <= @words[later] }
  }

fn Sorted.new(words: [Text]) -> Sorted {
  claim is_permutation(result.words, words)

  Sorted { words: words.sorted() }
}

fn Sorted.first_from(self, text: Str) -> read Text? {
  @words.get(@words.partition_point(word => word < text))
}

fn Sorted.has(self, text: Str) -> Bool {
  claim result == @words.has(text)

  @first_from(text) == text
}

fn Sorted.has_word_starting(self, prefix: Str) -> Bool {
  claim result == any word in @words { word.starts_with(prefix) }

  @first_from(prefix) is some(word) and word.starts_with(prefix)
}

// The words are in lower case.
const source: Str = embed "words.txt"
const listed = Sorted(source.words().list().map(word => Text(word)))

pub fn has(word: Str) -> Bool {
  claim result == listed.words.has(word)

  listed.has(word)
}

pub fn has_word_starting(prefix: Str) -> Bool {
  claim result == any word in listed.words { word.starts_with(prefix) }

  listed.has_word_starting(prefix)
}
