// Checks every ending in the word list against the rules of English spelling.
import ./vocabulary { irregular_verbs }
import ./word_list

const all_words: Str = embed "words.txt"

fn is_among(word: Str, words: Str) -> Bool { words.words().list().has(word) }

fn ends_in_any(word: Str, endings: Str) -> Bool {
  endings.words().list().any(ending => word.ends_with(ending))
}

// A last syllable like these is weak, as in OPEN, except in the words that are called strong.
const weak_endings = "al el en er on or"
const strong_words = """
  begin compel concur confer defer deter dispel excel expel infer inter prefer propel rebel refer
  repel transfer
  """

// Any other last syllable is taken to be stressed, unless its word is here.
const weak_words = """
  accustom audit ballot benefit blanket blossom bottom bracket bucket budget carol carpet catalog
  combat covet credit debut deposit develop edit elicit envelop exhibit exit fathom fidget focus
  gallop gossip hiccup inhabit inherit inhibit interpret limit market merit murmur orbit pencil
  picket pilot pivot plummet pocket profit prohibit revisit rivet rocket spirit stencil sugar target
  ticket toboggan trumpet visit wallop worship
  """

// A short vowel that's stressed doubles the one consonant after it, as in STOPPED.
fn doubles_its_end(base: Str) -> Bool {
  shape = base.replace("qu", "q").bytes
    .map(letter => if "aeiou".has(letter) { "V" } else { "C" })
    .join("")
  if not shape.ends_with("VC") or shape.ends_with("VVC") or ends_in_any(base, "w x y") {
    return false
  }

  is_one_syllable = not shape[..shape.size - 2].has('V')
  is_one_syllable
    or is_among(base, strong_words)
    or not (ends_in_any(base, weak_endings) or is_among(base, weak_words))
}

fn ends_in_y_after_consonant(base: Str) -> Bool {
  base.ends_with("y") and not ends_in_any(base, "ay ey oy uy")
}

// These end in a hard CH, which takes a plain S.
const hard_words = "epoch loch monarch stomach"

// These take ES, where other words that end in O take a plain S.
const oes_words = """
  buffalo do domino echo go hero mango mosquito motto outdo overdo potato redo superhero tomato
  tornado undergo undo veto volcano
  """

fn with_s(base: Str) -> Text {
  if ends_in_y_after_consonant(base) { return "{base[..base.size - 1]}ies" }
  hisses = ends_in_any(base, "s x z sh ch") and not is_among(base, hard_words)
  if hisses or is_among(base, oes_words) { "{base}es" } else { "{base}s" }
}

fn with_ending(base: Str, ending: Str) -> Text {
  if ending == "s" { return with_s(base) }
  stem = base[..base.size - 1]
  if ending == "ing" {
    if base.ends_with("ie") { return "{stem[..stem.size - 1]}ying" }
    if ends_in_any(base, "ee oe ye y") { return "{base}ing" }
  }

  if base.ends_with("e") { return "{stem}{ending}" }
  if ends_in_y_after_consonant(base) { return "{stem}i{ending}" }
  if doubles_its_end(base) { "{base}{base[stem.size..]}{ending}" } else { "{base}{ending}" }
}

// Each of these was read by hand. It has no ending, in spite of its looks, or an irregular one.
const exceptions = """
  abed according aerobics alas alias alms always analyses analysis anything appendices arrest
  ashamed atlas attest axis basis being beloved bestselling bias birdseed bleed bobsled bookshelves
  breathtaking breed calves cancelled cancelling canvas ceiling chaos chilies coed congratulations
  conquest contest cosmos creed crises crisis crocheted crocheting cunning dais darling debris deed
  detest diabetes diagnosis dibs digest dis dishonest downstairs dregs duckling dumpling during
  dwarves earring eldest elves embed emphasis ethos everlasting everything exceed farthest flatbed
  forthcoming frolicked frolicking furthest gas goggles goodies gosling greed guest gymnastics
  halfhearted handwriting harvest has hatchling hatred headquarters heed his hooves housewives
  hundred hypotheses hypothesis ibis indebted indeed indices inexperienced infest inkling interest
  invest iris its jagged jeans kindhearted kindred knives kudos labelled lemming lens lighthearted
  lightning loaves lopsided manifest mathematics mimicked mimicking misled molasses morning mottos
  naked northwest nosebleed nothing nowadays oases oasis offspring oncoming ongoing oops ourselves
  outdated outgoing outskirts outstanding overjoyed overseas oversized painstaking pajamas panicked
  panicking parentheses parenthesis pending perhaps physics picnicked picnicking plaything politics
  proceed protest pudding quest quizzes rainforest reed renowned request reseed retest riverbed
  sacred sans sapling scarves scissors seaweed seedling selves series sheaves shortcoming shyest
  sibling sideways sightseeing singeing sis something sophisticated southwest species speed starling
  steed sterling succeed suds suggest sunglasses tennis thanksgiving themselves thermos thesis
  thieves this thoroughbred tis tongs tornados travelled travelling trellis trousers tweezers
  unarmed unattended unchanged undecided undisturbed undoubted unemployed unending unexpected
  unfinished unharmed uninvited unlimited unmarked unmarried unnamed unnoticed unopened unprepared
  unrelated unrest unsolved untamed untouched unused unwanted unwilling upcoming uprising upstairs
  vertices was wharves whereas whizzes whoops wives wolves woodshed worshipped worshipping wretched
  yes yikes yourselves
  """

// The ING of BRING isn't an ending, since it has the word's only vowel.
fn seems_to_have(word: Str, ending: Str) -> Bool {
  stem = word.strip_suffix(ending) else return false
  stem.bytes.any(letter => "aeiouy".has(letter)) and not ends_in_any(word, "ss us")
}

test "each word with an ending is rightly formed from another" {
  endings = ["s", "ed", "ing", "est"]
  var formed = Set<Text>()
  for base in "{all_words} ab ad ah ax be do go id if in oh op".words() {
    for ending in endings { formed.add(with_ending(base, ending)) }
  }

  unexplained = all_words.words()
    .list()
    .filter(word => not formed.has(word) and endings.any(ending => seems_to_have(word, ending)))
  expect unexplained.filter(word => not is_among(word, exceptions)).join(" ") == ""
}

// These keep their past the same, so they have no forms to list in vocabulary.tests.
const unchanging_verbs =
  "bet burst cast cost cut hit hurt let put quit read set shed shut split spread"

// Each of these is a second past that's also right, or belongs to another word.
const regular_pasts = """
  burned dived dreamed dwelled hanged leaned leaped learned lied lighted misspelled mowed pleaded
  proved putted reared relayed relied reseed sawed seed sewed shaved sheared shined showed singed
  smelled sneaked sowed spelled spilled spoiled strewed stringed swelled unlearned weaved winded
  """

test "an irregular verb has no regular past by mistake, even with a prefix" {
  verbs =
    "{irregular_verbs} {unchanging_verbs}".words().list().map(family => Text(family.cut('/').0))
  var pasts = List<Text>()
  for prefix in ["", "fore", "mis", "out", "over", "re", "un", "under", "up", "with"] {
    for verb in verbs { pasts.push(prefix + with_ending(verb, "ed")) }
  }

  expect pasts.filter(past => word_list.has(past) and not is_among(past, regular_pasts)).join(" ")
    == ""
}
