import ./helpers { flake, paper_with, sample_letters, snow, with_aside, written }
import ./search

expect encode(paper_with([snow()])) == "snowflakewinterice-iaibicid"

expect encode(with_aside(paper_with([snow(), flake()]), "snow"))
  == "snowflakewinterice-.iaibicid-ieifigihii"

expect decode("") is none and decode("snow-iaibicid") is none

test "a word that breaks a rule is left out" {
  // These are SNOW again, AREA with one A, a SOW that jumps, an unlisted SNO, and some nonsense.
  forged = each("iqipioin", "igjgjfig", "iaicid", "iaibic", "iai", "zz", "é", "")
  expect decode("{written("snow")}-{forged}") == paper_with([snow()])
}

test "a dot before a word that's left out sets no other word aside" {
  // These are SNOW again by two trails, an unlisted SNO, FLAKE with a stray dot, and some nonsense.
  forged = each(".iaibicid", ".iqipioin", ".iaibic", "..ieifigihii", "ieifigihii.", ".", ".é")
  expect decode("{written("snow")}-{forged}") == paper_with([snow()])
}

test "a paper reads back as it was written" (picks: List<u8>, blank: sheet.Slot) {
  var paper = paper_with([])
  for pick in picks {
    word = paper.trace(sample_trails[Int(pick) % sample_trails.size]) catch _ { continue }
    paper.set_in_lace(word.text, pick % 3 != 0)
  }

  paper.write(blank, none)
  expect decode(encode(paper)) == paper
}

test "no text makes the reader panic" (text: Text) {
  _ = decode(text)
  expect decode("{sample_letters}-{text}") is not none
}

const sample_trails: List<Trail> =
  search.hidden_words(Wedge(sample_letters)).values().flat_map(trails => trails)
