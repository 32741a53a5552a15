// A card as the query of an address, so that it can be sent without a server.
import url
import ./design { Colors, Design, max_line_length }
import ./notation
import ./paper { Paper }

pub data Gift { paper: Paper, look: Design }

pub fn Gift.query(self) -> Text {
  claim carries(result, self) and @is_all_of(result)

  var query = ""
  url.add_param(edit query, "card", notation.encode(@paper))
  url.add_param(edit query, "greeting", @look.greeting)
  url.add_param(edit query, "signed", @look.signature)

  // This goes last, since part of a color's name isn't one. So a link that's cut short is noticed.
  url.add_param(edit query, "colors", @look.colors.name)
  query
}

pub fn gift_in(query: Str) -> Gift? {
  // So whoever opens a link gets the paper that was sent, and its wording if that fits on a card.
  claim every sent: Gift {
    if carries(query, sent) and sent.paper.has_lace() {
      result?.paper == sent.paper and (not fits_on_a_card(sent.look) or result == sent)
    }
  }

  paper = try notation.decode(try url.find_param(query, "card"))
  if not paper.has_lace() { return none }
  look = Design {
    greeting: line_in(query, "greeting"),
    signature: line_in(query, "signed"),
    colors: Colors.from_name(line_in(query, "colors")) else :midnight,
  }

  Gift { paper, look }
}

// This is false if any part of the card is missing from the link, or couldn't be read.
pub fn Gift.is_all_of(self, query: Str) -> Bool {
  claim if result { carries(query, self) }

  url.find_param(query, "card") == notation.encode(@paper)
    and url.find_param(query, "greeting") == @look.greeting
    and url.find_param(query, "signed") == @look.signature
    and url.find_param(query, "colors") == @look.colors.name
}

fn line_in(query: Str, name: Str) -> Text {
  spec whole = url.find_param(query, name) else ""
  claim if whole.char_count() <= max_line_length { result == whole }

  var line = ""
  for character in (url.find_param(query, name) else "").chars {
    invariant line + _rest == whole

    if line.char_count() == max_line_length { break }
    line.push_char(character)
  }

  line
}

spec fn fits_on_a_card(look: Design) -> Bool {
  look.greeting.char_count() <= max_line_length and look.signature.char_count() <= max_line_length
}

spec fn carries(query: Str, gift: Gift) -> Bool {
  url.find_param(query, "card") is some(card)
    and notation.is_written(card, gift.paper)
    and url.find_param(query, "greeting") == gift.look.greeting
    and url.find_param(query, "signed") == gift.look.signature
    and url.find_param(query, "colors") == gift.look.colors.name
}
