// A card as the query of an address, so that it can be sent without a server.
import url
import ./design { Colors, Design, max_line_length }
import ./notation
import ./paper { Paper }

pub data Gift { paper: Paper, look: Design }

pub fn Gift.query(self) -> Text {
  var query = ""
  url.add_param(edit query, "card", notation.encode(@paper))
  url.add_param(edit query, "greeting", @look.greeting)
  url.add_param(edit query, "signed", @look.signature)
  url.add_param(edit query, "colors", @look.colors.name)
  query
}

pub fn gift_in(query: Str) -> Gift? {
  paper = try notation.decode(try url.find_param(query, "card"))
  if paper.words.is_empty() { return none }
  look = Design {
    greeting: line_in(query, "greeting"),
    signature: line_in(query, "signed"),
    colors: Colors.from_name(line_in(query, "colors")) else :midnight,
  }

  Gift { paper, look }
}

fn line_in(query: Str, name: Str) -> Text {
  var line = ""
  for character in (url.find_param(query, name) else "").chars {
    if line.char_count() == max_line_length { break }
    line.push_char(character)
  }

  line
}
