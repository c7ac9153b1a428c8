// Who counts as the same person, which goes by name and birthday and not by code. namesakes.stet
// asks it of people under two codes, and reused_codes.stet of people under one.
import text_search
import ./person { Person }

pub fn matches(one: Person, other: Person) -> Bool {
  one.born == other.born and plain_name(one.name) == plain_name(other.name)
}

// Two households may not agree on a name's capitals, accents and spaces.
pub fn plain_name(name: Str) -> Text {
  var plain = ""
  for letter in text_search.fold(name).chars {
    if not letter.is_space() { plain.push_char(letter) }
  }

  plain
}
