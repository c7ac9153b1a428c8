// Reads single cells, as they're written in Brazil or by a program.
import text_search
import time { Date }
import unicode
import ../rules/person { Income, Reais }

// Takes 2026-03-10 or 10/03/2026, where the day comes first.
pub fn date(cell: Str) -> Date? {
  [day, month, year] = cell.split('/').list() else return Date.parse(cell)
  if year.size != 4 { return none }
  Date.of(try year.to_int(), try month.to_int(), try day.to_int())
}

// Takes 1518.5, 1,518.50 or R$ 1.518,50. Money has at most two decimals, so a mark that has three
// digits after it can only be grouping thousands.
pub fn income(cell: Str) -> Income? {
  amount = (cell.strip_prefix("R$") else cell).replace("\u{a0}", " ").trim()
  mark = amount.bytes.find_last_where(byte => byte is '.' | ',') else amount.size
  has_decimals = 2 <= amount.size - mark <= 3
  whole = if has_decimals { amount[..mark] } else { amount[..] }
  decimals = if has_decimals { amount[mark + 1..] } else { "0" }
  if has_decimals and whole.has(amount[mark]) { return none }
  Income.of(try Reais.read("{try ungrouped(whole)}.{decimals}"))
}

fn ungrouped(whole: Str) -> Text? {
  groups = whole.split(if whole.has('.') { '.' } else { ',' }).list()
  if groups.any(group => group.is_empty() or not group.bytes.all(byte => byte.is_digit())) {
    return none
  }

  is_grouped_well = groups[0].size <= 3
    and not groups[0].starts_with("0")
    and groups[1..].all(group => group.size == 3)
  if groups.size > 1 and not is_grouped_well { return none }
  groups.join("")
}

pub fn yes_or_no(cell: Str) -> Bool? {
  match word(cell) {
    "yes" | "y" | "sim" | "s" | "true" | "x" | "1" => true
    "no" | "n" | "nao" | "false" | "" | "0" => false
    else => none
  }
}

// A heading or a keyword, without its capitals, accents and spaces.
pub fn word(cell: Str) -> Text { text_search.fold(unicode.trim(cell)).replace(" ", "_") }

// Windows-1252 has these from 0x80 to 0x9f, and is otherwise the same as Latin-1.
const windows_signs: List<Char> =
  "€\u{81}‚ƒ„…†‡ˆ‰Š‹Œ\u{8d}Ž\u{8f}\u{90}‘’“”•–—˜™š›œ\u{9d}žŸ".chars.list()

// Excel in Brazil saves Windows-1252.
pub fn decode(bytes: [u8]) -> Text {
  if bytes.utf8() is some(text) { return text }

  var text = ""
  for byte in bytes {
    text.push_char(if byte is 0x80..=0x9f { windows_signs[byte - 0x80] } else { Char(byte) })
  }

  text
}
