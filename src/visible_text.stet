// Text as a reader sees it. The saved types can't ask for this, since what they already hold has to
// load, so the mutations and the rules do.
import unicode

pub fn looks_blank(text: Str) -> Bool { as_seen(text).is_blank() }

// Drops invisible characters, and leaves just one space between words.
pub fn as_seen(text: Str) -> Text {
  var seen = ""
  for char in text.chars {
    if char.is_space() or char == blank_braille_cell {
      seen.push(' ')
    } else if unicode.is_printable(char) and not unicode.is_default_ignorable(char) {
      seen.push_char(char)
    }
  }

  unicode.words(seen).join(" ")
}

// Unicode calls this a symbol.
const blank_braille_cell: Char = '\u{2800}'
