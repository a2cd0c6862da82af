// What a reader can see of a text: all that's left without its invisible characters, and without
// the spaces at either end.
import unicode

// Most blank lines are empty, which is quicker to test.
pub fn looks_blank(text: Str) -> Bool { text.is_empty() or visible_span(text).is_empty() }

// What names are compared by. Invisible characters go before accents are joined to their letters,
// since one can come between the two.
pub fn as_seen(text: Str) -> Text {
  var seen = ""
  for letter in visible_span(text).chars {
    if not is_invisible(letter) { seen.push_char(letter) }
  }

  unicode.nfc(seen)
}

// From the first character that can be seen to the last.
fn visible_span(text: Str) -> Str {
  unicode.trim_where(text, letter => letter.is_space() or is_invisible(letter))
}

fn is_invisible(letter: Char) -> Bool { unicode.is_default_ignorable(letter) }
