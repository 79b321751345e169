// How a word is spelled and measured, so that two ways of typing it count as one word.
import unicode

pub const max_word_bytes = 400

// Normalizing can take many times a text's memory. This leaves room for all that it shortens.
const max_typed_bytes = 10 * max_word_bytes

// Returns the one spelling that a word is stored in, or none if it's blank, too long or has a
// control character. NFKC joins accents to their letters, and writes the ligature ĳ as ij.
pub fn normalize(typed: Str) -> Text? {
  if typed.size > max_typed_bytes { return none }

  // NFKC takes ´ apart, and makes new apostrophes and hyphens, so marks are tidied on both sides.
  plain = with_plain_marks(unicode.nfkc(with_plain_marks(typed)))
  word = unicode.words(unicode.nfc(unicode.lower(plain))).join(" ")
  if not (1 <= word.size <= max_word_bytes) { return none }
  if word.char_list().any(char => char.is_unsafe_to_print()) { return none }
  word
}

// Writes apostrophes and hyphens as a keyboard does, and leaves out what's invisible.
fn with_plain_marks(text: Str) -> Text {
  var plain = ""
  for char in text.chars {
    match char {
      '‘' | '’' | '‛' | '\u{2bc}' | '´' => plain.add("'")
      '\u{2010}' => plain.add("-")
      else => if not unicode.is_default_ignorable(char) { plain.push_char(char) }
    }
  }

  plain
}

// The characters that a participant sees.
pub fn length(word: Str) -> Int { unicode.grapheme_count(word) }
