// Kinds of character, and how to name one in a message.
import unicode

pub fn code_point(char: Char) -> Text { "U+{Int(char).hex(4).upper_ascii()}" }

pub fn name_of(char: Char) -> Text {
  if char.is_unsafe_to_print() { return "{code_point(char)} (a control character)" }
  if is_complete(char) { return "{char}" }
  "{code_point(char)} (invisible or only a part of a character)"
}

// Whether a person sees this code point as one character, wherever it stands. One that can join a
// neighbor, such as an accent or a half of a flag, also joins a copy of itself.
pub fn is_complete(char: Char) -> Bool {
  unicode.char_width(char) > 0
    and not (char.is_space() or unicode.is_default_ignorable(char))
    and unicode.grapheme_count("{char}{char}") == 2
}

pub fn is_ascii_alphanumeric(char: Char) -> Bool { char is '0'..='9' | 'A'..='Z' | 'a'..='z' }

// Whether this is a visible ASCII character other than a letter or a digit.
pub fn is_punctuation(char: Char) -> Bool { char is '!'..='~' and not is_ascii_alphanumeric(char) }

pub fn is_outside_ascii(char: Char) -> Bool { char > '\u{7f}' }
