pub fn chars_where(is_wanted: fn(Char) -> Bool) -> List<Char> {
  var chars = List<Char>()
  for code in 0..=0x10ffff {
    if Char.of(u32(code)) is some(char) and is_wanted(char) { chars.push(char) }
  }

  chars
}

const marks = `!"#$%&'()*+,-./:;<=>?@[\]^_` + "`\{|}~"

expect chars_where(is_punctuation) == marks.char_list()
