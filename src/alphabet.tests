import unicode
import ./characters { chars_where }

fn spelled(alphabet: Str) -> Text {
  Alphabet.parse(alphabet).chars.map(char => "{char}").join("")
}

test "an alphabet has characters and ranges" {
  expect spelled("2-5A-CXa-b") == "2345ABCXab"
  expect spelled("-ÄÖ") == "-ÄÖ"
  expect spelled("A-A_-") == "A_-"
}

test "an alphabet that's likely a mistake is refused" {
  expect spelled("") fails :empty_alphabet
  expect spelled(each("A B", "A\u{1b}")) fails :unreadable
  expect spelled("A-FC") fails :repeated('C')
  expect spelled("Z-A") fails :bad_range('Z', 'A')
  expect spelled("0-Z") fails :bad_range('0', 'Z')
  expect spelled("A-C-E") fails :stray_dash
}

test "an alphabet can have the letters and digits of any script, and symbols" {
  refused = chars_where(char => {
    if not (unicode.is_upper(char) or unicode.is_lower(char) or unicode.is_digit(char)) {
      return false
    }

    // One accent counts as lowercase.
    if unicode.category(char) is :nonspacing_mark { return false }
    _ = Alphabet.parse("{char}") catch _ { return true }
    false
  })

  expect refused == []
  expect spelled("中あ가بก€+👍") == "中あ가بก€+👍"
}
