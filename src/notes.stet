// Points out input that's valid, but that understates the risk if it's a slip.
import ./characters { Confusables, is_punctuation }
import ./request { Request }
import ./template { Template }

const unused_lead = "Note: these are listed as confusable, but are never drawn:"
const outside_lead = "Note: --alphabet only sets *, so your template can still draw:"
const punctuation_lead = "Note: this punctuation is drawn as part of the alphabet:"
const non_ascii_lead = "Note: these characters outside ASCII are drawn as part of the alphabet:"
const cases_lead = "Note: these count as different sounds, unless you list them as confusable:"

// Whether one of the notes begins with `lead`, and has `char` after that.
spec fn is_noted(lines: [Text], lead: Str, char: Char) -> Bool {
  any line in lines { lists(line, lead, char) }
}

spec fn lists(line: Str, lead: Str, char: Char) -> Bool {
  start = lead.char_list()
  start.is_prefix_of(line.char_list()) and line.char_list()[start.size..].has(char)
}

// Returns the notes that end the report.
pub fn of(request: Request) -> List<Text> {
  // If the template can draw a character that the alphabet leaves out, the user is told.
  claim every char: Char {
    if request.template.can_draw(char) and not request.template.alphabet.chars.has(char) {
      is_noted(result, outside_lead, char)
    }
  }

  // Punctuation is never drawn without their being told.
  claim every char: Char {
    if request.template.can_draw(char) and is_punctuation(char) {
      is_noted(result, punctuation_lead, char)
    }
  }

  // Nor is any character outside ASCII.
  claim every char: Char {
    if request.template.can_draw(char) and Int(char) > 127 {
      is_noted(result, non_ascii_lead, char)
    }
  }

  // Nor are both cases of an ASCII letter, as different sounds.
  claim every capital: Char {
    every small: Char {
      if capital is 'A'..='Z'
          and Int(small) - Int('a') == Int(capital) - Int('A')
          and request.template.star_can_draw(capital)
          and request.template.star_can_draw(small)
          and not request.confusables.confuses(capital, small) {
        is_noted(result, cases_lead, capital) and is_noted(result, cases_lead, small)
      }
    }
  }

  Request { template: given, confusables, daily, lifetime, .. } = request
  var lines = List<Text>()
  if daily.size < lifetime {
    lines.push(
      "Note: codes are live for {lifetime.with_commas()} days, but the volumes cover only "
        + "{daily.size.with_commas()}. If codes are issued on other days too, the risk may be far "
        + "higher. Each volume is one day's: 500x30 is 500 a day for 30 days."
    )
  }

  drawn = given.drawn_chars()
  unused = confusables.groups.flat_map(group => group).filter(char => not drawn.has(char))
  if not unused.is_empty() { lines.push(listing(unused_lead, unused)) }

  alphabet = Set.of(given.alphabet.chars)
  outside = drawn.keys().filter(char => not alphabet.has(char)).sorted()
  if not outside.is_empty() { lines.push(listing(outside_lead, outside)) }

  marks = drawn.keys().filter(is_punctuation).sorted()
  if not marks.is_empty() { lines.push(listing(punctuation_lead, marks)) }

  non_ascii = drawn.keys().filter(char => char > '\u{7f}').sorted()
  if not non_ascii.is_empty() { lines.push(listing(non_ascii_lead, non_ascii)) }

  letters = letters_with_two_sounds(given, confusables)
  if not letters.is_empty() { lines.push(case_listing(letters)) }

  lines
}

// Returns the capital of each ASCII letter that a * draws in both cases, as different sounds.
fn letters_with_two_sounds(given: Template, confusables: Confusables) -> List<Char> {
  claim every char: Char {
    result.has(char)
      == (char is 'A'..='Z'
        and given.star_can_draw(char)
        and given.star_can_draw(char.lower_ascii())
        and not confusables.confuses(char, char.lower_ascii()))
  }

  drawn = given.star_chars()
  drawn.keys()
    .filter(char => confusables.splits_cases(char) and drawn.has(char.lower_ascii()))
    .sorted()
}

fn listing(lead: Str, chars: [Char]) -> Text {
  claim every char in chars { lists(result, lead, char) }

  var line: Text = lead
  for char in chars { line.add(" {char}") }
  line
}

// Lists both cases of each letter as --confusable takes them, as in Aa,Bb.
fn case_listing(capitals: [Char]) -> Text {
  claim every capital in capitals {
    lists(result, cases_lead, capital) and lists(result, cases_lead, capital.lower_ascii())
  }

  var line: Text = cases_lead
  for at, capital in capitals {
    invariant cases_lead.char_list().is_prefix_of(line.char_list())
    invariant every done in capitals[..at] {
      lists(line, cases_lead, done) and lists(line, cases_lead, done.lower_ascii())
    }

    line.add(if at == 0 { " " } else { "," })
    line.add("{capital}{capital.lower_ascii()}")
  }

  line
}
