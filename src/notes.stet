// Points out input that's valid, but that understates the risk if it's a slip.
import ./characters { is_outside_ascii, is_punctuation }
import ./confusables { Confusables }
import ./request { Request }
import ./template { Template }
import ./volumes { Lifetime, Volumes }

const unused_lead = "Note: these are listed as confusable, but are never drawn:"
const outside_lead = "Note: --alphabet only sets *, so your template can still draw:"
const punctuation_lead = "Note: this punctuation is drawn as part of the alphabet:"
const non_ascii_lead = "Note: these characters outside ASCII are drawn as part of the alphabet:"
const cases_lead = "Note: these count as different sounds, unless you list them as confusable:"

// Whether one of the notes begins with `lead`, and has `char` after that.
spec fn is_noted(lines: [Text], lead: Str, char: Char) -> Bool {
  any line in lines { lists(line, lead, char) }
}

spec fn lists(line: Str, lead: Str, char: Char) -> Bool {
  start = lead.char_list()
  start.is_prefix_of(line.char_list()) and line.char_list()[start.size..].has(char)
}

// Returns the notes that end the report, in order.
pub fn of(request: Request) -> List<Text> {
  // If the template can draw a character that the alphabet leaves out, the user is told.
  claim every char: Char {
    if request.template.can_draw(char) and not request.template.alphabet.chars.has(char) {
      is_noted(result, outside_lead, char)
    }
  }

  // Punctuation is never drawn without their being told.
  claim every char: Char {
    if request.template.can_draw(char) and is_punctuation(char) {
      is_noted(result, punctuation_lead, char)
    }
  }

  // Nor is any character outside ASCII.
  claim every char: Char {
    if request.template.can_draw(char) and Int(char) > 127 {
      is_noted(result, non_ascii_lead, char)
    }
  }

  // Nor are both cases of an ASCII letter, as different sounds.
  claim every capital: Char {
    every small: Char {
      if capital is 'A'..='Z'
          and Int(small) - Int('a') == Int(capital) - Int('A')
          and request.template.star_can_draw(capital)
          and request.template.star_can_draw(small)
          and not request.confusables.confuses(capital, small) {
        is_noted(result, cases_lead, capital) and is_noted(result, cases_lead, small)
      }
    }
  }

  Request { template: given, confusables, daily, lifetime, .. } = request
  drawn = given.drawn_chars()
  candidates: List<Text?> = [
    on_short_volumes(daily, lifetime),
    on_unused_confusables(confusables, drawn),
    on_chars_outside_alphabet(given, drawn),
    on_punctuation(drawn),
    on_chars_outside_ascii(drawn),
    on_cases(given, confusables),
  ]

  candidates.filter_map(note => note)
}

fn on_short_volumes(daily: Volumes, lifetime: Lifetime) -> Text? {
  if daily.size >= lifetime { return none }
  "Note: codes are live for {lifetime.with_commas()} days, but the volumes cover only "
    + "{daily.size.with_commas()}. If codes are issued on other days too, the risk may be far "
    + "higher. Each volume is one day's: 500x30 is 500 a day for 30 days."
}

fn on_unused_confusables(confusables: Confusables, drawn: Set<Char>) -> Text? {
  listed = confusables.groups.flat_map(group => group)
  listing(unused_lead, listed.filter(char => not drawn.has(char)))
}

fn on_chars_outside_alphabet(given: Template, drawn: Set<Char>) -> Text? {
  claim every char: Char {
    if drawn.has(char) and not given.alphabet.chars.has(char) {
      result is some(line) and lists(line, outside_lead, char)
    }
  }

  alphabet = Set.of(given.alphabet.chars)
  listing(outside_lead, drawn.keys().filter(char => not alphabet.has(char)).sorted())
}

fn on_punctuation(drawn: Set<Char>) -> Text? {
  claim every char: Char {
    if drawn.has(char) and is_punctuation(char) {
      result is some(line) and lists(line, punctuation_lead, char)
    }
  }

  listing(punctuation_lead, drawn.keys().filter(is_punctuation).sorted())
}

fn on_chars_outside_ascii(drawn: Set<Char>) -> Text? {
  claim every char: Char {
    if drawn.has(char) and Int(char) > 127 {
      result is some(line) and lists(line, non_ascii_lead, char)
    }
  }

  listing(non_ascii_lead, drawn.keys().filter(is_outside_ascii).sorted())
}

fn on_cases(given: Template, confusables: Confusables) -> Text? {
  claim every capital in letters_with_two_sounds(given, confusables) {
    result is some(line)
      and lists(line, cases_lead, capital)
      and lists(line, cases_lead, capital.lower_ascii())
  }

  listing(cases_lead, letters_with_two_sounds(given, confusables), :both_cases)
}

// Returns the capital of each ASCII letter that a * draws in both cases, as different sounds.
fn letters_with_two_sounds(given: Template, confusables: Confusables) -> List<Char> {
  claim every char: Char {
    result.has(char)
      == (char is 'A'..='Z'
        and given.star_can_draw(char)
        and given.star_can_draw(char.lower_ascii())
        and not confusables.confuses(char, char.lower_ascii()))
  }

  if not given.has_star() { return [] }
  alphabet = given.alphabet.chars
  alphabet
    .filter(char => char is 'A'..='Z' and alphabet.has(char.lower_ascii()))
    .filter(capital => confusables.sound_of(capital) != confusables.sound_of(capital.lower_ascii()))
    .sorted()
}

// How a note lists its characters.
table Style  | separator: Str {
  as_given   | " "  // as in A B
  both_cases | ","  // as in Aa,Bb, which is how --confusable takes them
}

// Returns a note that lists the characters, or none if there aren't any.
fn listing(lead: Str, chars: [Char], style: Style = :as_given) -> Text? {
  claim every char in chars {
    result is some(line)
      and lists(line, lead, char)
      and if style is :both_cases { lists(line, lead, char.lower_ascii()) }
  }

  if chars.is_empty() { return none }
  var line: Text = lead
  for at, char in chars {
    invariant lead.char_list().is_prefix_of(line.char_list())
    invariant every done in chars[..at] {
      lists(line, lead, done) and if style is :both_cases { lists(line, lead, done.lower_ascii()) }
    }

    line.add(if at == 0 { " " } else { style.separator })
    line.push_char(char)
    if style is :both_cases { line.push_char(char.lower_ascii()) }
  }

  line
}
