// The words of each note, with the blank line above it.

pub fn short_volumes_note(lifetime: Str, days: Str) -> Text {
  "\nNote: codes are live for {lifetime} days, but the volumes cover only {days}. "
    + "If codes are issued on other days too, the risk may be far higher. "
    + "Each volume is one day's: 500x30 is 500 a day for 30 days.\n"
}

pub fn undrawn_note(chars: Str) -> Text {
  "\nNote: these are listed as confusable, but are never drawn: {chars}\n"
}

pub fn outside_alphabet_note(chars: Str) -> Text {
  "\nNote: --alphabet only sets *, so your template can still draw: {chars}\n"
}

pub fn punctuation_note(chars: Str) -> Text {
  "\nNote: this punctuation is drawn as part of the alphabet: {chars}\n"
}

pub fn non_ascii_note(chars: Str) -> Text {
  "\nNote: these characters outside ASCII are drawn as part of the alphabet: {chars}\n"
}

pub fn cases_note(pairs: Str) -> Text {
  "\nNote: these count as different sounds, unless you list them as confusable: {pairs}\n"
}
