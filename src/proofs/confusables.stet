// What follows from how confusable characters are merged into sounds.
part of confusables

// So two codes sound alike just when they have the same sounds.
pub proof fn confused_means_one_sound(confusables: Confusables, a: Char, b: Char) {
  claim confusables.confuses(a, b) == (confusables.sound(a) == confusables.sound(b))
}

pub proof fn weights_without_groups(confusables: Confusables, alphabet: Alphabet) {
  require confusables.groups.is_empty()
  claim every weight in confusables.weights(alphabet.chars) { weight == 1 }
  claim confusables.weights(alphabet.chars).sum() <= alphabet.chars.size
}

pub proof fn weights_fit_unicode(confusables: Confusables, alphabet: Alphabet) {
  claim confusables.weights(alphabet.chars).sum() <= 0x110000

  heard = confusables.sounds_of(alphabet.chars)
  counts_add_up(distinct(heard), heard)
  pigeonhole_in_range(alphabet.chars, char => Int(char), 0, 0x110000)
}

proof fn counts_add_up(listed: [Char], heard: [Char]) {
  require every sound in listed { listed.count_of(sound) == 1 }
  claim listed.map(sound => heard.count_of(sound)).sum() == heard.count(sound => listed.has(sound))

  if listed.size > 0 { counts_add_up(listed[..listed.size - 1], heard) }
}
