// Why counting by weights gives the same numbers as listing every code and every draw.
part of codes

spec fn heard(codes: [[Char]], confusables: Confusables) -> [[Char]] {
  codes.map(code => confusables.sounds_of(code))
}

spec fn others(pool: [[Char]], sound: [Char]) -> [[Char]] { pool.filter(each => each != sound) }

// The ways to draw `live` different sounds from `pool`, which has an entry for each code.
spec fn different_draws(pool: [[Char]], live: Int) -> Int {
  decreases max(live, 0)

  if live <= 0 { return 1 }
  pool.sum(sound => different_draws(others(pool, sound), live - 1))
}

proof fn others_commute(pool: [[Char]], a: [Char], b: [Char]) {
  claim others(others(pool, a), b) == others(others(pool, b), a)
}

proof fn count_in_others(pool: [[Char]], left_out: [Char], sound: [Char]) {
  claim others(pool, left_out).count_of(sound)
    == if sound == left_out { 0 } else { pool.count_of(sound) }
}

spec fn endings(lasts: [[Char]], pool: [[Char]], live: Int) -> Int {
  lasts.sum(sound => different_draws(others(pool, sound), live))
}

proof fn split_endings(lasts: [[Char]], pool: [[Char]], sound: [Char], live: Int) {
  claim endings(lasts, pool, live)
    == endings(others(lasts, sound), pool, live)
      + lasts.count_of(sound) * different_draws(others(pool, sound), live)

  if lasts.size > 0 { split_endings(lasts[..lasts.size - 1], pool, sound, live) }
}

proof fn endings_with_or_without(lasts: [[Char]], pool: [[Char]], sound: [Char], live: Int) {
  require live >= 0, not lasts.has(sound)
  decreases (live, 1, lasts.size)
  claim endings(lasts, pool, live)
    == endings(lasts, others(pool, sound), live)
      + live * pool.count_of(sound) * endings(lasts, others(pool, sound), live - 1)

  if lasts.last() is some(last) {
    endings_with_or_without(lasts[..lasts.size - 1], pool, sound, live)
    with_or_without(others(pool, last), sound, live)
    others_commute(pool, last, sound)
    count_in_others(pool, last, sound)
  }
}

// A draw of different sounds either leaves out a given sound, or has it once.
proof fn with_or_without(pool: [[Char]], sound: [Char], live: Int) {
  require live >= 0
  decreases (live, 0, 0)
  claim different_draws(pool, live)
    == different_draws(others(pool, sound), live)
      + live * pool.count_of(sound) * different_draws(others(pool, sound), live - 1)

  if live > 0 {
    split_endings(pool, pool, sound, live - 1)
    endings_with_or_without(others(pool, sound), pool, sound, live - 1)
  }
}

// `sounds` lists each sound in `pool` once, and `weights` says how often the pool has it.
spec fn is_tally(sounds: [[Char]], weights: [Int], pool: [[Char]]) -> Bool {
  weights == sounds.map(sound => pool.count_of(sound))
    and (every sound in sounds { sounds.count_of(sound) == 1 and pool.has(sound) })
    and every sound in pool { sounds.has(sound) }
}

proof fn tally_without_last(sounds: [[Char]], weights: [Int], pool: [[Char]]) {
  require is_tally(sounds, weights, pool), sounds.size > 0
  claim is_tally(
    sounds[..sounds.size - 1],
    weights[..sounds.size - 1],
    others(pool, sounds[sounds.size - 1]),
  )
}

proof fn tally_counts_draws(sounds: [[Char]], weights: [Int], pool: [[Char]], live: Int) {
  require is_tally(sounds, weights, pool), live >= 0
  decreases sounds.size
  claim different_draws(pool, live) == clean_draws(weights, live)
  claim pool.size == weights.sum()

  if sounds.last() is some(last) {
    rest = sounds.size - 1
    tally_without_last(sounds, weights, pool)
    with_or_without(pool, last, live)
    tally_counts_draws(sounds[..rest], weights[..rest], others(pool, last), live)
    if live > 0 {
      tally_counts_draws(sounds[..rest], weights[..rest], others(pool, last), live - 1)
    }
  }
}

// The codes whose sounds aren't among `taken`.
spec fn available(pool: [[Char]], taken: [[Char]]) -> [[Char]] {
  pool.filter(sound => not taken.has(sound))
}

spec fn is_clear(draw: [[Char]], confusables: Confusables, taken: [[Char]]) -> Bool {
  not has_collision(draw, confusables)
    and every code in draw { not taken.has(confusables.sounds_of(code)) }
}

proof fn one_more_code(draw: [[Char]], code: [Char], confusables: Confusables, taken: [[Char]]) {
  spec sound = confusables.sounds_of(code)
  claim is_clear(draw + [code], confusables, taken)
    == (not taken.has(sound) and is_clear(draw, confusables, taken + [sound]))

  prove every earlier in draw {
    sound_alike(earlier, code, confusables) == (confusables.sounds_of(earlier) == sound)
  }
}

spec fn clear_count(listed: [[[Char]]], confusables: Confusables, taken: [[Char]]) -> Int {
  listed.count(draw => is_clear(draw, confusables, taken))
}

proof fn clear_with_last(
  starts: [[[Char]]],
  code: [Char],
  confusables: Confusables,
  taken: [[Char]],
) {
  spec sound = confusables.sounds_of(code)
  claim clear_count(starts.map(start => start + [code]), confusables, taken)
    == if taken.has(sound) { 0 } else { clear_count(starts, confusables, taken + [sound]) }

  if starts.last() is some(last) {
    clear_with_last(starts[..starts.size - 1], code, confusables, taken)
    one_more_code(last, code, confusables, taken)
  }
}

proof fn one_more_taken(pool: [[Char]], taken: [[Char]], sound: [Char]) {
  claim available(pool, taken + [sound]) == others(available(pool, taken), sound)
}

proof fn clear_endings(
  lasts: [[Char]],
  codes: [[Char]],
  confusables: Confusables,
  taken: [[Char]],
  live: Int,
) {
  require live >= 0
  decreases (live, 1, lasts.size)
  claim clear_count(extended(draws(codes, live), lasts), confusables, taken) == endings(
    available(heard(lasts, confusables), taken),
    available(heard(codes, confusables), taken),
    live,
  )

  if lasts.last() is some(last) {
    sound = confusables.sounds_of(last)
    clear_endings(lasts[..lasts.size - 1], codes, confusables, taken, live)
    clear_with_last(draws(codes, live), last, confusables, taken)
    clear_draws(codes, confusables, taken + [sound], live)
    one_more_taken(heard(codes, confusables), taken, sound)
  }
}

proof fn clear_draws(codes: [[Char]], confusables: Confusables, taken: [[Char]], live: Int) {
  require live >= 0
  decreases (live, 0, 0)
  claim clear_count(draws(codes, live), confusables, taken)
    == different_draws(available(heard(codes, confusables), taken), live)

  if live > 0 { clear_endings(codes, codes, confusables, taken, live - 1) }
}

proof fn extended_size<T: Exact>(starts: [[T]], items: [T]) {
  claim extended(starts, items).size == starts.size * items.size
}

proof fn draw_count(codes: [[Char]], live: Int) {
  claim draws(codes, live).size == big.power(codes.size, live)

  if live > 0 {
    draw_count(codes, live - 1)
    extended_size(draws(codes, live - 1), codes)
  }
}

proof fn tally_counts_collisions(
  sounds: [[Char]],
  weights: [Int],
  codes: [[Char]],
  confusables: Confusables,
  live: Int,
) {
  require is_tally(sounds, weights, heard(codes, confusables)), live >= 0
  claim draws(codes, live).size == all_draws(weights, live)
  claim collisions(codes, confusables, live)
    == all_draws(weights, live) - clean_draws(weights, live)

  draw_count(codes, live)
  clear_draws(codes, confusables, [], live)
  prove available(heard(codes, confusables), []) == heard(codes, confusables)
  tally_counts_draws(sounds, weights, heard(codes, confusables), live)
}
