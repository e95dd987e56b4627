// These tests run the real main on a simulated machine. Those of the plain report are here, and
// scenarios/ has a file for each other subject.
import server/scenarios { CommandResult, run_command, write_file }

pub fn with_tool(scene: fn()) {
  scenarios.run(main, autostart: false, files: [("days.txt", "\u{feff}3\r\n9\r\n2x2\r\n")], scene)
}

pub fn refused(exit_code: u8, message: Str) -> CommandResult {
  CommandResult { exit_code, stderr: "code-budget: {message}\n" }
}

const booking_report = """
  Riskiest day: day 7, with 700 live codes
  Risk budget:  exactly 0.1% (1 in 1,000)

  Your template is over the budget.
    Template:         BK-******
    Length:           9 characters, 6 random
    Possible codes:   2,176,782,336
    Distinguishable:  594,823,321
    Collision chance: about 0.2928% (1 in 342)
    Retry chance:     about 0.0008378% (1 in 119,362)

  This is the shortest length within the budget.
    Template:         BK-*******
    Length:           10 characters, 7 random
    Possible codes:   78,364,164,096
    Distinguishable:  17,249,876,309
    Collision chance: about 0.01403% (1 in 7,128)
    Retry chance:     about 0.00004008% (1 in 2,494,716)

  """

test "it reports the riskiest day, the template's odds and the shortest length" with scenarios {
  with_tool(() => {
    for confusable in ["-c 0O,1I,MN,BDPTV", "-c 0O,1I -c 'MN BDP' --confusable PTV"] {
      expect run_command("'BK-******' 100x5 160 40 --lifetime 7 --budget 0.1% {confusable}")
        == CommandResult { stdout: booking_report }
    }
  })
}

const just_right_report = """
  Riskiest day: day 1, with 2 live codes
  Risk budget:  exactly 39.07%

  Your template is within the budget.
    Template:         **
    Length:           2 characters, 2 random
    Possible codes:   16
    Distinguishable:  4
    Collision chance: about 39.06%
    Retry chance:     about 39.06%

  That's also the shortest length within the budget.

  """

test "a template that's just right isn't shown twice" with scenarios {
  with_tool(() => {
    expect run_command("'**' 2 -l 1 -b 39.07% -a A-D -c ABC")
      == CommandResult { stdout: just_right_report }
  })
}

const shortened_report = """
  Riskiest day: day 1, with 2 live codes
  Risk budget:  exactly 0.1% (1 in 1,000)

  Your template is within the budget.
    Template:         \\#-##-##/7
    Length:           9 characters, 4 random
    Possible codes:   10,000
    Distinguishable:  10,000
    Collision chance: 1/10000
    Retry chance:     1/10000

  This is the shortest length within the budget.
    Template:         \\#-##-#/7
    Length:           8 characters, 3 random
    Possible codes:   1,000
    Distinguishable:  1,000
    Collision chance: 1/1000
    Retry chance:     1/1000

  """

test "a template that's longer than it needs to be is shortened around its fixed characters"
    with scenarios {
  with_tool(() => {
    expect run_command(`'\#-##-##/7' 2 -l 1 -b 1/1000 --fractions`)
      == CommandResult { stdout: shortened_report }
  })
}

test "a recommended template that's copied back is just right, with the same odds" with scenarios {
  with_tool(() => {
    arguments = "40x3 -l 2 -b 1% -c 0O,1I,59"
    for (given, recommended) in [
      (`\#?-#/\\`, `\#?-#####/\\`),
      (`Zü *?*#-*?*-O\*`, `Zü *?*#-*-O\*`),
    ] {
      advice = run_command("'{given}' {arguments}").stdout
      (_, some(details)) = advice.cut_text("This is the shortest length within the budget.\n")
        else panic("it recommends another length")
      expect details.starts_with("  Template:         {recommended}\n")
      expect run_command("'{recommended}' {arguments}").stdout.ends_with(
        "Your template is within the budget.\n{details}\nThat's also the shortest length within the budget.\n"
      )
    }
  })
}

test "a template whose chance equals the budget is within it, and a hair more is over"
    with scenarios {
  with_tool(() => {
    expect run_command("'###' 2 -l 1 -b 0.1%").stdout.contains("Your template is within")
    expect run_command("'###' 2 -l 1 -b 0.09999999999999999999999%").stdout
      .contains("Your template is over")
  })
}

test "the chance is exactly one once live codes outnumber the distinguishable ones" with scenarios {
  with_tool(() => {
    expect run_command("'A#' 5 5 -l 2 -b 1% -c 59").stdout
      .contains("Collision chance: exactly 1 (certain)")
    expect run_command("'A#' 5 4 -l 2 -b 1% -c 59").stdout
      .contains("Collision chance: about 99.93%")
  })
}

const nearly_certain_report = """
  Riskiest day: day 1, with 50 live codes
  Risk budget:  exactly 50%

  Your template is over the budget.
    Template:         ##
    Length:           2 characters, 2 random
    Possible codes:   100
    Distinguishable:  100
    Collision chance: over 99.99%, but not certain
    Retry chance:     exactly 49%

  This is the shortest length within the budget.
    Template:         ####
    Length:           4 characters, 4 random
    Possible codes:   10,000
    Distinguishable:  10,000
    Collision chance: about 11.55%
    Retry chance:     exactly 0.49% (1 in 204)

  """

test "a collision that's nearly certain isn't shown as certain" with scenarios {
  with_tool(() => {
    expect run_command("'##' 50 -l 1 -b 50%") == CommandResult { stdout: nearly_certain_report }
  })
}

test "--fractions writes the odds in full" with scenarios {
  with_tool(() => {
    expect run_command("'*' 3 -l 1 -b 90% -a A-D -c AB --fractions").stdout
      .contains("  Collision chance: 13/16\n  Retry chance:     7/10\n")
  })
}

test "it notes volumes that cover less than a lifetime" with scenarios {
  with_tool(() => {
    expect run_command("'###' 5x2 -l 3 -b 1%").stdout.ends_with(
      "\n\nNote: codes are live for 3 days, but the volumes cover only 2. If codes are issued on other days too, the risk may be far higher. Each volume is one day's: 500x30 is 500 a day for 30 days.\n"
    )
    expect not run_command("'###' 5x3 -l 3 -b 1%").stdout.contains("Note")
  })
}

const one_day_report = """
  Riskiest day: day 1, with 500 live codes
  Risk budget:  exactly 1% (1 in 100)

  Your template is within the budget.
    Template:         ******
    Length:           6 characters, 6 random
    Possible codes:   2,176,782,336
    Distinguishable:  2,176,782,336
    Collision chance: about 0.005731% (1 in 17,450)
    Retry chance:     about 0.00002292% (1 in 4,362,289)

  This is the shortest length within the budget.
    Template:         *****
    Length:           5 characters, 5 random
    Possible codes:   60,466,176
    Distinguishable:  60,466,176
    Collision chance: about 0.2061% (1 in 485)
    Retry chance:     about 0.0008253% (1 in 121,175)

  Note: codes are live for 90 days, but the volumes cover only 1. If codes are issued on other days too, the risk may be far higher. Each volume is one day's: 500x30 is 500 a day for 30 days.

  """

test "one volume for a long lifetime gets a warning that the risk may be higher" with scenarios {
  with_tool(() => {
    expect run_command("'******' 500 -l 90 -b 1%") == CommandResult { stdout: one_day_report }
  })
}

test "it notes confusable characters that are never drawn" with scenarios {
  with_tool(() => {
    expect run_command("'l-?#' 5 -l 1 -b 1% -c 0o,1Il").stdout
      .ends_with("\n\nNote: these are listed as confusable, but are never drawn: o l\n")
  })
}

test "it notes what # and ? can draw that the alphabet lacks" with scenarios {
  with_tool(() => {
    plain = run_command("'??????' 2400 -l 1 -b 1%").stdout
    expect plain.contains("Collision chance: about 0.9276% (1 in 108)")
    expect run_command("'??????' 2400 -l 1 -b 1% -a A-HJ-NP-Z") == CommandResult {
      stdout: plain + "\nNote: --alphabet only sets *, so your template can still draw: I O\n",
    }
  })
}

test "it notes punctuation in the alphabet, if the template draws it" with scenarios {
  with_tool(() => {
    // This alphabet has 37 characters too.
    plain = without_cases_note(run_command("'****' 20 -l 1 -b 1% -a A-Za0-9"))
    expect plain.contains("Possible codes:   1,874,161")
    expect run_command("'****' 20 -l 1 -b 1% -a A-Z/0-9") == CommandResult {
      stdout: plain + "\nNote: this punctuation is drawn as part of the alphabet: /\n",
    }

    fixed_star = run_command(`'\*####' 5 -l 1 -b 1% -a 0-9_`)
    expect fixed_star == run_command(`'\*####' 5 -l 1 -b 1%`)
    expect fixed_star.exit_code == 0 and not fixed_star.stdout.contains("Note")
  })
}

fn non_ascii_note(chars: Str) -> Text {
  "\nNote: these characters outside ASCII are drawn as part of the alphabet: {chars}\n"
}

test "it notes characters outside ASCII, by code point, if the template draws them" with scenarios {
  with_tool(() => {
    for (alphabet, chance, chars) in [
      ("“A-Z0-9”", "0.8103%", "“ ”"),
      ("A-Z，0-9", "0.9502%", "，"),
      ("👍A-Z0-9é", "0.8103%", "é 👍"),
      ("A-Z0-9\u{2800}", "0.9502%", "\u{2800}"),
    ] {
      result = run_command("'******' 7000 -l 1 -b 1% -a {alphabet}")
      expect result.exit_code == 0 and result.stdout.contains("Collision chance: about {chance}")
      expect result.stdout.ends_with("within the budget.\n{non_ascii_note(chars)}")
    }

    expect not run_command(`'é\*#' 5 -l 1 -b 1% -a 0-9é`).stdout.contains("Note")
  })
}

fn cases_note(pairs: Str) -> Text {
  "\nNote: these count as different sounds, unless you list them as confusable: {pairs}\n"
}

// For a job that has an `a` only to stand in for another character.
fn without_cases_note(result: CommandResult) -> Text {
  result.stdout.strip_suffix(cases_note("Aa")) else panic("it notes A and a")
}

const both_cases_report = """
  Riskiest day: day 1, with 40 live codes
  Risk budget:  exactly 1% (1 in 100)

  Your template is within the budget.
    Template:         ***
    Length:           3 characters, 3 random
    Possible codes:   238,328
    Distinguishable:  195,112
    Collision chance: about 0.5112% (1 in 196)
    Retry chance:     about 0.02562% (1 in 3,903)

  That's also the shortest length within the budget.

  """

test "it notes letters in both cases, unless the groups link them" with scenarios {
  with_tool(() => {
    pairs = "Cc,Dd,Ee,Ff,Gg,Hh,Ii,Jj,Kk,Ll,Mm,Nn,Oo,Pp,Qq,Rr,Ss,Tt,Uu,Vv,Ww,Xx,Yy,Zz"
    expect run_command("'***' 40 -l 1 -b 1% -a 0-9A-Za-z -c Aa,B8,8b,CD")
      == CommandResult { stdout: both_cases_report + cases_note(pairs) }

    job = "'******' 7000 -l 1 -b 1% -a 0-9A-Za-z"
    apart = run_command(job).stdout
    expect apart.contains("about 0.04312%") and apart.ends_with(cases_note("Aa,Bb,{pairs}"))
    linked = run_command("{job} -c Aa,Bb,{pairs}").stdout
    expect linked.contains("about 1.653%") and not linked.contains("Note")
  })
}

test "both cases are only noted if a * draws both" with scenarios {
  with_tool(() => {
    for arguments in [`'\*??#' -a 0-9A-Za-z`, "'?*' -a a-z", "'a*' -a A-Z", "'**' -a ABcd"] {
      result = run_command("{arguments} 5 -l 1 -b 1%")
      expect result.exit_code == 0 and not result.stdout.contains("different sounds")
    }
  })
}

const noted_report = """
  Riskiest day: day 2, with 10 live codes
  Risk budget:  exactly 0 (impossible)

  Your template is over the budget.
    Template:         ?#**
    Length:           4 characters, 4 random
    Possible codes:   300,560
    Distinguishable:  283,140
    Collision chance: about 0.01678% (1 in 5,958)
    Retry chance:     about 0.003357% (1 in 29,788)

  No length is within a budget of 0, since two codes may always be the same.

  """

const four_notes = """

  Note: codes are live for 3 days, but the volumes cover only 2. If codes are issued on other days too, the risk may be far higher. Each volume is one day's: 500x30 is 500 a day for 30 days.

  Note: these are listed as confusable, but are never drawn: l

  Note: --alphabet only sets *, so your template can still draw: 0 1 I O

  Note: this punctuation is drawn as part of the alphabet: - _

  """

test "the notes come in order, even if there's no length or the job is too large" with scenarios {
  with_tool(() => {
    options = "-l 3 -a 2-9A-HJ-NP-Z_- -c _-,Ll"
    expect run_command("'?#**' 5 5 -b 0% {options}")
      == CommandResult { exit_code: 1, stdout: noted_report + four_notes }

    large = run_command("'?#**' 5000000 5000000 -b 1% {options}")
    expect large.exit_code == 3 and large.stdout.ends_with("to work out exactly.\n{four_notes}")
  })
}

const all_notes_report = """
  Riskiest day: day 1, with 5 live codes
  Risk budget:  exactly 0 (impossible)

  Your template is over the budget.
    Template:         #**
    Length:           3 characters, 3 random
    Possible codes:   1,000
    Distinguishable:  810
    Collision chance: about 1.432% (1 in 70)
    Retry chance:     about 0.5754% (1 in 174)

  No length is within a budget of 0, since two codes may always be the same.

  """

const six_notes = """

  Note: codes are live for 3 days, but the volumes cover only 1. If codes are issued on other days too, the risk may be far higher. Each volume is one day's: 500x30 is 500 a day for 30 days.

  Note: these are listed as confusable, but are never drawn: M N

  Note: --alphabet only sets *, so your template can still draw: 0 1 2 3 4 5 6 7 8 9

  Note: this punctuation is drawn as part of the alphabet: /

  Note: these characters outside ASCII are drawn as part of the alphabet: é “ ”

  Note: these count as different sounds, unless you list them as confusable: Aa,Cc

  """

test "the notes on characters outside ASCII and on cases come last, however the job ends"
    with scenarios {
  with_tool(() => {
    options = "-l 3 -a ”a-c/A-Cé“ -c Bb,MN"
    expect run_command("'#**' 5 -b 0% {options}")
      == CommandResult { exit_code: 1, stdout: all_notes_report + six_notes }

    large = run_command("'#**' 5000000 -b 1% {options}")
    expect large.exit_code == 3 and large.stdout.ends_with("to work out exactly.\n{six_notes}")
  })
}

const single_sound_report = """
  Riskiest day: day 1, with 2 live codes
  Risk budget:  exactly 1% (1 in 100)

  Your template is over the budget.
    Template:         #*
    Length:           2 characters, 2 random
    Possible codes:   20
    Distinguishable:  10
    Collision chance: exactly 10% (1 in 10)
    Retry chance:     exactly 10% (1 in 10)

  No length is within the budget, since the last random character has only one sound.

  Note: --alphabet only sets *, so your template can still draw: 0 1 2 3 4 5 6 7 8 9

  """

test "it exits with 1 if no length is within the budget" with scenarios {
  with_tool(() => {
    zero = run_command("'##' 2 -l 1 -b 0%")
    expect zero.exit_code == 1 and zero.stdout.ends_with("two codes may always be the same.\n")
    expect run_command("'#*' 2 -l 1 -b 1% -a MN -c MN")
      == CommandResult { exit_code: 1, stdout: single_sound_report }
  })
}

test "a comma in the alphabet is refused, and isn't drawn as one more character" with scenarios {
  with_tool(() => {
    refusal =
      refused(2, "the alphabet can't have a comma: write it with no separators, as in A-Z0-9")
    expect run_command("'******' 7000 -l 1 -b 1% -a A-Z,0-9") == refusal
    expect run_command("'*' 2 -l 1 -b 60% -a ',.;' -c ',.;'") == refusal
  })
}

test "brackets in the alphabet are refused, whatever else is wrong with it" with scenarios {
  with_tool(() => {
    for alphabet in ["[A-Z0-9]", "[A-Z", "A-Z]", "[A-Z][0-9]", "[A-Z0-9-]", "[A-Z, 0-9]"] {
      expect run_command("'******' 7000 -l 1 -b 1% -a '{alphabet}'")
        == refused(2, "the alphabet can't have [ or ]: leave out the brackets, as in A-Z0-9")
    }
  })
}

test "a group with a character that isn't drawn is refused, unless it's an ASCII letter or digit"
    with scenarios {
  with_tool(() => {
    for (arguments, name) in [
      ("'????' 50 -c B/D,M/N", "/"),
      ("'????' 50 -a A-Z/ -c B/D,M/N", "/"),
      ("'????' 80 -c B-E", "-"),
      ("'????' 80 -c B–E", "–"),
      ("'????' 80 -a A-Z- -c B-E", "-"),
      ("'????' 80 -a A-Z- -c B-E --bounds", "-"),
      (`'\*????' 80 -a A-Z- -c B-E`, "-"),
      ("'??-??' 80 -c B-E", "-"),
      ("'É????' 80 -a A-ZÉ -c EÉ", "É"),
      ("'****' 80 -c 'B - E'", "-"),
      ("'****' 80 -a A-Z_ -c I_ -c 'BD;MN'", ";"),
      (`'****' 80 -c 'B\D'`, `\`),
      ("'*' 5 -c 'A\u{1b}'", "U+001B (a control character)"),
      ("'*' 3 -a AEÉ -c EE\u{301}", "U+0301 (invisible or only a part of a character)"),
      ("'*' 3 -c BD\u{a0}MN", "U+00A0 (invisible or only a part of a character)"),
    ] {
      expect run_command("{arguments} -l 1 -b 1%") == refused(
        2,
        "a confusable group has {name}, which your template can't draw: "
          + "write each group in full, with commas between groups, as in BCDE,MN",
      )
    }
  })
}

test "a link may be an undrawn letter, or any character that's drawn" with scenarios {
  with_tool(() => {
    direct = run_command("'****' 20 -l 1 -b 1% -a 0-9A-NP-Z -c 0Q").stdout
    expect direct.contains("Collision chance: about 0.01581% (1 in 6,324)")
    expect run_command("'****' 20 -l 1 -b 1% -a 0-9A-NP-Z -c 0O,OQ") == CommandResult {
      stdout: direct + "\nNote: these are listed as confusable, but are never drawn: O\n",
    }

    // The note on punctuation lists only ASCII, and leaves the rest to another.
    merged = without_cases_note(run_command("'****' 50 -l 1 -b 1% -a A-Za -c BDMNa"))
    expect run_command("'****' 50 -l 1 -b 1% -a A-Z– -c B–D,M–N")
      == CommandResult { stdout: merged + non_ascii_note("–") }
    expect run_command("'****' 50 -l 1 -b 1% -a A-Z/ -c B/D,M/N") == CommandResult {
      stdout: merged + "\nNote: this punctuation is drawn as part of the alphabet: /\n",
    }
  })
}

test "an invisible character or a separate accent is refused, and isn't counted" with scenarios {
  with_tool(() => {
    for (arguments, code) in [("-a AB\u{200b}", "200B"), ("-a AE\u{301}", "0301")] {
      expect run_command("'*' 3 -l 1 -b 80% {arguments}") == refused(
        2,
        "U+{code} is invisible or only a part of a character, so it can't be drawn or confused",
      )
    }
  })
}

test "no text makes a parser panic" (text: Text) {
  _ = Chance.parse(text)
  _ = Alphabet.parse(text) catch _ {}
  _ = Confusables.parse(text) catch _ {}
  _ = volumes.parse(text) catch _ {}
  _ = volumes.first_line_with_columns(text)
  given = Template.parse(text, Alphabet.digits()) catch _ { return }
  expect given.text() == text
}
