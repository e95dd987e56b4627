// These tests run the real main on a simulated machine. Those of the plain report are here, and
// scenarios/ has a file for each other subject.
import server/scenarios { CommandResult, run_command }
import ./scenarios/note_texts { outside_alphabet_note }

pub fn with_tool(scene: fn()) {
  scenarios.run(main, autostart: false, files: [("days.txt", "\u{feff}3\r\n9\r\n2x2\r\n")], scene)
}

pub fn refused(exit_code: u8, message: Str) -> CommandResult {
  CommandResult { exit_code, stderr: "code-budget: {message}\n" }
}

const booking_report = """
  Riskiest day: day 7, with 700 live codes
  Risk budget:  exactly 0.1% (1 in 1,000)

  Your template is over the budget.
    Template:         BK-******
    Length:           9 characters, 6 random
    Possible codes:   2,176,782,336
    Distinguishable:  594,823,321
    Collision chance: about 0.2928% (1 in 342)
    Retry chance:     about 0.0008378% (1 in 119,362)

  This is the shortest length within the budget.
    Template:         BK-*******
    Length:           10 characters, 7 random
    Possible codes:   78,364,164,096
    Distinguishable:  17,249,876,309
    Collision chance: about 0.01403% (1 in 7,128)
    Retry chance:     about 0.00004008% (1 in 2,494,716)

  """

test "it reports the riskiest day, the template's odds and the shortest length" with scenarios {
  with_tool(() => {
    for confusable in ["-c 0O,1I,MN,BDPTV", "-c 0O,1I -c 'MN BDP' --confusable PTV"] {
      expect run_command("'BK-******' 100x5 160 40 --lifetime 7 --budget 0.1% {confusable}")
        == CommandResult { stdout: booking_report }
    }
  })
}

const just_right_report = """
  Riskiest day: day 1, with 2 live codes
  Risk budget:  exactly 39.07%

  Your template is within the budget.
    Template:         **
    Length:           2 characters, 2 random
    Possible codes:   16
    Distinguishable:  4
    Collision chance: about 39.06%
    Retry chance:     about 39.06%

  That's also the shortest length within the budget.

  """

test "a template that's just right isn't shown twice" with scenarios {
  with_tool(() => {
    expect run_command("'**' 2 -l 1 -b 39.07% -a A-D -c ABC")
      == CommandResult { stdout: just_right_report }
  })
}

const shortened_report = """
  Riskiest day: day 1, with 2 live codes
  Risk budget:  exactly 0.1% (1 in 1,000)

  Your template is within the budget.
    Template:         \\#-##-##/7
    Length:           9 characters, 4 random
    Possible codes:   10,000
    Distinguishable:  10,000
    Collision chance: 1/10000
    Retry chance:     1/10000

  This is the shortest length within the budget.
    Template:         \\#-##-#/7
    Length:           8 characters, 3 random
    Possible codes:   1,000
    Distinguishable:  1,000
    Collision chance: 1/1000
    Retry chance:     1/1000

  """

test "a template that's longer than it needs to be is shortened around its fixed characters"
    with scenarios {
  with_tool(() => {
    expect run_command(`'\#-##-##/7' 2 -l 1 -b 1/1000 --fractions`)
      == CommandResult { stdout: shortened_report }
  })
}

test "a recommended template that's copied back is just right, with the same odds" with scenarios {
  with_tool(() => {
    arguments = "40x3 -l 2 -b 1% -c 0O,1I,59"
    for (given, recommended) in [
      (`\#?-#/\\`, `\#?-#####/\\`),
      (`Zü *?*#-*?*-O\*`, `Zü *?*#-*-O\*`),
    ] {
      advice = run_command("'{given}' {arguments}").stdout
      (_, some(details)) = advice.cut_text("This is the shortest length within the budget.\n")
        else panic("it recommends another length")
      expect details.starts_with("  Template:         {recommended}\n")
      expect run_command("'{recommended}' {arguments}").stdout.ends_with(
        "Your template is within the budget.\n{details}\nThat's also the shortest length within the budget.\n"
      )
    }
  })
}

test "a template whose chance equals the budget is within it, and a hair more is over"
    with scenarios {
  with_tool(() => {
    expect run_command("'###' 2 -l 1 -b 0.1%").stdout.contains("Your template is within")
    expect run_command("'###' 2 -l 1 -b 0.09999999999999999999999%").stdout
      .contains("Your template is over")
  })
}

test "the chance is exactly one once live codes outnumber the distinguishable ones" with scenarios {
  with_tool(() => {
    expect run_command("'A#' 5 5 -l 2 -b 1% -c 59").stdout
      .contains("Collision chance: exactly 1 (certain)")
    expect run_command("'A#' 5 4 -l 2 -b 1% -c 59").stdout
      .contains("Collision chance: about 99.93%")
  })
}

const nearly_certain_report = """
  Riskiest day: day 1, with 50 live codes
  Risk budget:  exactly 50%

  Your template is over the budget.
    Template:         ##
    Length:           2 characters, 2 random
    Possible codes:   100
    Distinguishable:  100
    Collision chance: over 99.99%, but not certain
    Retry chance:     exactly 49%

  This is the shortest length within the budget.
    Template:         ####
    Length:           4 characters, 4 random
    Possible codes:   10,000
    Distinguishable:  10,000
    Collision chance: about 11.55%
    Retry chance:     exactly 0.49% (1 in 204)

  """

test "a collision that's nearly certain isn't shown as certain" with scenarios {
  with_tool(() => {
    expect run_command("'##' 50 -l 1 -b 50%") == CommandResult { stdout: nearly_certain_report }
  })
}

test "--fractions writes the odds in full" with scenarios {
  with_tool(() => {
    expect run_command("'*' 3 -l 1 -b 90% -a A-D -c AB --fractions").stdout
      .contains("  Collision chance: 13/16\n  Retry chance:     7/10\n")
  })
}

const single_sound_report = """
  Riskiest day: day 1, with 2 live codes
  Risk budget:  exactly 1% (1 in 100)

  Your template is over the budget.
    Template:         #*
    Length:           2 characters, 2 random
    Possible codes:   20
    Distinguishable:  10
    Collision chance: exactly 10% (1 in 10)
    Retry chance:     exactly 10% (1 in 10)

  No length is within the budget, since the last random character has only one sound.

  """

test "it exits with 1 if no length is within the budget" with scenarios {
  with_tool(() => {
    zero = run_command("'##' 2 -l 1 -b 0%")
    expect zero.exit_code == 1 and zero.stdout.ends_with("two codes may always be the same.\n")
    expect run_command("'#*' 2 -l 1 -b 1% -a MN -c MN") == CommandResult {
      exit_code: 1,
      stdout: single_sound_report + outside_alphabet_note("0 1 2 3 4 5 6 7 8 9"),
    }
  })
}

test "no text makes a parser panic" (text: Text) {
  _ = Chance.parse(text)
  _ = Alphabet.parse(text) catch _ {}
  _ = Confusables.parse(text, Set.of(text.char_list())) catch _ {}
  _ = volumes.parse(text) catch _ {}
  _ = volumes.first_line_with_columns(text)
  given = Template.parse(text, Alphabet.digits()) catch _ { return }
  expect given.text() == text
}
