// How --decimals writes the two chances.
import server/scenarios { CommandResult, run_command }
import ../main { refused, with_tool }

const four_places_report = """
  Riskiest day: day 2, with 40 live codes
  Risk budget:  exactly 1% (1 in 100)

  Your template is within the budget.
    Template:         BK-****
    Length:           7 characters, 4 random
    Possible codes:   1,679,616
    Distinguishable:  707,281
    Collision chance: 0.4074%
    Retry chance:     0.0204%

  That's also the shortest length within the budget.

  """

test "--decimals writes the two chances as bare percentages" with scenarios {
  with_tool(() => {
    expect run_command("'BK-****' 20x3 -l 2 -b 1% -c 0O,1I,MN,BDPTV --decimals 4")
      == CommandResult { stdout: four_places_report }
  })
}

const two_places_report = """
  Riskiest day: day 1, with 5 live codes
  Risk budget:  exactly 1% (1 in 100)

  Your template is over the budget.
    Template:         ##
    Length:           2 characters, 2 random
    Possible codes:   100
    Distinguishable:  100
    Collision chance: 9.65%
    Retry chance:     4.00%

  This is the shortest length within the budget.
    Template:         ###
    Length:           3 characters, 3 random
    Possible codes:   1,000
    Distinguishable:  1,000
    Collision chance: 1.00%
    Retry chance:     0.40%

  """

test "--decimals keeps trailing zeros" with scenarios {
  with_tool(() => {
    expect run_command("'##' 5 -l 1 -b 1% --decimals 2")
      == CommandResult { stdout: two_places_report }
  })
}

const no_places_report = """
  Riskiest day: day 1, with 2 live codes
  Risk budget:  exactly 12.5%

  Your template is within the budget.
    Template:         *
    Length:           1 character, 1 random
    Possible codes:   8
    Distinguishable:  8
    Collision chance: 13%
    Retry chance:     13%

  That's also the shortest length within the budget.

  """

test "--decimals 0 has no point, and rounds a half up" with scenarios {
  with_tool(() => {
    expect run_command("'*' 2 -l 1 -b 12.5% -a 1-8 --decimals 0")
      == CommandResult { stdout: no_places_report }
  })
}

const certain_places_report = """
  Riskiest day: day 1, with 11 live codes
  Risk budget:  exactly 1 (certain)

  Your template is within the budget.
    Template:         #
    Length:           1 character, 1 random
    Possible codes:   10
    Distinguishable:  10
    Collision chance: 100.00%
    Retry chance:     100.00%

  That's also the shortest length within the budget.

  """

test "--decimals writes a certain collision as 100%" with scenarios {
  with_tool(() => {
    expect run_command("'#' 11 -l 1 -b 100% --bounds --decimals 2")
      == CommandResult { stdout: certain_places_report }
  })
}

const impossible_places_report = """
  Riskiest day: day 1, with 1 live code
  Risk budget:  exactly 0 (impossible)

  Your template is within the budget.
    Template:         R?#
    Length:           3 characters, 2 random
    Possible codes:   260
    Distinguishable:  260
    Collision chance: 0.000000000000%
    Retry chance:     0.000000000000%

  This is the shortest length within the budget.
    Template:         R?
    Length:           2 characters, 1 random
    Possible codes:   26
    Distinguishable:  26
    Collision chance: 0.000000000000%
    Retry chance:     0.000000000000%

  """

test "--decimals writes an impossible collision as 0%" with scenarios {
  with_tool(() => {
    expect run_command("'R?#' 1x3 -l 1 -b 0% --decimals 12")
      == CommandResult { stdout: impossible_places_report }
  })
}

const extreme_places_report = """
  Riskiest day: day 1, with 50 live codes
  Risk budget:  exactly 0.001% (1 in 100,000)

  Your template is over the budget.
    Template:         ##
    Length:           2 characters, 2 random
    Possible codes:   100
    Distinguishable:  100
    Collision chance: over 99.99%
    Retry chance:     49.00%

  This is the shortest length within the budget.
    Template:         #########
    Length:           9 characters, 9 random
    Possible codes:   1,000,000,000
    Distinguishable:  1,000,000,000
    Collision chance: under 0.01%
    Retry chance:     under 0.01%

  """

test "--decimals never shows a possible collision as impossible or certain" with scenarios {
  with_tool(() => {
    expect run_command("'##' 50 -l 1 -b 0.001% --decimals 2")
      == CommandResult { stdout: extreme_places_report }
    expect run_command("'######' 2 -l 1 -b 0% --decimals 2").stdout
      .contains("  Collision chance: under 0.01%\n  Retry chance:     under 0.01%\n")
    expect run_command("'###' 1000 -l 1 -b 100% --decimals 0").stdout
      .contains("  Collision chance: over 99%\n  Retry chance:     over 99%\n")
  })
}

const bounded_places_report = """
  Riskiest day: day 90, with 45,000 live codes
  Risk budget:  exactly 1% (1 in 100)

  Your template is over the budget.
    Template:         BK-********
    Length:           11 characters, 8 random
    Possible codes:   2,821,109,907,456
    Distinguishable:  377,801,998,336
    Collision chance: at least 3.456644%, at most 3.580843%
    Retry chance:     at most 0.000160%

  This is the shortest length within the budget.
    Template:         BK-*********
    Length:           12 characters, 9 random
    Possible codes:   101,559,956,668,416
    Distinguishable:  10,578,455,953,408
    Collision chance: at least 0.176517%, at most 0.176832%
    Retry chance:     at most 0.000008%

  """

test "--decimals gives bounds the same places" with scenarios {
  with_tool(() => {
    expect run_command(
      "'BK-********' 500x90 -l 90 -b 1% -c 0O,1I,MN,FS,BDPTV --bounds --decimals 6"
    ) == CommandResult { stdout: bounded_places_report }
  })
}

fn without_chances(result: CommandResult) -> CommandResult {
  lines = result.stdout.lines().filter(line => not line.contains(" chance: "))
  CommandResult { ..result, stdout: lines.join("\n") }
}

test "--decimals changes nothing but the two chances" with scenarios {
  with_tool(() => {
    for (arguments, exit_code) in [
      // With no places, these two chances round to the other side of their budgets.
      ("'###' 5 -l 1 -b 0.999%", 0),
      ("'##' 2 -l 1 -b 1.1% -c 01", 0),
      ("'?#**' 5 5 -l 3 -b 0% -a 2-9A-HJ-NP-Z_- -c _-,Ll", 1),
      ("'######' 100000x30 -l 30 -b 1%", 3),
      ("'###' 15 -l 1 -b 1.047% --bounds", 0),
      ("'**********' 8570000 -l 1 -b 1% --bounds", 3),
    ] {
      plain = run_command(arguments)
      expect plain.exit_code == exit_code
      for decimals in [0, 2, 12] {
        expect without_chances(run_command("{arguments} --decimals {decimals}"))
          == without_chances(plain)
      }
    }
  })
}

test "--decimals takes one whole number from 0 to 12, and not with --fractions" with scenarios {
  with_tool(() => {
    for value in ["13", "-1", "2.0", "two", "''", "", "99999999999999999999", "2 --decimals 2"] {
      result = run_command("'####' 5 -l 1 -b 1% --decimals {value}")
      expect result.exit_code == 2 and result.stdout == "" and result.stderr.contains("--decimals")
    }

    // That's a mistake in the input, even if the volumes are too large as well.
    for arguments in ["5 --decimals 2 --fractions", "1x1000001 --fractions --decimals 0"] {
      expect run_command("'####' {arguments} -l 1 -b 1%")
        == refused(2, "give --decimals or --fractions, but not both (see --help)")
    }
  })
}

test "the help lists --decimals" with scenarios {
  with_tool(() => { expect run_command("--help").stdout.contains("--decimals N") })
}
