// What --bounds reports, and when it turns to exact work.
import server/scenarios { CommandResult, run_command }
import ../main { with_tool }
import ./note_texts { short_volumes_note }

const busy_report = """
  Riskiest day: day 90, with 45,000 live codes
  Risk budget:  exactly 1% (1 in 100)

  Your template is over the budget.
    Template:         BK-******
    Length:           9 characters, 6 random
    Possible codes:   2,176,782,336
    Distinguishable:  481,890,304
    Collision chance: at least 93.50%, under 100%
    Retry chance:     at most 0.06527%

  This is the shortest length within the budget.
    Template:         BK-*********
    Length:           12 characters, 9 random
    Possible codes:   101,559,956,668,416
    Distinguishable:  10,578,455,953,408
    Collision chance: at least 0.1765%, at most 0.1769%
    Retry chance:     at most 0.000007860%

  """

test "--bounds sizes the codes of a busy team" with scenarios {
  with_tool(() => {
    expect run_command("'BK-******' 500x90 -l 90 -b 1% -c 0O,1I,MN,FS,BDPTV --bounds")
      == CommandResult { stdout: busy_report }
  })
}

const busiest_report = """
  Riskiest day: day 1,000, with 1,000,000,000,000,000 live codes
  Risk budget:  exactly 0.1% (1 in 1,000)

  Your template is over the budget.
    Template:         ??##
    Length:           4 characters, 4 random
    Possible codes:   67,600
    Distinguishable:  40,000
    Collision chance: exactly 1 (certain)
    Retry chance:     exactly 1 (certain)

  This is the shortest length within the budget.
    Template:         ??###############################
    Length:           33 characters, 33 random
    Possible codes:   6,760,000,000,000,000,000,000,000,000,000,000
    Distinguishable:  4,000,000,000,000,000,000,000,000,000,000,000
    Collision chance: at least 0.02734%, at most 0.02736%
    Retry chance:     at most 0.00000000000000005471%

  """

test "--bounds takes any volume, and a certain collision is still exact" with scenarios {
  with_tool(() => {
    expect run_command("'??##' 1000000000000x1000 -l 1001 -b 0.1% -c 0O,1I,MN,FS,BDPTV --bounds")
      == CommandResult { stdout: busiest_report + short_volumes_note("1,001", "1,000") }
  })
}

const bounded_fractions_report = """
  Riskiest day: day 2, with 4 live codes
  Risk budget:  about 30.24%

  Your template is over the budget.
    Template:         *
    Length:           1 character, 1 random
    Possible codes:   7
    Distinguishable:  5
    Collision chance: at least 363/596, under 1
    Retry chance:     at most 33/49

  This is the shortest length within the budget.
    Template:         **
    Length:           2 characters, 2 random
    Possible codes:   49
    Distinguishable:  25
    Collision chance: at least 14641/62653, at most 726/2401
    Retry chance:     at most 363/2401

  """

test "--fractions writes the bounds in full" with scenarios {
  with_tool(() => {
    expect run_command("'*' 2 2 -l 2 -b 726/2401 -a A-G -c AB,CD --bounds --fractions")
      == CommandResult { stdout: bounded_fractions_report }
  })
}

const open_search_report = """
  Riskiest day: day 1, with 15 live codes
  Risk budget:  exactly 1.047% (1 in 96)

  Your template is over the budget.
    Template:         ###
    Length:           3 characters, 3 random
    Possible codes:   1,000
    Distinguishable:  1,000
    Collision chance: at least 9.510%, at most 10.50%
    Retry chance:     at most 1.400%

  This is the shortest length within the budget.
    Template:         ####
    Length:           4 characters, 4 random
    Possible codes:   10,000
    Distinguishable:  10,000
    Collision chance: about 1.045% (1 in 96)
    Retry chance:     exactly 0.14% (1 in 714)

  """

test "a search that the bounds leave open is worked out exactly" with scenarios {
  with_tool(() => {
    expect run_command("'###' 15 -l 1 -b 1.047% --bounds")
      == CommandResult { stdout: open_search_report }
  })
}

test "a verdict that the bounds settle keeps them, even if the search finds the same length"
    with scenarios {
  with_tool(() => {
    expect run_command("'#####' 15 -l 1 -b 1.04% --bounds").stdout.ends_with(
      "  Collision chance: at least 0.1048%, at most 0.1050%\n"
        + "  Retry chance:     at most 0.01400%\n"
        + "\nThat's also the shortest length within the budget.\n"
    )
  })
}

test "--bounds changes nothing if both parts are open, or if there's nothing to bound"
    with scenarios {
  with_tool(() => {
    for arguments in [
      "'####' 15 -b 1.047%",
      "'####' 15 -b 1.04% --fractions",
      "'###' 0 -b 0%",
      "'###' 1 -b 1% --fractions",
      "'#' 11 -b 0%",
      "'#' 11 -b 100%",
      "'#*' 11 -b 1% -a MN -c MN",
    ] {
      expect run_command("{arguments} -l 1 --bounds") == run_command("{arguments} -l 1")
    }
  })
}
