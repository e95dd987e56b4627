// Jobs that are refused as too large, and what's still printed of them.
import server/scenarios { CommandResult, run_command }
import ../main { refused, with_tool }

test "it exits with 3 for volumes that are too large to add up" with scenarios {
  with_tool(() => {
    expect run_command("'#' 1000000000001 -l 1 -b 1%")
      == refused(3, "too large for exact work: over 1,000,000,000,000 codes in a day")
    expect run_command("'#' 1x1000001 -l 1 -b 1%")
      == refused(3, "too large for exact work: over 1,000,000 days")
  })
}

const partial_report = """
  Riskiest day: day 30, with 3,000,000 live codes
  Risk budget:  exactly 1% (1 in 100)

  Your template is over the budget.
    Template:         ######
    Length:           6 characters, 6 random
    Possible codes:   1,000,000
    Distinguishable:  1,000,000
    Collision chance: exactly 1 (certain)
    Retry chance:     exactly 1 (certain)

  The shortest length is too large a job to work out exactly.

  """

test "it exits with 3 if exact work is out of reach, after printing what it knows" with scenarios {
  with_tool(() => {
    refusal = refused(
      3,
      "too large for exact work: 3,000,000 live codes with this template and budget (try --bounds)",
    )
    expect run_command("'######' 100000x30 -l 30 -b 1%")
      == CommandResult { ..refusal, stdout: partial_report }

    longer = run_command("'#######' 100000x30 -l 30 -b 1%")
    expect longer.exit_code == 3 and not longer.stdout.contains("chance")
  })
}

const undecided_report = """
  Riskiest day: day 1, with 8,570,000 live codes
  Risk budget:  exactly 1% (1 in 100)

  The bounds can't tell if your template is within the budget.
    Template:         **********
    Length:           10 characters, 10 random
    Possible codes:   3,656,158,440,062,976
    Distinguishable:  3,656,158,440,062,976
    Collision chance: at least 0.9944%, at most 1.005%
    Retry chance:     at most 0.0000002344%

  This length is within the budget, but a shorter one may be too.
    Template:         ***********
    Length:           11 characters, 11 random
    Possible codes:   131,621,703,842,267,136
    Distinguishable:  131,621,703,842,267,136
    Collision chance: at least 0.02789%, at most 0.02790%
    Retry chance:     at most 0.000000006512%

  """

const unbounded_report = """
  Riskiest day: day 1, with 8,570,000 live codes
  Risk budget:  exactly 1% (1 in 100)

  Your template's odds are too large a job to work out exactly.

  The shortest length is too large a job to work out exactly.

  """

test "it exits with 3 if an open part is too large, and only suggests --bounds without it"
    with scenarios {
  with_tool(() => {
    message = "too large for exact work: 8,570,000 live codes with this template and budget"
    expect run_command("'**********' 8570000 -l 1 -b 1% --bounds")
      == CommandResult { ..refused(3, message), stdout: undecided_report }
    expect run_command("'**********' 8570000 -l 1 -b 1%")
      == CommandResult { ..refused(3, "{message} (try --bounds)"), stdout: unbounded_report }
  })
}

test "a length that may not be the shortest is shown, even if it's the template's own"
    with scenarios {
  with_tool(() => {
    (_, some(rows)) = undecided_report.cut_text("may be too.\n") else panic("it has that line")
    own = run_command("'***********' 8570000 -l 1 -b 1% --bounds")
    expect own.exit_code == 3
      and own.stdout.ends_with(
        "Your template is within the budget.\n{rows}"
          + "\nThis length is within the budget, but a shorter one may be too.\n{rows}"
      )
  })
}

test "an open search that's too large recommends nothing if no length is sure" with scenarios {
  with_tool(() => {
    result = run_command("'################*' 10000000 -l 1 -b 0.499% -a MN -c MN --bounds")
    expect result.exit_code == 3
      and result.stdout.contains(
        "\n\nThe shortest length is too large a job to work out exactly.\n\nNote: "
      )
  })
}
