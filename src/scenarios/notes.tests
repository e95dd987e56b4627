// The notes that end a report.
import server/scenarios { CommandResult, run_command }
import ../main { with_tool }
import ./note_texts {
  cases_note, non_ascii_note, outside_alphabet_note, punctuation_note, short_volumes_note,
  undrawn_note,
}

test "it notes volumes that cover less than a lifetime" with scenarios {
  with_tool(() => {
    expect run_command("'###' 5x2 -l 3 -b 1%").stdout.ends_with("\n" + short_volumes_note("3", "2"))
    expect not run_command("'###' 5x3 -l 3 -b 1%").stdout.contains("Note")
  })
}

const one_day_report = """
  Riskiest day: day 1, with 500 live codes
  Risk budget:  exactly 1% (1 in 100)

  Your template is within the budget.
    Template:         ******
    Length:           6 characters, 6 random
    Possible codes:   2,176,782,336
    Distinguishable:  2,176,782,336
    Collision chance: about 0.005731% (1 in 17,450)
    Retry chance:     about 0.00002292% (1 in 4,362,289)

  This is the shortest length within the budget.
    Template:         *****
    Length:           5 characters, 5 random
    Possible codes:   60,466,176
    Distinguishable:  60,466,176
    Collision chance: about 0.2061% (1 in 485)
    Retry chance:     about 0.0008253% (1 in 121,175)

  """

test "one volume for a long lifetime gets a warning that the risk may be higher" with scenarios {
  with_tool(() => {
    expect run_command("'******' 500 -l 90 -b 1%")
      == CommandResult { stdout: one_day_report + short_volumes_note("90", "1") }
  })
}

test "it notes confusable characters that are never drawn" with scenarios {
  with_tool(() => {
    expect run_command("'l-?#' 5 -l 1 -b 1% -c 0o,1Il").stdout.ends_with("\n" + undrawn_note("o l"))
  })
}

test "a link may be an undrawn letter, or any character that's drawn" with scenarios {
  with_tool(() => {
    direct = run_command("'****' 20 -l 1 -b 1% -a 0-9A-NP-Z -c 0Q").stdout
    expect direct.contains("Collision chance: about 0.01581% (1 in 6,324)")
    expect run_command("'****' 20 -l 1 -b 1% -a 0-9A-NP-Z -c 0O,OQ")
      == CommandResult { stdout: direct + undrawn_note("O") }

    // The note on punctuation lists only ASCII, and leaves the rest to another.
    merged = run_command("'****' 50 -l 1 -b 1% -a A-Z0 -c BDMN0").stdout
    expect run_command("'****' 50 -l 1 -b 1% -a A-Z– -c B–D,M–N")
      == CommandResult { stdout: merged + non_ascii_note("–") }
    expect run_command("'****' 50 -l 1 -b 1% -a A-Z/ -c B/D,M/N")
      == CommandResult { stdout: merged + punctuation_note("/") }
  })
}

test "it notes what # and ? can draw that the alphabet lacks" with scenarios {
  with_tool(() => {
    plain = run_command("'??????' 2400 -l 1 -b 1%").stdout
    expect plain.contains("Collision chance: about 0.9276% (1 in 108)")
    expect run_command("'??????' 2400 -l 1 -b 1% -a A-HJ-NP-Z")
      == CommandResult { stdout: plain + outside_alphabet_note("I O") }
  })
}

test "it notes punctuation in the alphabet, if the template draws it" with scenarios {
  with_tool(() => {
    // A slash in place of the Z changes nothing but the note.
    plain = run_command("'****' 20 -l 1 -b 1%").stdout
    expect run_command("'****' 20 -l 1 -b 1% -a A-Y/0-9")
      == CommandResult { stdout: plain + punctuation_note("/") }

    separated = run_command("'****' 20 -l 1 -b 1% -a A-Z/0-9").stdout
    expect separated.contains("Possible codes:   1,874,161")
    expect separated.ends_with("\n" + punctuation_note("/"))

    fixed_star = run_command(`'\*####' 5 -l 1 -b 1% -a 0-9_`)
    expect fixed_star == run_command(`'\*####' 5 -l 1 -b 1%`)
    expect fixed_star.exit_code == 0 and not fixed_star.stdout.contains("Note")
  })
}

test "it notes characters outside ASCII, by code point, if the template draws them" with scenarios {
  with_tool(() => {
    for (alphabet, chance, chars) in [
      ("“A-Z0-9”", "0.8103%", "“ ”"),
      ("A-Z，0-9", "0.9502%", "，"),
      ("👍A-Z0-9é", "0.8103%", "é 👍"),
      ("A-Z0-9\u{2800}", "0.9502%", "\u{2800}"),
    ] {
      result = run_command("'******' 7000 -l 1 -b 1% -a {alphabet}")
      expect result.exit_code == 0 and result.stdout.contains("Collision chance: about {chance}")
      expect result.stdout.ends_with("within the budget.\n{non_ascii_note(chars)}")
    }

    expect not run_command(`'é\*#' 5 -l 1 -b 1% -a 0-9é`).stdout.contains("Note")
  })
}

const both_cases_report = """
  Riskiest day: day 1, with 40 live codes
  Risk budget:  exactly 1% (1 in 100)

  Your template is within the budget.
    Template:         ***
    Length:           3 characters, 3 random
    Possible codes:   238,328
    Distinguishable:  195,112
    Collision chance: about 0.5112% (1 in 196)
    Retry chance:     about 0.02562% (1 in 3,903)

  That's also the shortest length within the budget.

  """

test "it notes letters in both cases, unless the groups link them" with scenarios {
  with_tool(() => {
    pairs = "Cc,Dd,Ee,Ff,Gg,Hh,Ii,Jj,Kk,Ll,Mm,Nn,Oo,Pp,Qq,Rr,Ss,Tt,Uu,Vv,Ww,Xx,Yy,Zz"
    expect run_command("'***' 40 -l 1 -b 1% -a 0-9A-Za-z -c Aa,B8,8b,CD")
      == CommandResult { stdout: both_cases_report + cases_note(pairs) }

    job = "'******' 7000 -l 1 -b 1% -a 0-9A-Za-z"
    apart = run_command(job).stdout
    expect apart.contains("about 0.04312%") and apart.ends_with(cases_note("Aa,Bb,{pairs}"))
    linked = run_command("{job} -c Aa,Bb,{pairs}").stdout
    expect linked.contains("about 1.653%") and not linked.contains("Note")

    for alphabet in ["A-Za0-9", "A-Za -c BDMNa"] {
      expect run_command("'****' 20 -l 1 -b 1% -a {alphabet}").stdout.ends_with(cases_note("Aa"))
    }
  })
}

test "both cases are only noted if a * draws both" with scenarios {
  with_tool(() => {
    for arguments in [`'\*??#' -a 0-9A-Za-z`, "'?*' -a a-z", "'a*' -a A-Z", "'**' -a ABcd"] {
      result = run_command("{arguments} 5 -l 1 -b 1%")
      expect result.exit_code == 0 and not result.stdout.contains("different sounds")
    }
  })
}

const ten_codes_report = """
  Riskiest day: day 2, with 10 live codes
  Risk budget:  exactly 0 (impossible)

  Your template is over the budget.
    Template:         ?#**
    Length:           4 characters, 4 random
    Possible codes:   300,560
    Distinguishable:  283,140
    Collision chance: about 0.01678% (1 in 5,958)
    Retry chance:     about 0.003357% (1 in 29,788)

  No length is within a budget of 0, since two codes may always be the same.

  """

const five_codes_report = """
  Riskiest day: day 1, with 5 live codes
  Risk budget:  exactly 0 (impossible)

  Your template is over the budget.
    Template:         #**
    Length:           3 characters, 3 random
    Possible codes:   1,000
    Distinguishable:  810
    Collision chance: about 1.432% (1 in 70)
    Retry chance:     about 0.5754% (1 in 174)

  No length is within a budget of 0, since two codes may always be the same.

  """

test "the notes come in order, even if there's no length or the job is too large" with scenarios {
  with_tool(() => {
    for (job, days, report, notes) in [
      (
        "'?#**' -a 2-9A-HJ-NP-Z_- -c _-,Ll",
        2,
        ten_codes_report,
        short_volumes_note("3", "2")
          + undrawn_note("l")
          + outside_alphabet_note("0 1 I O")
          + punctuation_note("- _"),
      ),
      (
        "'#**' -a ”a-c/A-Cé“ -c Bb,MN",
        1,
        five_codes_report,
        short_volumes_note("3", "1")
          + undrawn_note("M N")
          + outside_alphabet_note("0 1 2 3 4 5 6 7 8 9")
          + punctuation_note("/")
          + non_ascii_note("é “ ”")
          + cases_note("Aa,Cc"),
      ),
    ] {
      expect run_command("{job} 5x{days} -l 3 -b 0%")
        == CommandResult { exit_code: 1, stdout: report + notes }

      large = run_command("{job} 5000000x{days} -l 3 -b 1%")
      expect large.exit_code == 3 and large.stdout.ends_with("to work out exactly.\n{notes}")
    }
  })
}
