// Mistakes on the command line, and the order and number of its arguments.
import server/scenarios { CommandResult, run_command }
import ../main { refused, with_tool }
import ../template

test "it exits with 2 for a mistake in the input" with scenarios {
  with_tool(() => {
    for (arguments, message) in [
      ("'#' -l 1 -b 1%", "there are no daily volumes"),
      ("'#' 1,500 -l 1 -b 1%", `"1,500" isn't a volume, such as 1500 or 1500x30`),
      ("'#' 5 -f days.txt -l 1 -b 1%", "give volumes or --volumes-file, but not both"),
      ("'#' -f missing -l 1 -b 1%", `"missing": no such file or folder`),
      ("'#' 5 -l 0 -b 1%", "--lifetime: has to be at least 1 (see --help)"),
      ("'#' 5 -l 1 -b 0.5", "--budget has to be a chance from 0% to 100%, such as 0.1% or 1/1000"),
      ("'*' 5 -l 1 -b 1% -a ABA", "the alphabet has A twice"),
      ("'*' 5 -l 1 -b 1% -a ''", "the alphabet is empty"),
      ("'*' 5 -l 1 -b 1% -a 'A B'", "the alphabet can't have spaces or control characters"),
      ("'*' 5 -l 1 -b 1% -a Z-A", "Z-A isn't a rising range within 0-9, A-Z or a-z"),
      (
        "'*' 5 -l 1 -b 1% -a A-C-E",
        "a dash in the alphabet has to be in a range, or come first or last",
      ),
      ("'*' 5 -l 1 -b 1% -c 0,O", "0 has nothing to be confused with: write groups, as in 0O,1IL"),
      ("BK-XXXX 5 -l 1 -b 1%", template.Problem.no_wildcard.message),
    ] {
      expect run_command(arguments) == refused(2, message)
    }
  })
}

test "an option that takes one value is refused if it's repeated" with scenarios {
  with_tool(() => {
    for (arguments, name) in [
      ("-f days.txt -f - -l 1 -b 1%", "--volumes-file"),
      ("5 -a A-Z -a 2-9 -l 1 -b 1%", "--alphabet"),
      ("5 -l 30 -l 1 -b 1%", "--lifetime"),
      ("5 -l 1 -b 1% -b 50%", "--budget"),
    ] {
      expect run_command("'***' {arguments}", input: "1")
        == refused(2, "{name} was given twice (see --help)")
    }
  })
}

test "--bounds and --fractions may be repeated" with scenarios {
  with_tool(() => {
    once = run_command("'###' 5 -l 1 -b 2% --bounds --fractions")
    expect once.exit_code == 0
    expect run_command("'###' 5 -l 1 -b 2% --bounds --fractions --bounds --fractions") == once
  })
}

fn refused_after_groups(digits: Str) -> CommandResult {
  refused(
    2,
    "\"{digits}\" comes straight after the confusable groups, so it could be a group or a volume: "
      + "put commas between groups, or put volumes before --confusable",
  )
}

test "digits straight after the groups are refused, and aren't taken for a volume" with scenarios {
  with_tool(() => {
    for option in ["-c 0O", "-c0O", "--confusable 0O", "--confusable=0O", "-c 38", "-c MN -c 0O,"] {
      expect run_command("'*****' 900 -l 1 -b 1% {option} 59") == refused_after_groups("59")
    }

    // That's the complaint, even if the digits would be the template or too large a volume.
    expect run_command("-c 0O 59 '*****' 900 -l 1 -b 1%") == refused_after_groups("59")
    expect run_command("'*****' -f days.txt -l 1 -b 1% -c 0O 59") == refused_after_groups("59")
    expect run_command("'*****' -l 1 -b 1% -c 0O 01234567890123")
      == refused_after_groups("01234567890123")
  })
}

const two_groups_report = """
  Riskiest day: day 3, with 6 live codes
  Risk budget:  exactly 1% (1 in 100)

  Your template is within the budget.
    Template:         \\*??#
    Length:           4 characters, 3 random
    Possible codes:   6,760
    Distinguishable:  5,625
    Collision chance: about 0.3084% (1 in 324)
    Retry chance:     about 0.1029% (1 in 972)

  That's also the shortest length within the budget.

  """

test "quoted groups may have spaces or tabs, and a volume that's no group may follow them"
    with scenarios {
  with_tool(() => {
    for rest in ["'MN 59' 2x3", "'MN\t59' 2 2 2", "MN,59 -- 02 2 2"] {
      expect run_command(`'\*??#' -l 3 -b 1% -a 0-9A-Za-zé -c ` + rest)
        == CommandResult { stdout: two_groups_report }
    }

    // After --, a template that begins with -c isn't the option.
    expect run_command("-l 1 -b 1% -- '-c####' 10").stdout.contains("Template:         -c####\n")
  })
}

table Spelling | text: Str {
  short        | "-c "
  short_joined | "-c"
  long         | "--confusable "
  long_joined  | "--confusable="
}

table Groups | text: Str {
  mixed      | "0O"
  digits     | "38"
  spaced     | "1I 59"
  unfinished | "47,"
}

table Operand | text: Str | could_be_group: Bool {
  one_digit   | "7"       | false
  two_digits  | "59"      | true
  padded      | "012"     | true
  repeated    | "10x2"    | false
  two_days    | "10 20"   | false
}

type Argument = groups(Spelling, Groups) | operand(Operand) | flag
type Arguments = List<Argument> where it.size <= 5

fn Argument.typed(self) -> Text {
  match self {
    :groups(spelling, groups) => "{spelling.text}'{groups.text}'"
    :operand(operand) => "'{operand.text}'"
    :flag => "--fractions"
  }
}

test "what could be a group is never taken for a volume, and any other order gets one report" (
  first: Arguments,
  second: Arguments,
) with scenarios {
  // An option whose own value is digits stands between the two runs.
  typed =
    [first, second].map(run => run.map(argument => argument.typed()).join(" ")).join(" -l 10 ")
  var daily = "", confusable = "", strays = List<Str>()
  for run in [first, second] {
    for at, argument in run {
      if argument is :groups(_, groups) { confusable.add(",{groups.text}") }
      if argument is :operand(operand) {
        daily.add(" {operand.text}")
        if operand.could_be_group and at > 0 and run[at - 1] is :groups(_, _) {
          strays.push(operand.text)
        }
      }
    }
  }

  job = "'*#' -b 100% --fractions"
  with_tool(() => {
    expect run_command("{job} {typed}") == match strays.first() {
      some(digits) => refused_after_groups(digits)
      none => run_command("{job} {daily} -l 10 -c '{confusable}'")
    }
  })
}
