// Reads the command line and the volumes, and prints the report.
import cli
import io
import system
import ./alphabet { Alphabet }
import ./chance { Chance }
import ./characters { is_ascii_alphanumeric }
import ./confusables { Confusables }
import ./notation { Notation }
import ./notes
import ./percentages { Decimals }
import ./report
import ./request { Request }
import ./sizing
import ./template { Template }
import ./volumes { Lifetime, Volumes }

// However long the input is, at most 100 MB of it is read.
claim before io.Reader.read_all(_, max_bytes) {
  max_bytes <= 100_000_000 and not io.Reader.read_all called
}

claim never uses files except [io.reader_or_stdin, io.Reader.read_all]
claim never uses Stdin except [io.reader_or_stdin, io.Reader.read_all]

// Sizes random codes by the exact chance that two live ones sound alike.
data Options {
  template: Text,  // as in 'BK-??####': # is a digit, ? a capital and * one from the alphabet
  daily: List<Text>,  // codes issued on each day in turn, where 500x30 is 500 a day for 30 days
  lifetime: Lifetime,  // days that a code is live, including the day that it's issued
  budget: Text,  // highest collision chance to allow on a day, as in 0.1% or 1/1000
  confusable: List<Text>,  // groups of characters that sound alike, as in 0O,1I,BDP
  alphabet: Text = "0-9A-Z",  // what a * is drawn from
  volumes_file: cli.FileOrDash?,  // read the volumes from a file
  fractions: Bool,  // write the odds as exact fractions, which may be very long
  decimals: Decimals?,  // write the odds as percentages with N decimal places, from 0 to 12
  bounds: Bool,  // give sure bounds on the odds, for volumes that are too large for exact work
} where decimals is none or not fractions, "give --decimals or --fractions, but not both"

Options is cli.Cli {
  template as "TEMPLATE",
  daily as "VOLUME",
  lifetime as "-l --lifetime DAYS",
  budget as "-b --budget CHANCE",
  confusable as "-c --confusable GROUPS",
  alphabet as "-a --alphabet CHARS",
  volumes_file as "-f --volumes-file FILE",
  decimals as "--decimals N"
}

table Outcome | exit_code: u8 {
  sized       | 0
  no_length   | 1
  bad_input   | 2
  too_large   | 3
}

data Refusal { outcome: Outcome, message: Text }

fn bad_input(take message: Text) -> Refusal { Refusal { outcome: :bad_input, message } }

fn too_large(reason: Str) -> Refusal {
  Refusal { outcome: :too_large, message: "too large for exact work: {reason}" }
}

// Without quotes, the 59 of `-c 0O 59` would pass for a volume. Options doesn't keep the order of
// the arguments, so this reads them again. It relies on cli to refuse a separate value that looks
// like an option, and on there being no one-letter flag that could come first, as in -xc.
fn check_after_groups(arguments: [system.Setting]) {
  for at, argument in arguments {
    if argument == "--" { return }
    width = if argument == "-c" or argument == "--confusable" {
      2
    } else if argument.starts_with("-c") or argument.starts_with("--confusable=") {
      1
    } else {
      continue
    }

    if arguments.get(at + width) is some(next) and next.size >= 2 and volumes.is_number(next) {
      fail bad_input(
        "\"{next}\" comes straight after the confusable groups, so it could be a group or a volume: "
          + "put commas between groups, or put volumes before --confusable"
      )
    }
  }
}

// This leaves room for a line of 100 bytes on each day.
const max_file_bytes = 100 * volumes.max_days

fn read_volumes(options: Options) -> Volumes {
  text = match options.volumes_file {
    none => options.daily.join(" ")
    some(file) => {
      if not options.daily.is_empty() {
        fail bad_input("give volumes or --volumes-file, but not both")
      }

      bytes = io.reader_or_stdin(file.path()).read_all(max_file_bytes) catch e {
        if e.reason is :too_large {
          fail too_large("over {max_file_bytes.with_commas()} bytes of volumes")
        }

        fail bad_input("{e}")
      }

      contents: Text = bytes.utf8_lossy().trim_prefix("\u{feff}")
      if volumes.first_line_with_columns(contents) is some(line) {
        fail bad_input(
          "line {line} has several entries: write one volume on each line, and nothing else"
        )
      }

      contents
    }
  }

  volumes.parse(text) catch problem {
    fail match problem {
      :no_volumes => bad_input("there are no daily volumes")
      :not_a_volume(word) => bad_input("\"{word}\" isn't a volume, such as 1500 or 1500x30")
      :too_many_codes => too_large("over {volumes.max_volume.with_commas()} codes in a day")
      :too_many_days => too_large("over {volumes.max_days.with_commas()} days")
    }
  }
}

fn read_request(options: Options) -> Request {
  claim if succeeds {
    result.template.is_spelled(options.template)
      and result.template.alphabet == Alphabet.parse(options.alphabet)
      and Chance.parse(options.budget) == result.budget
      and result.confusables
        == Confusables.parse(options.confusable.join(","), result.template.drawn_chars())
      and result.lifetime == options.lifetime
      and (result.method is :bounds) == options.bounds
  }

  // Only an ASCII letter or digit, or a character that's drawn, can link two sounds.
  claim if succeeds {
    every mark: Char {
      every other: Char {
        if not is_ascii_alphanumeric(mark) and not result.template.can_draw(mark) {
          result.confusables.confuses(mark, other) == (mark == other)
        }
      }
    }
  }

  alphabet = Alphabet.parse(options.alphabet) catch e { fail bad_input(e.message()) }
  given = Template.parse(options.template, alphabet) catch e { fail bad_input(e.message) }
  groups = options.confusable.join(",")
  confusables = Confusables.parse(groups, given.drawn_chars()) catch e {
    fail bad_input(e.message())
  }

  budget = Chance.parse(options.budget)
    else fail bad_input("--budget has to be a chance from 0% to 100%, such as 0.1% or 1/1000")
  daily = read_volumes(options)
  method: sizing.Method = if options.bounds { :bounds } else { :exact }
  Request { template: given, confusables, daily, lifetime: options.lifetime, budget, method }
}

fn read_notation(options: Options) -> Notation {
  claim (result is :fraction) == options.fractions
  claim match result {
    :fixed(decimals) => options.decimals == decimals
    else => options.decimals is none
  }

  if options.decimals is some(decimals) { return :fixed(decimals) }
  if options.fractions { :fraction } else { :percentage }
}

fn answer(request: Request, notation: Notation) -> Outcome {
  // The report is printed first, even if a part of it is refused, and no note is left out.
  claim Console.print.calls.first() is some(call)
    and call.args.t == report.text(request, request.plan(), notation).trim_end()
  claim every note in notes.of(request) { Console.print("\n{note}") called }
  claim succeeds
    == (request.plan().has_verdict_spec(request.budget) and request.plan().has_final_advice())
  claim if succeeds {
    result == if request.has_no_length() { :no_length } else { :sized }
  }

  plan = request.plan()
  Console.print(report.text(request, plan, notation).trim_end())
  for note in notes.of(request) { Console.print("\n{note}") }

  if not (plan.has_verdict(request.budget) and plan.has_final_advice()) {
    hint = if request.method is :exact { " (try --bounds)" } else { "" }
    fail too_large("{plan.day.live.with_noun("live code")} with this template and budget{hint}")
  }

  if plan.advice is some(:shortest(_)) { :sized } else { :no_length }
}

fn main() -> u8 {
  // What's answered is the request that the command line makes, in the notation that it asks for.
  claim before answer(request, written_as) {
    any cli.read<Options>(_, _, _, _, _) returned given {
      read_request(given) returned request and written_as == read_notation(given)
    }
  }

  options = cli.read<Options>("code-budget", reject_repeats: true) catch e { return cli.report(e) }
  outcome = {
    check_after_groups(Env.args())
    answer(read_request(options), read_notation(options))
  } catch refusal {
    return io.report(
      refusal.outcome.exit_code,
      "code-budget: {system.unquoted_line(refusal.message)}",
    )
  }

  outcome.exit_code
}
