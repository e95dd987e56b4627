// Reading the volumes from the command line, a file or standard input.
import server/scenarios { CommandResult, run_command, write_file }
import ../main { refused, with_tool }

test "volumes can come from a file or from standard input" with scenarios {
  with_tool(() => {
    expected = run_command("'####' 3 9 2 2 -l 3 -b 1%")
    expect expected.stdout.starts_with("Riskiest day: day 3, with 14 live codes\n")
    expect run_command("'####' -f days.txt -l 3 -b 1%") == expected
    expect run_command("'####' -f - -l 3 -b 1%", input: "3 9 2 2") == expected
  })
}

const blank_line_report = """
  Riskiest day: day 4, with 6 live codes
  Risk budget:  exactly 0.2% (1 in 500)

  Your template is over the budget.
    Template:         R-??#
    Length:           5 characters, 3 random
    Possible codes:   6,760
    Distinguishable:  5,625
    Collision chance: about 0.3084% (1 in 324)
    Retry chance:     about 0.1029% (1 in 972)

  This is the shortest length within the budget.
    Template:         R-??##
    Length:           6 characters, 4 random
    Possible codes:   67,600
    Distinguishable:  50,625
    Collision chance: about 0.03705% (1 in 2,699)
    Retry chance:     about 0.01235% (1 in 8,096)

  """

test "a 0 in a file is a day, and a blank line isn't" with scenarios {
  with_tool(() => {
    write_file("gaps.txt", "\u{feff}4\r\n0\r\n3x2\r\n\r\n1\r\n5\r\n")
    expect run_command("'R-??#' -f gaps.txt -l 2 -b 1/500 -c MN -c 59")
      == CommandResult { stdout: blank_line_report }
  })
}

fn refused_line(number: Int) -> CommandResult {
  refused(2, "line {number} has several entries: write one volume on each line, and nothing else")
}

test "a file with several columns and several rows is refused" with scenarios {
  with_tool(() => {
    var sheet = ""
    for day in 1..=30 { sheet.add("{day}\t1500\n") }
    write_file("sheet.txt", sheet)
    expect run_command("'******' -f sheet.txt -l 7 -b 1%") == refused_line(1)

    for (input, number) in [
      ("900\r\n\r1 500\n700 2\n", 3),
      ("Day\tCodes\n1\t1500\n", 1),
      ("1x1000001\n1000000000001\n1 500", 3),
    ] {
      expect run_command("'******' -f - -l 1 -b 1%", input: input) == refused_line(number)
    }
  })
}

const one_line_report = """
  Riskiest day: day 4, with 14 live codes
  Risk budget:  exactly 1% (1 in 100)

  Your template is within the budget.
    Template:         ***
    Length:           3 characters, 3 random
    Possible codes:   46,656
    Distinguishable:  46,656
    Collision chance: about 0.1949% (1 in 513)
    Retry chance:     about 0.02786% (1 in 3,589)

  That's also the shortest length within the budget.

  """

test "a file may have all of its volumes on one line, and arguments may have any lines"
    with scenarios {
  with_tool(() => {
    expected = CommandResult { stdout: one_line_report }
    expect run_command("'***' -f - -l 2 -b 1%", input: "\r\n5 5x2\t9\r\n \r\n") == expected
    expect run_command("'***' '5 5\n5 9' -l 2 -b 1%") == expected
  })
}

table Cell | text: Str {
  zero     | "0"
  few      | "7"
  many     | "12"
  repeated | "5x2"
}

table Gap   | text: Str {
  space     | " "
  tab       | "\t"
  form_feed | "\u{c}"
  wide      | " \t "
}

table LineEnd | text: Str {
  lf          | "\n"
  crlf        | "\r\n"
  cr          | "\r"
}

type Cells = List<Cell> where it.size <= 3
data Row { cells: Cells, gap: Gap, is_padded: Bool, end: LineEnd }
type Rows = List<Row> where it.size <= 5

fn sheet_text(rows: Rows) -> Text {
  var text = ""
  for row in rows {
    padding = if row.is_padded { row.gap.text } else { "" }
    line = padding + row.cells.map(cell => cell.text).join(row.gap.text) + padding + row.end.text

    // Keep a blank row's LF from making one CRLF with the end of the row above.
    if text.ends_with("\r") and line == "\n" { text.add(" ") }
    text.add(line)
  }

  text
}

test "a sheet gets the report of its volumes just if it has one row or one column" (
  rows: Rows,
  has_last_end: Bool,
) with scenarios {
  text = sheet_text(rows)
  input = if has_last_end { text[..] } else { text.trim_end() }
  daily = rows.flat_map(row => row.cells).map(cell => cell.text).join(" ")
  has_rows = rows.count(row => not row.cells.is_empty()) > 1
  with_tool(() => {
    expected = match rows.find_where(row => row.cells.size > 1) {
      some(at) if has_rows => refused_line(at + 1)
      else => run_command("'###' {daily} -l 2 -b 1%")
    }

    write_file("sheet.txt", input)
    expect run_command("'###' -f sheet.txt -l 2 -b 1%") == expected
    expect run_command("'###' -f - -l 2 -b 1%", input: input) == expected
  })
}
