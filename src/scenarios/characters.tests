// The characters that an alphabet or a confusable group can't have.
import server/scenarios { run_command }
import ../main { refused, with_tool }

test "a comma in the alphabet is refused, and isn't drawn as one more character" with scenarios {
  with_tool(() => {
    refusal =
      refused(2, "the alphabet can't have a comma: write it with no separators, as in A-Z0-9")
    expect run_command("'******' 7000 -l 1 -b 1% -a A-Z,0-9") == refusal
    expect run_command("'*' 2 -l 1 -b 60% -a ',.;' -c ',.;'") == refusal
  })
}

test "brackets in the alphabet are refused, whatever else is wrong with it" with scenarios {
  with_tool(() => {
    for alphabet in ["[A-Z0-9]", "[A-Z", "A-Z]", "[A-Z][0-9]", "[A-Z0-9-]", "[A-Z, 0-9]"] {
      expect run_command("'******' 7000 -l 1 -b 1% -a '{alphabet}'")
        == refused(2, "the alphabet can't have [ or ]: leave out the brackets, as in A-Z0-9")
    }
  })
}

test "an invisible character or a separate accent is refused, and isn't counted" with scenarios {
  with_tool(() => {
    for (arguments, code) in [("-a AB\u{200b}", "200B"), ("-a AE\u{301}", "0301")] {
      expect run_command("'*' 3 -l 1 -b 80% {arguments}") == refused(
        2,
        "U+{code} is invisible or only a part of a character, so it can't be drawn or confused",
      )
    }
  })
}

test "a group with a character that isn't drawn is refused, unless it's an ASCII letter or digit"
    with scenarios {
  with_tool(() => {
    for (arguments, name) in [
      ("'????' 50 -c B/D,M/N", "/"),
      ("'????' 50 -a A-Z/ -c B/D,M/N", "/"),
      ("'????' 80 -c B-E", "-"),
      ("'????' 80 -c B–E", "–"),
      ("'????' 80 -a A-Z- -c B-E", "-"),
      ("'????' 80 -a A-Z- -c B-E --bounds", "-"),
      (`'\*????' 80 -a A-Z- -c B-E`, "-"),
      ("'??-??' 80 -c B-E", "-"),
      ("'É????' 80 -a A-ZÉ -c EÉ", "É"),
      ("'****' 80 -c 'B - E'", "-"),
      ("'****' 80 -a A-Z_ -c I_ -c 'BD;MN'", ";"),
      (`'****' 80 -c 'B\D'`, `\`),
      ("'*' 5 -c 'A\u{1b}'", "U+001B (a control character)"),
      ("'*' 3 -a AEÉ -c EE\u{301}", "U+0301 (invisible or only a part of a character)"),
      ("'*' 3 -c BD\u{a0}MN", "U+00A0 (invisible or only a part of a character)"),
    ] {
      expect run_command("{arguments} -l 1 -b 1%") == refused(
        2,
        "a confusable group has {name}, which your template can't draw: "
          + "write each group in full, with commas between groups, as in BCDE,MN",
      )
    }
  })
}
