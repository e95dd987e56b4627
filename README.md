# code-budget

Sizes random order codes that people read over the phone. Give it a template, the characters that listeners confuse, daily volumes and how long a code stays live. It works out the exact chance that two live codes sound alike, and reports the riskiest day and the shortest length within your risk budget. For volumes that are too large for exact work, `--bounds` gives sure bounds instead.

Build it with `stet release -o out/code-budget`, and then:

    $ out/code-budget 'BK-******' 100x5 160 40 --lifetime 7 --budget 0.1% --confusable 0O,1I,MN,BDPTV
    Riskiest day: day 7, with 700 live codes
    Risk budget:  exactly 0.1% (1 in 1,000)

    Your template is over the budget.
      Template:         BK-******
      Length:           9 characters, 6 random
      Possible codes:   2,176,782,336
      Distinguishable:  594,823,321
      Collision chance: about 0.2928% (1 in 342)
      Retry chance:     about 0.0008378% (1 in 119,362)

    This is the shortest length within the budget.
      Template:         BK-*******
      Length:           10 characters, 7 random
      Possible codes:   78,364,164,096
      Distinguishable:  17,249,876,309
      Collision chance: about 0.01403% (1 in 7,128)
      Retry chance:     about 0.00004008% (1 in 2,494,716)

## What you give it
| | |
|-|-|
| Template | `#` is a random digit, `?` a random capital and `*` a random character from the alphabet. Anything else is fixed, as are `\#`, `\?`, `\*` and `\\`. Quote it for the shell. |
| Volumes | The codes issued on each day, from day 1. `500` is one day's, and `500x30` is 500 a day for 30 days. `--volumes-file FILE` reads them from a file, or `-` from standard input. |
| `--lifetime` | The days that a code is live, including the day that it's issued. |
| `--budget` | The highest collision chance to allow on any one day, as in `0.1%` or `1/1000`. The chance of a collision on some day of a long period is higher. |
| `--confusable` | Groups of characters that sound alike, each written out in full, with no ranges. Put commas between groups, or spaces or tabs inside quotes, as in `'0O 59'`. An argument of two or more digits and nothing else is refused if it comes straight after the groups, as in `-c 0O 59`, so put such volumes before the option. Groups that share a character are merged. A group may hold only ASCII letters, ASCII digits and characters that your template can draw, so `B/D` and `B-E` are usually refused. |
| `--alphabet` | What `*` is drawn from, as in `2-9A-HJ-NP-Z`. The default is `0-9A-Z`. Write no commas, spaces or square brackets. Any other character stands for itself, and notes list any punctuation that's drawn, and any character outside ASCII, such as a pasted curly quote. The alphabet doesn't change `#` or `?`, and a note lists whatever those can draw that it lacks. Capital and small letters are different sounds, unless your groups link them. If `*` draws both cases of an ASCII letter as different sounds, a note lists them ready for `--confusable`, as in `Aa,Bb`. |

A file or standard input has to have its volumes all on one line, or one on each line. Otherwise it's refused, and the message names the first line with several. `500x30` is one volume. `1 500` alone in a file is two days, so write no separators in a number. Blank lines are skipped, so a day with no codes needs a `0`.

Punctuation here is any visible ASCII character other than a letter or a digit. The dash of a range isn't part of the alphabet.

## What it tells you
Every code is taken to be drawn at random, with each character of an alphabet as likely as any other. So a sound that several characters share comes up more often.
- **Collision chance:** that at least two of the day's live codes sound alike.
- **Retry chance:** that the day's last code sounds like a live one and has to be drawn again, given that the others all sound different. A system that redraws each clash may retry somewhat more often.
- **The shortest length:** your template, with its last random character repeated or with random characters dropped from the end. Other shapes aren't tried, so `??##` may grow to `??########` where `??????##` would do.

Without `--bounds`, all odds are worked out and compared as exact fractions, and only rounded to be printed. `--fractions` prints them in full. The limit below doesn't count that work, which can add two more minutes to the largest jobs.

The work grows with the square of the live codes, and what would take more than a minute or two is refused. If only a part of the report is too large, the rest is still printed. The limit also depends on the template and the budget, since they decide how many lengths have to be worked out in full.

| Live codes | With no confusable characters | With `0O,1I,MN,FS,BDPTV` |
|-|-:|-:|
| The whole report, for `******` and a budget of 1% | 150,000 | 20,000 |
| The same, with a budget of 0.1% | 130,000 | 15,000 |
| Your template's odds, always, if it has up to 12 random characters | 150,000 | 15,000 |
| The shortest length, always, if it has up to 12 random characters | 40,000 | 4,000 |

The first two rows are for the default alphabet. So are the last two, though with no confusable characters they hold for any alphabet of up to 36. Groups of many different sizes make far more work, and can get a long template refused even with few codes.

It exits with 0 if it finds the shortest length, even when your own template is over the budget. It exits with 1 if no length is within the budget, 2 for a mistake in the input and 3 if any part of the job is too large for exact work.

## A fixed number of decimal places
`--decimals N` writes the two chances as bare percentages with N decimal places, to copy into a table. N is a whole number from 0 to 12, and it can't be given with `--fractions`. The rest of the report and the exit code stay the same. With `--decimals 4`, your template's rows in the example above are:

      Collision chance: 0.2928%
      Retry chance:     0.0008%

- The exact chance is rounded once, to the nearest, with halves going up. The budget is compared with the exact chance, so one that's just over it may be written as equal to it, or lower.
- With two places, `0.00%` always means impossible, and `100.00%` certain. Any other chance that would round to those is written as `under 0.01%` or `over 99.99%`. More places may give you a bare number.
- With `--bounds`, a bound keeps its words, is rounded outward and has N places too, as in `at least 0.17%, at most 0.18%`. An upper bound that rounds up to 100% is `under 100.00%`.

## When to use `--bounds`
Use it if you have more live codes than that table allows, or if you need a safe length quickly more than you need its exact odds. Wherever you'd get a verdict or a shortest length without it, you get the same one with it.

    $ out/code-budget 'BK-******' 500x90 -l 90 -b 1% -c 0O,1I,MN,FS,BDPTV --bounds
    Riskiest day: day 90, with 45,000 live codes
    Risk budget:  exactly 1% (1 in 100)

    Your template is over the budget.
      Template:         BK-******
      Length:           9 characters, 6 random
      Possible codes:   2,176,782,336
      Distinguishable:  481,890,304
      Collision chance: at least 93.50%, under 100%
      Retry chance:     at most 0.06527%

    This is the shortest length within the budget.
      Template:         BK-*********
      Length:           12 characters, 9 random
      Possible codes:   101,559,956,668,416
      Distinguishable:  10,578,455,953,408
      Collision chance: at least 0.1765%, at most 0.1769%
      Retry chance:     at most 0.000007860%

The bounds come from counting the pairs of live codes that sound alike.
- **The collision chance** is at most that count's mean. It's at least the square of that mean, divided by the mean of the count's square.
- **The retry chance** is at most the number of other live codes, times the chance that two given codes sound alike.

They're compared with your budget as exact fractions, and rounded outward to be printed. For any volumes that are accepted, bounds for up to 100 random characters are never refused, and take about a second at most. Far longer templates and searches may be too large.

Your budget may fall between a length's bounds. Then the verdict on your template, or the search for the shortest length, is worked out exactly as usual, which can take a minute or two. If that's too large a job, it exits with 3 and prints what it's sure of:
- "The bounds can't tell if your template is within the budget." comes with your template's bounds.
- "This length is within the budget, but a shorter one may be too." comes with the shortest length whose upper bound meets the budget, if there is one. That length is safe to use.

## What's proved, and what's tested
The proofs go from your template, confusable groups and budget to the text of the report. They compare it with what you'd find by listing every code that the template can make, and every way to draw the live ones. Those definitions are in src/codes.stet and src/request.stet. The proofs hold for every run that doesn't crash or run out of memory.

A "length" here is your template, made longer or shorter as described above. Nothing is proved of other shapes, which may meet the budget with fewer characters, or where no length of yours does.

**The odds,** wherever they aren't refused as too large:
- Two characters are confused just when a chain of your groups links them, and two codes collide just when they're the same or differ only in such characters. Fixed characters add nothing.
- A character that your template can't draw is never confused with another, and so links no sounds, unless it's an ASCII letter or digit.
- Without `--bounds`, the collision and retry chances are exact. Where it gives bounds, the exact chances lie within them, and neither is certain.
- The collision chance is exactly one just when live codes outnumber the distinguishable ones, and zero just when there are fewer than two.
- No day has more live codes than the riskiest day, or a higher collision chance.

**The report,** with or without `--decimals` or `--fractions`:
- It says "within" if your template meets the budget that you wrote on every day, and "over" if it doesn't, unless it says that the job is too large or that the bounds can't tell.
- The template that it recommends meets the budget on every day, and is called the shortest only if no shorter length does. It has all of your fixed characters, and the chances under it are its own. If you copy it back with the same `--alphabet`, it's read as the same template.
- If it says that no length is within the budget, none is.
- If your template can draw a character that your alphabet lacks, any ASCII punctuation or any character outside ASCII, a note lists it, even if no length will do or a part of the report is too large.
- If `*` can draw both cases of an ASCII letter, and your groups don't link them, a note always lists both.
- Wherever there's a verdict or a shortest length without `--bounds`, there's the same one with it. The proof supposes that both runs have the same limit on work, as they do.

**How a chance is written:**
- A chance is shown as impossible or certain only if it is, and no exact chance is rounded to 0% or 100%.
- Without `--decimals`, "exactly" means that nothing was rounded, "about" is right to at least four digits, and "over 99.99%" is true.
- With `--decimals N`, an exact chance is the nearest percentage with N places, with halves going up. The only exception is one that would be rounded to 0% or 100%, which is written as in `under 0.01%` or `over 99.99%`.
- A bound is always written as "at least", "at most" or "under", and its percentage is rounded outward to four significant digits, or to N places with `--decimals N`.

**The limit:**
- At most 100 MB of volumes is read. Working out the odds and writing the report always come to an end.
- What the last two rows of the table above promise is never refused as too large, though the other part of the report may be.
- For the templates of those rows, a certain collision is reported for any volumes that are accepted (up to a trillion a day, for a million days).
- For the table's right-hand column, both of those proofs suppose that each sound has one, two or five characters. It's only tested that `0O,1I,MN,FS,BDPTV` gives such sounds.
- With `--bounds`, a template of up to 100 random characters always gets its bounds or its exact odds, for any volumes that are accepted.

**Checked on every call:** that each chance lies between 0 and 1, and that what `--fractions` cancels really divides both halves. Given that check, the fraction is proved to equal the chance. That it's in lowest terms is only tested.

**Only tested:**
- Reading the options and the volumes, refusing a file with columns or digits straight after the groups, splitting `--confusable` at commas and spaces, which characters `#`, `?` and `--alphabet` stand for, which are punctuation or ASCII letters and digits, and which input is a mistake.
- That the bounds are those of the formulas above, and no looser. That the search by bounds is never refused within 100 random characters, that it stops at the first length that's surely within, and that it only turns to exact work after an open length. How long bounds take is only checked by test/large.py.
- That `--decimals` leaves the rest of the report word for word as it was, and that `--decimals 0` writes no point.
- Where the fixed characters stand among the random ones in a recommended template.
- Printing the riskiest day, the budget, the lengths, the counts of codes, "1 in N" and the numbers of the exit codes.
- The other notes, the order of the notes and of what they list, that they list nothing more, and that the note on cases is written as `--confusable` takes it.
- The first two rows of the table, and that larger jobs are refused. The tests run those with a tenth of the codes and a hundredth of the limit, and slow/limits.sh runs them at full size. How long a job takes is only checked there, and its memory in slow/memory.py.

The tests also compare the built program with a separate model that lists every code.
