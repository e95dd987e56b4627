# code-budget

code-budget tells you how long a random order code has to be, if people will read it over the phone. You give it a template for your codes, the characters that listeners confuse, your daily volumes and how long a code stays live. It works out the exact chance that two live codes sound alike, and reports the riskiest day and the shortest length within your risk budget.

## Sizing a code
Build the program with `stet release -o out/code-budget`.

Say that your booking references are `BK-` and six random letters or digits. You issue 100 a day for five days, then 160, then 40, and each is live for a week. You'll accept a 0.1% chance that two of a day's live codes sound alike. Your listeners confuse 0 with O, 1 with I, M with N, and B, D, P, T and V with each other.

    $ out/code-budget 'BK-******' 100x5 160 40 --lifetime 7 --budget 0.1% --confusable 0O,1I,MN,BDPTV
    Riskiest day: day 7, with 700 live codes
    Risk budget:  exactly 0.1% (1 in 1,000)

    Your template is over the budget.
      Template:         BK-******
      Length:           9 characters, 6 random
      Possible codes:   2,176,782,336
      Distinguishable:  594,823,321
      Collision chance: about 0.2928% (1 in 342)
      Retry chance:     about 0.0008378% (1 in 119,362)

    This is the shortest length within the budget.
      Template:         BK-*******
      Length:           10 characters, 7 random
      Possible codes:   78,364,164,096
      Distinguishable:  17,249,876,309
      Collision chance: about 0.01403% (1 in 7,128)
      Retry chance:     about 0.00004008% (1 in 2,494,716)

So six random characters are too few, and seven are enough.

## Reading the report
- **The collision chance** is the chance that at least two of the day's live codes sound alike. This is what's compared with your budget.
- **The retry chance** is the chance that the day's last code sounds like a live one and has to be drawn again, given that the others all sound different. A system that redraws each clash may retry somewhat more often.
- **The shortest length** is your template, with its last random character repeated or with random characters dropped from the end. Other shapes aren't tried, so `??##` may grow to `??########` where `??????##` would do.
- **Notes** at the end point out input that's valid, but that understates the risk if it's a slip.

Every code is taken to be drawn at random, with each character of an alphabet as likely as any other. So a sound that several characters share comes up more often.

The program exits with 0 if it finds the shortest length, even when your own template is over the budget. It exits with 1 if no length is within the budget, 2 for a mistake in the input and 3 if any part of the job is too large for exact work.

## What you give it
| Argument | Meaning |
|-|-|
| Template | `#` is a random digit, `?` a random capital and `*` a random character from the alphabet. Anything else is fixed, as are `\#`, `\?`, `\*` and `\\`. Quote it for the shell. |
| Volumes | These are the codes issued on each day, from day 1. `500` is one day's, and `500x30` is 500 a day for 30 days. |
| `--lifetime`, `-l` | This is the number of days that a code is live, including the day that it's issued. |
| `--budget`, `-b` | This is the highest collision chance to allow on any one day, as in `0.1%` or `1/1000`. The chance of a collision on some day of a long period is higher. |
| `--confusable`, `-c` | These are groups of characters that sound alike, with commas between groups, as in `0O,1I,BDP`. |
| `--alphabet`, `-a` | This is what `*` is drawn from, as in `2-9A-HJ-NP-Z`. The default is `0-9A-Z`. |
| `--volumes-file`, `-f` | This reads the volumes from a file, or from standard input if you give `-`. |
| `--bounds` | This gives sure bounds on the odds, for volumes that are too large for exact work. |
| `--decimals N` | This writes the two chances as percentages with N decimal places. |
| `--fractions` | This writes the two chances as exact fractions, which may be very long. |

The first four are required, though the volumes may come from a file. [The input in detail](#the-input-in-detail) has the finer rules.

## What you can trust
The answers are proved right, by proofs that the compiler checks for every input. The chances are exact, or lie within the bounds that you're shown. "Within" and "over" are true of your template. A recommended length meets your budget on every day, and is called the shortest only if no shorter length of your template does.

Reading your options and volumes is mostly only tested, and so is printing the report's other figures, such as the riskiest day and the counts of codes. Nothing is proved of a run that crashes or runs out of memory. [The proofs and tests in detail](#the-proofs-and-tests-in-detail) gives each promise and its limits.

## How large a job can be
Without `--bounds`, all odds are worked out and compared as exact fractions, and only rounded to be printed. That work grows with the square of the live codes, and what would take more than a minute or two is refused. If only a part of the report is too large, the rest is still printed. The limit also depends on the template and the budget, since they decide how many lengths have to be worked out in full.

| Live codes | With no confusable characters | With `0O,1I,MN,FS,BDPTV` |
|-|-:|-:|
| The whole report, for `******` and a budget of 1% | 150,000 | 20,000 |
| The same, with a budget of 0.1% | 130,000 | 15,000 |
| Your template's odds, always, if it has up to 12 random characters | 150,000 | 15,000 |
| The shortest length, always, if it has up to 12 random characters | 40,000 | 4,000 |

The first two rows are for the default alphabet. So are the last two, though with no confusable characters they hold for any alphabet of up to 36. Groups of many different sizes make far more work, and can get a long template refused even with few codes.

The limit doesn't count the work of printing `--fractions`, which can add two more minutes to the largest jobs.

## When to use `--bounds`
Use it if you have more live codes than that table allows, or if you need a safe length quickly more than you need its exact odds. Wherever you'd get a verdict or a shortest length without it, you get the same one with it.

    $ out/code-budget 'BK-******' 500x90 -l 90 -b 1% -c 0O,1I,MN,FS,BDPTV --bounds
    Riskiest day: day 90, with 45,000 live codes
    Risk budget:  exactly 1% (1 in 100)

    Your template is over the budget.
      Template:         BK-******
      Length:           9 characters, 6 random
      Possible codes:   2,176,782,336
      Distinguishable:  481,890,304
      Collision chance: at least 93.50%, under 100%
      Retry chance:     at most 0.06527%

    This is the shortest length within the budget.
      Template:         BK-*********
      Length:           12 characters, 9 random
      Possible codes:   101,559,956,668,416
      Distinguishable:  10,578,455,953,408
      Collision chance: at least 0.1765%, at most 0.1769%
      Retry chance:     at most 0.000007860%

The bounds come from counting the pairs of live codes that sound alike.
- **The collision chance** is at most that count's mean. It's at least the square of that mean, divided by the mean of the count's square.
- **The retry chance** is at most the number of other live codes, times the chance that two given codes sound alike.

They're compared with your budget as exact fractions, and rounded outward to be printed. For any volumes that are accepted, bounds for up to 100 random characters are never refused, and take about a second at most. Far longer templates and searches may be too large.

Your budget may fall between a length's bounds. Then the verdict on your template, or the search for the shortest length, is worked out exactly as usual, which can take a minute or two. If that's too large a job, it exits with 3 and prints what it's sure of:
- "The bounds can't tell if your template is within the budget." comes with your template's bounds.
- "This length is within the budget, but a shorter one may be too." comes with the shortest length whose upper bound meets the budget, if there is one. That length is safe to use.

## A fixed number of decimal places
`--decimals N` writes the two chances as bare percentages with N decimal places, to copy into a table. N is a whole number from 0 to 12, and it can't be given with `--fractions`. The rest of the report and the exit code stay the same. With `--decimals 4`, your template's rows in the first example are:

      Collision chance: 0.2928%
      Retry chance:     0.0008%

- The exact chance is rounded once, to the nearest, with halves going up. The budget is compared with the exact chance, so one that's just over it may be written as equal to it, or lower.
- With two places, `0.00%` always means impossible, and `100.00%` certain. Any other chance that would round to those is written as `under 0.01%` or `over 99.99%`. More places may give you a bare number.
- With `--bounds`, a bound keeps its words, is rounded outward and has N places too, as in `at least 0.17%, at most 0.18%`. An upper bound that rounds up to 100% is `under 100.00%`.

## The input in detail
### Volumes in a file
A file or standard input has to have its volumes all on one line, or one on each line. Otherwise it's refused, and the message names the first line with several. `500x30` is one volume. `1 500` alone in a file is two days, so write no separators in a number. Blank lines are skipped, so a day with no codes needs a `0`.

### Confusable groups
- Write each group out in full, with no ranges. Groups that share a character are merged.
- Put commas between groups, or spaces or tabs inside quotes, as in `'0O 59'`.
- An argument of two or more digits and nothing else is refused if it comes straight after the groups, as in `-c 0O 59`. So put such volumes before the option.
- A group may hold only ASCII letters, ASCII digits and characters that your template can draw, so `B/D` and `B-E` are usually refused.

### The alphabet
- Write characters and ranges, with no commas, spaces or square brackets. Any other character stands for itself. The dash of a range isn't part of the alphabet.
- The alphabet doesn't change `#` or `?`, and a note lists whatever those can draw that it lacks.
- A note lists any punctuation that's drawn, which is any visible ASCII character other than a letter or a digit. Another lists any character outside ASCII that's drawn, such as a pasted curly quote.
- Capital and small letters are different sounds, unless your groups link them. If `*` draws both cases of an ASCII letter as different sounds, a note lists them ready for `--confusable`, as in `Aa,Bb`.

## The proofs and tests in detail
The proofs go from your template, confusable groups and budget to the text of the report. They compare it with what you'd find by listing every code that the template can make, and every way to draw the live ones. Those definitions are in src/codes.stet and src/request.stet. The proofs hold for every run that doesn't crash or run out of memory.

A "length" here is your template, made longer or shorter as described above. Nothing is proved of other shapes, which may meet the budget with fewer characters, or where no length of yours does.

### What's proved of the odds
These proofs hold wherever the odds aren't refused as too large.

Two characters are confused just when a chain of your groups links them. A character that your template can't draw links no sounds and is never confused with another, unless it's an ASCII letter or digit. Two codes collide just when they're the same or differ only in confused characters, so fixed characters add nothing.

Without `--bounds`, the collision and retry chances are exact. Where it gives bounds, the exact chances lie within them, and neither is certain. The collision chance is exactly one just when live codes outnumber the distinguishable ones, and zero just when there are fewer than two. No day has more live codes than the riskiest day, or a higher collision chance.

### What's proved of the report
These proofs hold with or without `--decimals` or `--fractions`.

The report says "within" if your template meets the budget that you wrote on every day, and "over" if it doesn't, unless it says that the job is too large or that the bounds can't tell. If it says that no length is within the budget, none is.

The template that it recommends meets the budget on every day, and is called the shortest only if no shorter length does. It has all of your fixed characters, and the chances under it are its own. If you copy it back with the same `--alphabet`, it's read as the same template.

Wherever there's a verdict or a shortest length without `--bounds`, there's the same one with it. That proof supposes that both runs have the same limit on work, as they do.

If your template can draw a character that your alphabet lacks, any ASCII punctuation or any character outside ASCII, a note lists it. If `*` can draw both cases of an ASCII letter, and your groups don't link them, a note lists both. These notes are printed even if no length will do or a part of the report is too large.

### What's proved of how a chance is written
A chance is shown as impossible or certain only if it is, and no exact chance is rounded to 0% or 100%. Without `--decimals`, "exactly" means that nothing was rounded, "about" is right to at least four digits, and "over 99.99%" is true. With `--decimals N`, an exact chance is the nearest percentage with N places, with halves going up. The only exception is one that would be rounded to 0% or 100%, which is written as in `under 0.01%` or `over 99.99%`.

A bound is always written as "at least", "at most" or "under". Its percentage is rounded outward to four significant digits, or to N places with `--decimals N`.

### What's proved of the limit
At most 100 MB of volumes is read. Working out the odds and writing the report always come to an end.

What the last two rows of the table of sizes promise is never refused as too large, though the other part of the report may be. For the templates of those rows, a certain collision is reported for any volumes that are accepted, which is up to a trillion a day for a million days. For the table's right-hand column, both of those proofs suppose that each sound has one, two or five characters. It's only tested that `0O,1I,MN,FS,BDPTV` gives such sounds.

With `--bounds`, a template of up to 100 random characters always gets its bounds or its exact odds, for any volumes that are accepted.

### What's checked on every call
The program checks as it runs that each chance lies between 0 and 1, and that what `--fractions` cancels really divides both halves. Given that check, the fraction is proved to equal the chance. It's only tested that the fraction is in lowest terms.

### What's only tested
The tests run the whole program, and also compare the built program with a separate model that lists every code. They're the only check on these things:
- **Input.** Tests cover reading the options and the volumes, splitting `--confusable` at commas and spaces, and which input is a mistake, such as a file with columns or digits straight after the groups. They also cover which characters `#`, `?` and `--alphabet` stand for, and which count as punctuation or as ASCII letters and digits.
- **The rest of the report.** Tests cover how the riskiest day, the budget, the lengths, the counts of codes and "1 in N" are printed, and the numbers of the exit codes. They check where the fixed characters stand among the random ones in a recommended template. They also check that `--decimals` leaves the rest of the report word for word as it was, and that `--decimals 0` writes no point.
- **Notes.** Tests cover the other notes, and the order of the notes and of what they list. They check that a note lists nothing more, and that the note on cases is written as `--confusable` takes it.
- **Bounds.** Tests check that the bounds are those of the formulas above, and no looser. They check that the search by bounds is never refused within 100 random characters, stops at the first length that's surely within, and only turns to exact work after an open length. How long bounds take is only checked by test/large.py.
- **Sizes.** Tests cover the first two rows of the table of sizes, and check that larger jobs are refused. They run those with a tenth of the codes and a hundredth of the limit, and slow/limits.sh runs them at full size. How long a job takes is only checked there, and its memory in slow/memory.py.
