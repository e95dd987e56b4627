# Reviews

## 2027-01-07, of commit 3b3835a
**No bug found.**

### What was tried
- 3,200 random jobs against a new model that works out the odds another way, each with no notation, with `--fractions` and with `--decimals`, and about half with `--bounds`. Budgets were often exactly a chance or a bound, or a hair under a chance. Every day, verdict, length, count and exit code matched, as did every exact fraction, "1 in N" and figure with fixed places.
- Odd budgets, lifetimes, alphabets, groups, templates and values of `--decimals`, with invisible characters and invalid UTF-8.
- Volumes from a link, a pipe, a folder, a closed input and the program's own report; files that are empty, cut short, in UTF-16, or have a byte-order mark, CRs or thousands separators; and output to a full disk, which fails with a message.
- README's largest sizes for a budget of 1%, templates of up to 100,000 characters, and the largest volumes. With four running at once, the slowest took 83 s, or 108 s with `--fractions`, and none used over 21 MB.

### For the owner to decide
These follow README.md or NOTES.md, but could hurt a user. The first three turn "over" into "within" with no warning.

1. **A file with two columns is read as twice as many days.** Take 30 lines of a day's number, a tab and `1500`, as pasted from a spreadsheet. `'******' -f FILE -l 7 -b 1%` says "day 60, with 6,087 live codes" and "within", at 0.8473%. `1500x30` is over, at 2.500%. Likewise, `1 500` is two days. Should a file with several numbers on each line be refused, or get a note?
2. **A group of digits after an unquoted space becomes a day's volume.** README.md says to put "commas or spaces between groups", and doesn't say to quote them. `'*****' 900 -l 1 -b 1% -c 0O 59` says "within", at 0.8729%, and `-c 0O,59` is over, at 1.127%. A group with a letter is refused there. Should a volume straight after `-c GROUPS` be refused?
3. **Punctuation outside ASCII is drawn with no note.** `'******' 7000 -l 1 -b 1% -a “A-Z0-9”`, with pasted curly quotes, says "within", at 0.8103%. So does `-a A-Z，0-9`, at 0.9502%. With `A-Z0-9` it's over, at 1.119%. An earlier ticket kept the note to ASCII, but rule 9 in NOTES.md says just "punctuation".
4. **`--decimals` often gives no bare number,** which is NOTES.md's open question. README's first example with `--decimals 2` has `under 0.01%` in both retry rows, where the ticket's rounding gives `0.00%`. Those still have to be trimmed by hand for a register.
5. **A chance that's over the budget can be written as equal to it.** `'******' 7000 -l 1 -b 1% --decimals 0` writes 1.119% as `1%`. The verdict says "over", but a register that holds only the number looks within.
6. **`--bounds` may recommend a longer template than one that it has just passed.** `'********' 208000 -l 1 -b 0.765% --bounds` says that the template is within the budget, at 0.7639%, and then offers `*********`, as "a shorter one may be too". It's safe, but a character longer than is needed.

The owner has already settled that the budget is for each day, what the retry chance means, and that other shapes of template aren't tried.

In three harmless cases, the program accepts what NOTES.md says is refused: `--bounds` or `--fractions` given twice, a tab between confusable groups, and the blank Braille character U+2800 in an alphabet.

## 2027-01-07, a second review, of commit ccf847e
**No bug found.** The code is the same as in the review above, whose six points are still open.

### What was tried
All runs were of the release build.
- About 400 random jobs against another new model, with up to 260 live codes, up to 16 random characters, groups of many sizes, and alphabets of up to 700 characters, Cyrillic and emoji among them. Every verdict, length, exact fraction, default percentage and "1 in N" matched. One job was refused as too large.
- Every count of live codes up to those in the first two rows of README's table, since a smaller job can take more work than a larger one. That used a copy of the work estimate, and five of its predictions were confirmed by running them. With the default alphabet, it refuses none.
- Confusable groups of several sizes, which make the most work. A job with both parts near the limit took 113 s.
- About 70 ways to write or misplace an option, such as `-l3`, `-a=A-Z`, `--`, one dash for two, and a regular expression as the template.
- Volumes with blank lines, no-break spaces, quotes, comments or two files joined, and from a slow pipe. A closed output, an interrupt, and the same job twice.

### For the owner to decide
These follow README.md or NOTES.md on a fair reading, but could hurt a user. They're numbered on from the review above.

7. **Capital and small letters count as different sounds, with no note.** `'******' 7000 -l 1 -b 1% -a 0-9A-Za-z` says "within", at 0.04312%. But `a` and `A` are the same over the phone, and with `-c Aa,Bb,…,Zz` it's over, at 1.653%. Only NOTES.md gives this rule. Should an alphabet with both cases of a letter get a note?
8. **A single volume is one day's, and not every day's.** `'******' 500 -l 90 -b 1%` says "within" and recommends `*****`, which is shorter still. For 500 a day, `500x90`, the six characters have a chance of at least 31.74%, and it takes eight. A note does say that the volumes cover only 1 day, but it comes after the advice, and doesn't say that the risk may be higher or mention `500x90`. Should it, or should that input be refused?
9. **A blank line in a volumes file is skipped, and isn't a day with no codes.** Take four weeks of five lines of `1000` and two blank lines, as pasted from a spreadsheet with empty weekends. `'******' -f FILE -l 7 -b 1%` says "day 7, with 7,000 live codes" and "over", at 1.119%. With `0` on those lines it's day 5, with 5,000, and within, at 0.5725%. That errs on the safe side, but nothing warns of it, and neither README.md nor NOTES.md gives the rule.
10. **The first two rows of README's table name no alphabet, and the first fails for others.** `'******' 150000 -l 1 -b 1% -a 2-9A-HJ-NP-Z`, with README's own sample alphabet, works for a minute and exits with 3, with no shortest length. So does `'******' 18000 -l 1 -b 1% -a A-Z -c 0O,1I,MN,FS,BDPTV`, where the table has 20,000. `--bounds` answers both at once. README.md limits only "the last two rows" to the default alphabet. If the first two are meant for any alphabet, this breaks rule 6 in NOTES.md. If not, README.md should say so.
11. **A long template can be refused with hardly any live codes.** With 25 `*` and `10 -l 1 -b 1% -c 0O,1IL,BCDEGPT,FSXHZ,MN`, it works for about 15 s and says that the template's odds are too large. It does so even for one live code, where the chance is plainly 0. `--bounds` answers at once. README.md doesn't say that groups of many different sizes lower the limit so far.
