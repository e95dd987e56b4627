# Notes

## Open questions about the spec
None.

## Rules that must always hold
1. Without `--bounds`, the chance that I'm told is the exact one, and not an estimate. With it, the exact chance always lies within the bounds that I'm shown, and a bound is never passed off as the exact chance.
2. Codes that differ only in confusable characters count as a collision, and a fixed prefix never makes a code look safer. Only an ASCII letter, an ASCII digit or a character that my template can draw ever links two sounds.
3. A recommended length meets my budget on every day, and is called the shortest only if no shorter one does. Without `--bounds`, only the shortest is recommended.
4. When live codes outnumber the distinguishable ones, the collision chance is exactly one. Otherwise it's never shown as certain, and a possible collision is never shown as impossible.
5. A code counts on every day that it's live and on no other, and no day is riskier than the one that's reported.
6. If a part of my report needs more work than the limit allows, I'm told so. I never get a guess, or a run that doesn't end. A job of a size that README.md promises is never refused.
7. The template that I copy from the report is the one whose odds I was shown, and "within" or "over" is true of mine.
8. I'm told if my template can draw a character that my alphabet leaves out, any punctuation or any character outside ASCII, or if `*` can draw both cases of an ASCII letter as different sounds.
9. Wherever I get a verdict or a shortest length without `--bounds`, I get the same one with it.
10. `--decimals` changes only how the two chances are written, and never the verdict, the recommended length or the exit code.
11. A file with several columns and several rows never gets a report.

## Other rules
**Options and volumes**
- Only `--confusable`, `--bounds` and `--fractions` can be given more than once. Any other option that's repeated is refused.
- A budget without a `%` or a `/` is refused, since 0.5 could be a half or half a percent.
- In a file or standard input, a line ends at LF, CRLF or CR, and blank lines count in line numbers. Any word counts as a column, even a heading or a date. The refusal of columns comes before any complaint about one volume, or about too many codes or days. Volumes on the command line may have any line breaks.
- Digits straight after the groups are refused however the option is written, and before any complaint about the template, the alphabet, the groups or the volumes. One digit, `500x30`, a quoted `'59 38'` and digits after `--` are volumes there.

**Templates, alphabets and groups**
- A template with no random character is refused, and a recommended one has at least one.
- An alphabet is refused if it repeats a character, or has a range that isn't within 0-9, A-Z or a-z. A confusable group of one character is refused. Control characters are refused everywhere, except for white space such as a tab between groups or volumes.
- In an alphabet or a confusable group, each character has to be one visible Unicode code point. A zero-width space, an accent that's written apart from its letter and a flag are refused. A template's fixed text may have them, and its length counts each code point. The blank Braille character U+2800 counts as visible.
- The refusal of a character that a group may not hold names the first such one, by its code point if it can't be seen alone, and advises commas. It comes after any complaint about the alphabet or the template.
- Confusion is followed through an ASCII letter or digit even if it's never drawn, so `0O,OQ` merges 0 and Q in an alphabet with no O.

**The odds**
- No codes are live before day 1, and none are issued after the last volume.
- The riskiest day is the first one with the most live codes, even if a collision is already certain on an earlier day.
- A chance that equals the budget is within it, so every template is within a budget of 100%, with or without `--bounds`.
- The retry chance is 0 with no live codes, and 1 when they outnumber the distinguishable ones.
- Without `--decimals`, an exact percentage is rounded to four significant digits, or five if it rounds up to a power of ten. A chance of up to 10% is also given as "1 in N", with N rounded.

**Bounds**
- With `--bounds`, both chances are written as exact if there are fewer than two live codes, or more than the distinguishable ones.
- A bound's percentage has trailing zeros and no "1 in N". A lower bound rounds down even to "at least 0.00%". An upper bound that would be "at most" 100% or more is "under 100%", and with `--fractions` one of 1 or more is "under 1".
- If a search that the bounds leave open is too large, the safe length that's shown may be longer than a template that exact work found to be within the budget.

**The report's notes**
- The notes come in this order: volumes that cover less than a lifetime, so that the risk may be far higher; confusable characters that are never drawn; characters that the alphabet leaves out; punctuation; characters outside ASCII, by code point and letters included; and letters in both cases, alphabetically.
- The note on cases looks only at the alphabet, so `?*` with `-a a-z` has none.

**Jobs that are too large**
- Whether a job is too large depends only on the input, and not on the machine's speed.
- More than 1,000,000,000,000 codes in a day, more than 1,000,000 days or more than 100,000,000 bytes of volumes is refused as too large, with no report.
- A refusal for too much work suggests `--bounds`, unless it was given. A refusal of the volumes themselves doesn't, since it wouldn't help.
