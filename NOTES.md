# Notes

## Open questions about the spec
None.

## Rules that must always hold
1. Without `--bounds`, the chance that I'm told is the exact one, and not an estimate. With it, the exact chance always lies within the bounds that I'm shown, and a bound is never passed off as the exact chance.
2. Codes that differ only in confusable characters count as a collision, and a fixed prefix never makes a code look safer.
3. A recommended length meets my budget on every day, and is called the shortest only if no shorter one does. Without `--bounds`, only the shortest is recommended.
4. When live codes outnumber the distinguishable ones, the collision chance is exactly one. Otherwise it's never shown as certain, and a possible collision is never shown as impossible.
5. A code counts on every day that it's live and on no other, and no day is riskier than the one that's reported.
6. If a part of my report needs more work than the limit allows, I'm told so. I never get a guess, or a run that doesn't end. A job of a size that README.md promises is never refused.
7. The template that I copy from the report is the one whose odds I was shown, and "within" or "over" is true of mine.
8. If my template can draw a character that my alphabet leaves out, the report tells me.
9. Punctuation in my alphabet is never counted without my being told, and only an ASCII letter, an ASCII digit or a character that my template can draw ever links two sounds.
10. Wherever I get a verdict or a shortest length without `--bounds`, I get the same one with it.
11. `--decimals` changes only how the two chances are written. The verdict, the recommended length and the exit code of a report are the same as without it.
12. A file with several columns and several rows never gets a report.
13. If `*` can draw a character outside ASCII, or both cases of an ASCII letter as different sounds, I'm told.

## Other rules
- The riskiest day is the first one with the most live codes, even if a collision is already certain on an earlier day.
- No codes are live before day 1, and none are issued after the last volume. If the volumes cover less than a lifetime, a note warns that the risk may be far higher.
- In a file or standard input, a line ends at LF, CRLF or CR, and blank lines count in line numbers. Any word counts as a column, even a heading or a date. The refusal of columns comes before any complaint about one volume, or about too many codes or days. Volumes on the command line may have any line breaks.
- The budget is for each day, and not for the whole period. A chance that equals it is within it, so every template is within a budget of 100%, with or without `--bounds`.
- Only `--confusable`, `--bounds` and `--fractions` can be given more than once. Any other option that's repeated is refused.
- A budget without a `%` or a `/` is refused, since 0.5 could be a half or half a percent.
- A template grows by repeating its last random character, and shrinks by dropping random characters from the end. Other shapes aren't tried, even shorter ones.
- A recommended template keeps every fixed character, and has at least one random one. A template with no random character is refused.
- The report has a note for confusable characters that are never drawn.
- The note on cases looks only at the alphabet, so `?*` with `-a a-z` has none. It lists the letters alphabetically, and comes last. Just before it comes the note on characters outside ASCII, which lists them by code point, letters included.
- Two or more digits straight after the groups are refused however the option is written, and before any complaint about the template, the alphabet, the groups or the volumes. One digit, `500x30`, a quoted `'59 38'` and digits after `--` are still volumes there.
- A confusable group may hold only ASCII letters, ASCII digits and characters that the template can draw. The refusal names the first other one, by its code point if it can't be seen alone, and advises commas. It comes after any complaint about the alphabet or the template.
- Confusion is followed through an ASCII letter or digit even if it's never drawn, so `0O,OQ` merges 0 and Q in an alphabet with no O.
- A confusable group of one character is refused. So is an alphabet that repeats a character, has a space, a comma or a square bracket, or has a range that isn't within 0-9, A-Z or a-z. Control characters are refused everywhere, except for white space such as a tab between groups or volumes.
- In an alphabet or a confusable group, each character has to be one visible Unicode code point. A zero-width space, an accent that's written apart from its letter and a flag are refused. A template's fixed text may have them, and its length counts each code point. The blank Braille character U+2800 counts as visible.
- The retry chance is that of the day's last code, given that the others all sound different. With no live codes it's 0, and when they outnumber the distinguishable ones it's 1.
- Without `--decimals`, an exact percentage is rounded to four significant digits, or five if it rounds up to a power of ten, and says "exactly" only if nothing was rounded. A chance of up to 10% is also given as "1 in N", with N rounded.
- With `--decimals`, rule 4 outranks a bare number, for the retry chance too. The owner has settled that `under 0.01%` and `over 99.99%` stay.
- A bound's percentage has four significant digits, or N places with `--decimals N`. It has trailing zeros and no "1 in N". Lower bounds round down, even to "at least 0.00%", and upper ones up. One that would then be "at most" 100% or more is "under 100%", or with two places "under 100.00%", and with `--fractions` one of 1 or more is "under 1". Bounds are compared with the budget before they're rounded.
- With `--bounds`, both chances are written as exact if there are fewer than two live codes, or more than the distinguishable ones.
- With `--bounds`, the verdict and the search are each worked out exactly only if the bounds leave that part open, and under the same limit as without it. If an open search is too large, the length that's shown is the shortest whose upper bound is within the budget, even if the template is shorter and was found to be within it by exact work.
- A refusal for too much work suggests `--bounds`, unless it was given. A refusal of the volumes themselves doesn't, since it wouldn't help.
- More than 1,000,000,000,000 codes in a day, more than 1,000,000 days or more than 100,000,000 bytes of volumes is refused as too large, with no report.
- Whether a job is too large depends only on the input, and not on the machine's speed. `--fractions` doesn't count toward the limit on work, so it never causes a refusal.
