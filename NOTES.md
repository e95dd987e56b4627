# Notes

## Open questions about the spec
- **Should marks outside ASCII count as punctuation?** Here they don't, so a pasted en dash is one more character. 80 live codes of `????` with `-c B–E` are within 1%, at 0.9258%, though `BCDE` gives 3.099%. The only note says that `–` is never drawn. In an alphabet, such a mark is drawn with no note.
- **Should a group be allowed the alphabet's punctuation if the template has no `*`?** Here it is, though that mark is never drawn. So with `-a A-Z-`, `-c B-E` is accepted and gives the same 0.9258%, with the same note.

## Rules that must always hold
1. The chance that I'm told is the exact one, and not an estimate.
2. Codes that differ only in confusable characters count as a collision, and a fixed prefix never makes a code look safer.
3. The recommended length meets my budget on every day, and no shorter one does.
4. When live codes outnumber the distinguishable ones, the collision chance is exactly one. Otherwise it's never shown as certain, and a possible collision is never shown as impossible.
5. A code counts on every day that it's live and on no other, and no day is riskier than the one that's reported.
6. If my volumes are too large for exact work, I'm told so. I never get a guess, or a run that doesn't end. A job of a size that README.md promises is never refused.
7. The template that I copy from the report is the one whose odds I was shown, and "within" or "over" is true of mine.
8. If my template can draw a character that my alphabet leaves out, the report tells me.
9. Punctuation in my alphabet is never counted without my being told, and punctuation outside it never links two sounds.

## Other rules
- The riskiest day is the first one with the most live codes, even if a collision is already certain on an earlier day.
- No codes are live before day 1, and none are issued after the last volume. The report has a note if the volumes cover less than a lifetime.
- The budget is for each day, and not for the whole period. A chance that equals it is within it.
- Only `--confusable` can be given more than once. Any other option that's repeated is refused.
- A budget without a `%` or a `/` is refused, since 0.5 could be a half or half a percent.
- A template grows by repeating its last random character, and shrinks by dropping random characters from the end. Other shapes aren't tried, even shorter ones.
- A recommended template keeps every fixed character, and has at least one random one. A template with no random character is refused.
- Capital and small letters are different sounds, unless they're listed as confusable. The report has a note for confusable characters that are never drawn.
- Confusion is followed through a group's character even if it's never drawn, so `0O,OQ` merges 0 and Q in an alphabet with no O.
- A confusable group of one character is refused. So is an alphabet that repeats a character, has a space, a comma or a square bracket, or has a range that isn't within 0-9, A-Z or a-z. Control characters are refused everywhere.
- In an alphabet or a confusable group, each character has to be one visible Unicode code point. A zero-width space, an accent that's written apart from its letter and a flag are refused. A template's fixed text may have them, and its length counts each code point.
- The retry chance is that of the day's last code, given that the others all sound different. With no live codes it's 0, and when they outnumber the distinguishable ones it's 1.
- A percentage is rounded to four significant digits, or five if it rounds up to a power of ten, and says "exactly" only if nothing was rounded. A chance of up to 10% is also given as "1 in N", with N rounded.
- More than 1,000,000,000,000 codes in a day, more than 1,000,000 days or more than 100,000,000 bytes of volumes is refused as too large, with no report.
- Whether a job is too large depends only on the input, and not on the machine's speed. `--fractions` doesn't count toward the limit on work, so it never causes a refusal.
