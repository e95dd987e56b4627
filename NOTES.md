# Notes

## Open questions about the spec
- **Which chance is the "retry odds"?** The spec doesn't define it. Here it's the chance that the last code of the riskiest day sounds like a live one, given that the other live codes all sound different. A system that redraws each clash holds a slightly different mix of codes than that, unless all sounds are equally likely.
- **Is the budget for each day, or for the whole period?** Here it's for each day: it limits the chance that two of the codes that are live on that day sound alike. The chance of a collision on some day of a long period is higher.
- **How does a template grow or shrink?** Here it grows by repeating its last random character, and shrinks by dropping random characters from the end. Other templates of the same length aren't tried.

## Rules that must always hold
1. The chance that I'm told is the exact one, and not an estimate.
2. Codes that differ only in confusable characters count as a collision, and a fixed prefix never makes a code look safer.
3. The recommended length meets my budget on every day, and no shorter one does.
4. When live codes outnumber the distinguishable ones, the collision chance is exactly one. Otherwise it's never shown as certain, and a possible collision is never shown as impossible.
5. A code counts on every day that it's live and on no other, and no day is riskier than the one that's reported.
6. If my volumes are too large for exact work, I'm told so. I never get a guess, or a run that doesn't end.
