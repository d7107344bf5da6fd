# Notes

## Open questions about the spec
- **Is an abbreviation one of its own forms?** Here it isn't: `sb` gives just the wordings that the caller lists for it, and the caller can list `sb` among them.
- **What does a slash with a space on only one side separate?** Here it's whole phrases, as in `give up/ surrender`.
- **When is an ending's place clear?** Here the word and the ending have to share letters, and one place has to be the best. So `Lehrer/-in` and `amigo/-a`, which share none near the end, are reported and not guessed at.

## Rules that must always hold
1. An answer is accepted exactly when it's one of the listed forms, under the comparison that I chose.
2. No form is listed twice, and none is empty.
3. The count is the number of forms that would be listed.
4. My exceptions, and fractions such as 1/2, are never split at their slash.
5. An ending with no clear place to attach is reported, and never guessed at or dropped.
6. Leaving out an optional part never leaves a stray space.
