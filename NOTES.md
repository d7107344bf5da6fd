# Notes

## Open questions about the spec
- **Is a word a suffix if a parenthesis or a quote comes before its hyphen?** Here it isn't, since it doesn't start with the hyphen. So `(-er) ending / -ir ending` and `"-er" ending / -ir ending` still read -ir as an ending, and `-ise/(-ize)/(-yze)` reports its last word, as `-ise/(-ize)/-yze` does.
- **Should an ending with both an umlaut and parentheses be reported?** Here it isn't, since no letter follows its hyphen. So `Haus/(-¨er)` lists "-¨er".

## Rules that must always hold
1. An answer is accepted exactly when it's one of the listed forms, under the comparison that I chose.
2. No form is listed twice, however its letters are typed, and none is empty.
3. The count is the number of forms that would be listed.
4. My exceptions, and fractions such as 1/2, are never split at their slash, in the parts or in the forms. What starts at the s of a word's 's isn't an exception.
5. An ending with no clear place to attach is reported, and never guessed at or dropped.
6. Leaving out an optional part never leaves a stray space.
7. An answer that's accepted is still accepted when the comparison ignores more.

## Other rules
- An entry is put in NFC, and each run of whitespace becomes one space. An accent equals itself however it was typed, even in an exact comparison.
- Ignoring accents and case follows Unicode, so `ignore_accents` accepts и for й. `ignore_case` accepts a letter's capitals whatever order their marks come in, as in J̣̌ for ǰ̣, but alone it refuses i for İ.
- `ignore_accents` also counts ł, ø, đ, ħ and ŧ as l, o, d, h and t, their capitals likewise, and the dotless ı as i. No other letter changes, so æ, œ, ð and þ stay. To an ending, all of these are letters of their own.
- The Greek iota under a letter is both an accent and a letter in lower case. `ignore_accents` accepts τω for τῷ, and `ignore_case` accepts ΤΩ͂Ι. With both, either way is accepted, but an answer has to treat all such iotas alike.
- A letter that two parts make up, as in `கெ(ா)`, is listed in those two pieces, so that form isn't in NFC. If the entry has the same form in another spelling, only the first is listed.
- An entry is refused if it's blank, has unmatched or empty parentheses, has a slash with nothing on one side, or parts an accent from its letter. A vowel sign may be parted from its letter, except for Sinhala's U+0DCF with a mark other than U+0DCA on it. `ice( )cream` has an optional space.
- Forms come in the order that alternatives were written, with an optional part first left out, and the last choice changing fastest.
- Punctuation is the stops and brackets of every script, `¿`, `¡` and quotation marks other than ' ‘ ’ and ‚. It closes up over a part that's left out: `thanks (a lot)!` gives "thanks!". It doesn't if the part ends with its own space, as in `merci (bien )!`.
- The fullwidth （ ） and ／ aren't shorthand.
- A slash with a space on only one side separates whole phrases, as in `give up/ surrender`.
- A word is what's between spaces, so a tight slash takes in hyphens and apostrophes: `left/right-handed` gives "left" and "right-handed".
- Words keep their punctuation when each has its own, as in `yes!/no?`, `if.../when...` and `Mr./Mrs.`. A pair of marks that's around one word stays on it, as in `"hi"/hello`. Phrases never share any. Otherwise a dot on the last word is shared, and a lone dot on an earlier word is an abbreviation's.
- An exception is found in either case, and beside digits, but not inside a longer word. Its parentheses, spaces and dots are plain text too. It has to be spaced as it was declared, and a fraction has no spaces, so `1 / 2` is two alternatives.
- No exception starts at the s of an 's or ’s that closes a word, in either case. That's one with a letter or a digit before it, and no letter, digit or hyphen after it, looking past dots and parentheses. Any other apostrophe ends a word, so `s/he's`, `'s/he'` and `l'A/R` stay whole.
- An abbreviation is expanded only in its declared case, and where it's a whole word in every form, so not in `km(s)` or `5( )km`. The longest wins, and neither does if two only overlap. It isn't expanded if an accent or the like is on its last letter. It may take a possessive, as in `sb's`, but any other apostrophe before a letter joins it to a longer word. It's also an exception, and its wordings are plain text. It isn't one of its own forms unless the caller lists it among them.
- An ending has to share a letter with its word, and one is enough. So `Lehrer/-in` and `amigo/-a` are reported, `woman/-men` attaches, and so does `hero/-es`, at the e.
- An ending only hangs after a slash. The hyphen is plain text in `actor, -tress` and `actor (-tress)`, and so is that of a hanging prefix, as in `pre-/post-war`.
- An ending belongs to the nearest whole word before it, even if its slash is spaced, so `an actor / -tress sings` gives two whole sentences.
- Wherever an ending could stand, one that starts with `-¨`, with `¨-`, or with `(`, a hyphen and a letter is reported as having no place to attach, as in `Haus/-¨er` and `actor/(-tress)`. An ending never starts inside an exception or an abbreviation's wording.
- An ending can't replace the whole word, only shorten it, or reach back over an exception's slash, an abbreviation or alternatives in parentheses. Only required letters are compared, and optional ones after the place are replaced too.
- After a word that starts with a hyphen, the others are suffixes and not endings, as in `-ise/-ize`.
- A suffix is a word that starts with a hyphen and a letter, and isn't itself an ending. If the phrase before a spaced slash has one, even among the words in its parentheses, that slash separates whole phrases whatever follows it. So `ends in -er / -est` gives "ends in -er" and "-est", and `ends in -er/-est` gives "ends in -est".
