# Notes
Where one of README.md's limits goes against a rule here, the rule stands, and points to that limit.

## Rules that must always hold
1. An answer is accepted exactly when it's one of the listed forms, under the comparison that I chose.
2. An answer that's accepted is still accepted when the comparison ignores more.
3. No form is listed twice, however its letters are typed, and none is empty.
4. The count is the number of forms that would be listed.
5. My exceptions, and fractions such as 1/2, are never split at their slash, in the parts or in the forms. See the limit "An exception after an apostrophe".
6. An ending attaches in a clear place or is reported, and is never guessed at or dropped. A declared one, with or without its hyphen, attaches just as one of my declarations says, whatever order I declared them in. See the limits "A letter shared by chance", "An ending beside punctuation or a stress mark" and "Endings without their hyphen".
7. Leaving out an optional part never leaves a stray space. See the limits "Spaces beside a part that's left out" and "Single quotes".
8. No form mixes the choices of words that agree. See the limit "Words that should agree".

## Other rules
These are the ones that neither SPEC.md nor README.md gives.

### Entries and forms
- An entry is put in NFC, and each run of whitespace becomes one space. So are exceptions, abbreviations and their wordings.
- An entry is refused if it's blank, has unmatched or empty parentheses, has a slash with nothing on one side, or parts an accent from its letter. A vowel sign may be parted from its letter, except for Sinhala's U+0DCF with an accent other than U+0DCA on it. `ice( )cream` has an optional space.
- The fullwidth （ ） and ／ aren't shorthand.
- Forms come in the order that alternatives were written, with an optional part first left out, and the last choice changing fastest. The choice that a phrase's words agree on changes slowest, wherever they stand.
- A letter that two parts make up, as in `கெ(ா)`, is listed in those two pieces, so that form isn't in NFC. If the entry has the same form in another spelling, only the first is listed.

### Answers
- An accent equals itself however it was typed, even in an exact comparison.
- Ignoring accents and case follows Unicode, so `ignore_accents` accepts и for й. `ignore_case` accepts a letter's capitals whatever order their accents come in, as in J̣̌ for ǰ̣, but alone it refuses i for İ.
- `ignore_accents` takes the stroke off a capital too, as in Ł. It leaves æ, œ, ð and þ as they are. To an ending, those four and ı are letters of their own.
- The Greek iota under a letter is both an accent and a letter in lower case. `ignore_accents` accepts τω for τῷ, and `ignore_case` accepts ΤΩ͂Ι. With both, either way is accepted, but an answer has to treat all such iotas alike.

### Punctuation
- Punctuation is the stops and brackets of every script, `¿`, `¡` and quotation marks other than ' ‘ ’ and ‚. It closes up over a part that's left out: `thanks (a lot)!` gives "thanks!". It doesn't if the part ends with its own space, as in `merci (bien )!`. See the limit "Spaces beside a part that's left out".
- The comma that an optional word takes is the comma and space before it, if closing punctuation or its phrase's end comes straight after it. If it starts its phrase, apart from opening marks, it's the comma straight after it. It takes no other comma, and never an exception's. `entry.parts` has the comma inside the optional part. See the limit "Commas beside several optional parts".
- For that rule, the commas are , ، ፣ 、 and ，. A part isn't a word of its own if a letter or a digit follows its punctuation, as in `(0),5`, unless that letter's script has no spaces. Parentheses start and end a phrase only if they have a spaced slash, so `thanks ((a lot), Ann)` gives "thanks, Ann".
- A word's choices keep their punctuation when each has its own, as in `yes!/no?`, `if.../when...` and `Mr./Mrs.`. A pair of marks that's around one choice stays on it, as in `"hi"/hello`. Phrases never share any. See the limits "A last word's dot" and "An ending beside punctuation or a stress mark".
- The choices that a pair of marks spans share the stops inside it. A mark that's all of a choice opens and closes nothing, as in `[/]`, and a quotation mark straight after a letter or a digit opens nothing.
- An ending that comes after its word's pair has closed is outside the pair, as in `"actor/-tress"/-trix`, but is reported if the word has alternatives inside it.

### Exceptions and abbreviations
- An exception is found in either case and beside digits. It isn't found inside a longer word, unless that's in a script with no spaces, or Korean. Its parentheses, spaces and dots are plain text. It has to be spaced as it was declared, and a fraction has no spaces, so `1 / 2` is two alternatives. See the limit "Abbreviations beside dots", which covers optional letters too.
- The 's or ’s that no exception starts in, in either case, is one with a letter or a digit before it, and no letter, digit or hyphen after it, looking past dots and parentheses. Any other apostrophe ends a word, so `'s/he'` and `l'A/R` stay whole.
- An abbreviation is expanded only in its declared case, and where it's a whole word in every form, so not in `km(s)` or `5( )km`. The longest wins, and neither does if two only overlap. It isn't expanded if an accent or the like is on its last letter. It may take a possessive, as in `sb's` or `sb'S`, but any other apostrophe before a letter joins it to a longer word. See the limit "Abbreviations beside dots".
- An abbreviation is also an exception, and its wordings are plain text. It isn't one of its own forms unless I list it among them.
- Where an abbreviation starts or ends in a Korean, Chinese, Japanese, Thai, Lao, Khmer or Burmese letter, it isn't expanded if any letter touches that end. A Latin one beside those scripts is, as in `给sb打电话`. To an abbreviation, a middle dot (U+00B7, and not the ・ of `名・形`), &, soft hyphen or U+200C between two letters of any script makes them one word.

### Endings
- An ending's hyphen may also be U+2010, U+2011 or an en dash. An ending only hangs after a slash, so the hyphen is plain text in `actor, -tress` and `actor (-tress)`.
- An ending belongs to the nearest whole word before it, even if its slash is spaced, so `an actor / -tress sings` gives two whole sentences.
- No ending can reach back over an exception's slash, an abbreviation or alternatives in parentheses, so `sb/-s` is reported. Only required letters are compared, and optional ones after the place are replaced too. A word's own punctuation is compared like a letter, so `woman? / -men?` and `amigo!/-a!` are reported.
- An undeclared ending can't replace the whole word. Its letters are compared only up to its first punctuation or space, even one in an exception. A middle dot between two letters doesn't count. A hyphen in an exception never starts an undeclared ending, and nothing in an abbreviation's wording starts any.
- A declared ending is looked up by what's written up to its first parenthesis or punctuation outside an exception, and the rest follows the new letters. It needn't start with a letter, as in `Lehrer/-*in`. One that just adds doesn't fit a word that ends in a digit, punctuation or an abbreviation, so `MP3/-s` and `etc./-s` are reported. See the limit "An ending beside punctuation or a stress mark".
- Where a slash is followed by a hyphen and a declared ending, no exception or abbreviation without a slash starts in them or straight after them. That goes for a spaced slash, an ending in parentheses and a list of suffixes too. So `hermano/-a.` and its message are the same with the abbreviation `a.` as without.
- An ending without its hyphen is also read inside parentheses, as in `(amigo/a)`, and where it's exactly an exception or an abbreviation.
- An unattached ending's message names it with a hyphen even if it was written without one, and without any punctuation after it. The byte is its slash's.
- Endings, last letters and the words of sets match a letter at a time, as exceptions do, so SS isn't ß. A written ending is in capitals if it has a capital and no small letter. Two declarations contradict each other even if their new letters differ only in case.

### Suffixes
- After a word that starts with a hyphen, the other choices are suffixes and not endings, as in `-ise/-ize`. Without a hyphen only the next one stays whole, so `-o/amigo/a` gives "amiga".
- A suffix is a word that starts with a hyphen and a letter, and isn't itself an ending, so `(-er)` and `"-er"` aren't suffixes. One among the words in a phrase's parentheses counts as that phrase's. A suffix doesn't change a tight slash, so `ends in -er / -est` gives "ends in -er" and "-est", but `ends in -er/-est` gives "ends in -est".

### Agreement
- A set is found in either case, and apart from the punctuation that its words share. An abbreviation counts as it's written. Words agree at any depth of parentheses. See the limit "Words that should agree".
- A word's choices are all that its tight slashes join, so `der/die/das Lehrer/-in/Kind` has three forms.
- Unequal choices are reported at the first slash of the leftmost word that has too many or too few. Any other problem in the entry is reported first.
