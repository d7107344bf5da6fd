# Notes

## Open questions about the spec
- **Does a declared ending win over an exception that has its hyphen?** Here it does, since it's to be read the same whatever exceptions without a slash I have. So with the ending s and the exception -s, `cat/-s` gives "cats". The other reading would keep "-s".

## Rules that must always hold
1. An answer is accepted exactly when it's one of the listed forms, under the comparison that I chose.
2. No form is listed twice, however its letters are typed, and none is empty.
3. The count is the number of forms that would be listed.
4. My exceptions, and fractions such as 1/2, are never split at their slash, in the parts or in the forms. What starts at the s of a word's 's isn't an exception.
5. An ending with no clear place to attach is reported, and never guessed at or dropped.
6. Leaving out an optional part never leaves a stray space.
7. An answer that's accepted is still accepted when the comparison ignores more.
8. A declared ending attaches just as one of my declarations says, or is reported, whatever order I declared them in.
9. No form mixes the choices of words that agree.
10. An ending without its hyphen attaches just as one of my declarations says, or is reported.
11. With bare endings off, as they are at first, nothing without a hyphen is an ending.

## Other rules
- An entry is put in NFC, and each run of whitespace becomes one space. An accent equals itself however it was typed, even in an exact comparison.
- Ignoring accents and case follows Unicode, so `ignore_accents` accepts и for й. `ignore_case` accepts a letter's capitals whatever order their marks come in, as in J̣̌ for ǰ̣, but alone it refuses i for İ.
- `ignore_accents` also counts ł, ø, đ, ħ and ŧ as l, o, d, h and t, their capitals likewise, and the dotless ı as i. No other letter changes, so æ, œ, ð and þ stay. To an ending, all of these are letters of their own.
- The Greek iota under a letter is both an accent and a letter in lower case. `ignore_accents` accepts τω for τῷ, and `ignore_case` accepts ΤΩ͂Ι. With both, either way is accepted, but an answer has to treat all such iotas alike.
- A letter that two parts make up, as in `கெ(ா)`, is listed in those two pieces, so that form isn't in NFC. If the entry has the same form in another spelling, only the first is listed.
- An entry is refused if it's blank, has unmatched or empty parentheses, has a slash with nothing on one side, or parts an accent from its letter. A vowel sign may be parted from its letter, except for Sinhala's U+0DCF with a mark other than U+0DCA on it. `ice( )cream` has an optional space.
- Forms come in the order that alternatives were written, with an optional part first left out, and the last choice changing fastest. The choice that a phrase's words agree on changes slowest, wherever they stand.
- Punctuation is the stops and brackets of every script, `¿`, `¡` and quotation marks other than ' ‘ ’ and ‚. It closes up over a part that's left out: `thanks (a lot)!` gives "thanks!". It doesn't if the part ends with its own space, as in `merci (bien )!`.
- An optional part that's a word of its own takes a comma with it when it's left out. That's the comma and space before it, if closing punctuation or its phrase's end comes straight after it. If it starts its phrase, apart from opening marks, it's the comma straight after it. `entry.parts` has the comma inside the optional part. Every other comma stays, and so does an exception's. Several optional parts in a row, or one inside another, may keep theirs.
- For that rule, the commas are , ، ፣ 、 and ，. A part isn't a word of its own if a letter or a digit follows its punctuation, as in `(0),5`, unless that letter's script has no spaces. Parentheses start and end a phrase only if they have a spaced slash, so `thanks ((a lot), Ann)` gives "thanks, Ann".
- The fullwidth （ ） and ／ aren't shorthand.
- A slash with a space on only one side separates whole phrases, as in `give up/ surrender`.
- A word is what's between spaces, so a tight slash takes in hyphens and apostrophes: `left/right-handed` gives "left" and "right-handed".
- Words keep their punctuation when each has its own, as in `yes!/no?`, `if.../when...` and `Mr./Mrs.`. A pair of marks that's around one word stays on it, as in `"hi"/hello`. Phrases never share any. Otherwise a dot on the last word is shared, and a lone dot on an earlier word is an abbreviation's.
- A pair of marks that opens on one of a word's choices and closes on a later one goes around each of those choices and no others, and they share the stops inside it. A mark that's all of a choice opens and closes nothing, as in `[/]`, and a quotation mark straight after a letter or a digit opens nothing. An ending that comes after its word's pair has closed is outside the pair, as in `"actor/-tress"/-trix`, but is reported if the word has alternatives inside it.
- An exception is found in either case, and beside digits, but not inside a longer word. Its parentheses, spaces and dots are plain text too. It has to be spaced as it was declared, and a fraction has no spaces, so `1 / 2` is two alternatives.
- No exception starts at the s of an 's or ’s that closes a word, in either case. That's one with a letter or a digit before it, and no letter, digit or hyphen after it, looking past dots and parentheses. Any other apostrophe ends a word, so `s/he's`, `'s/he'` and `l'A/R` stay whole.
- An abbreviation is expanded only in its declared case, and where it's a whole word in every form, so not in `km(s)` or `5( )km`. The longest wins, and neither does if two only overlap. It isn't expanded if an accent or the like is on its last letter. It may take a possessive, as in `sb's`, but any other apostrophe before a letter joins it to a longer word. It's also an exception, and its wordings are plain text. It isn't one of its own forms unless the caller lists it among them.
- Where an abbreviation starts or ends in a Korean, Chinese, Japanese, Thai, Lao, Khmer or Burmese letter, it isn't expanded if any letter touches that end. A Latin one beside those scripts is, as in `给sb打电话`. A middle dot (U+00B7, and not the ・ of `名・形`), &, soft hyphen or U+200C between two letters of any script makes them one word. None of this changes where an exception is found.
- An undeclared ending has to share a letter with its word, and one is enough. So `Lehrer/-in` and `amigo/-a` are reported, `woman/-men` attaches, and so does `hero/-es`, at the e. With shared letters off, every undeclared ending is reported.
- An undeclared ending's letters are compared only up to its first punctuation or space, even one in an exception. A middle dot between two letters doesn't count. Its word's own punctuation is compared like a letter, so `woman? / -men?` is reported, as `woman? / -men` is.
- An ending only hangs after a slash. The hyphen is plain text in `actor, -tress` and `actor (-tress)`, and so is that of a hanging prefix, as in `pre-/post-war`.
- An ending belongs to the nearest whole word before it, even if its slash is spaced, so `an actor / -tress sings` gives two whole sentences.
- Wherever an ending could stand, an undeclared one that starts with `-¨` or `¨-` is reported as having no place to attach, as in `Haus/-¨er`. So is one in parentheses, declared or not, as in `actor/(-tress)`, `Haus/(-¨er)` and `Haus/(¨-er)`. A hyphen in an exception never starts an undeclared ending, and nothing in an abbreviation's wording starts any.
- An undeclared ending can't replace the whole word, or only shorten it. No ending can reach back over an exception's slash, an abbreviation or alternatives in parentheses. Only required letters are compared, and optional ones after the place are replaced too.
- A written ending runs to its first parenthesis or punctuation outside an exception, and the rest follows the new letters. `-¨er` and `¨-er` are both the ending ¨er. A declared one needn't start with a letter, as in `Lehrer/-*in`.
- Where a slash is followed by a hyphen and a declared ending, no exception or abbreviation without a slash starts in them or straight after them. That goes for a spaced slash, an ending in parentheses and a list of suffixes too. So `hermano/-a.` and its message are the same with the abbreviation `a.` as without. An ending without its hyphen still gives way, as in `cm/in.` with the exception `in.` declared. The word before the slash is read as usual, so `sb/-s` is reported. An ending that's declared with punctuation in it, such as :in, attaches only if it's an exception too.
- If an ending is declared, shared letters play no part. Of its declarations that fit the word, the one with the most last letters wins, and if none fits, it's reported. One that just adds fits only a word that ends in a required letter, outside any abbreviation. A word's own punctuation is compared like a letter, so `amigo!/-a!` is reported. A digit or a mark isn't a letter to add to, so `MP3/-s` and `etc./-s` are reported.
- With bare endings on, what follows a tight slash is an ending if its written ending is declared, and then works as it does with a hyphen. That holds inside parentheses, as in `(amigo/a)`, and if it's an exception or an abbreviation too. It's a whole word if it's undeclared, follows a spaced slash or a word that starts with a hyphen, starts with a parenthesis as in `Lehrer/(in)`, or is a word of a set that's found there.
- A set's words stay whole when one is spelled like a bare ending, so with the set er, sie, es and the ending es, `er/sie/es` gives "es". After a suffix, only the next word stays whole, so `-o/amigo/a` gives "amiga".
- An unattached ending's message is "the ending -a has no clear place to attach (at byte 6)", with a hyphen even if it was written without one, and without any punctuation after it. The byte is its slash's.
- Endings, last letters and the words of sets match in either case, a letter at a time as exceptions do, so SS isn't ß. Accents count, however they're typed.
- The new letters are all capitals if the written ending has a capital and no small letter. Otherwise they're as declared, but start with a capital if the replaced letters did.
- A set is found where tight slashes join just its words, in order, apart from the punctuation that they share. An abbreviation counts as it's written. Its phrase is the whole entry, cut only where a slash outside all parentheses separates phrases.
- A word's choices are all that its tight slashes join. So `el/la amigo/-a/colega` is refused for having three, and `der/die/das Lehrer/-in/Kind` has three forms.
- In a phrase with a set, all sets and all words with an ending choose together, at any depth. Other slashes and optional parts stay free. If one has more or fewer choices than the phrase's first set, parsing fails at the first slash of the leftmost such word. Any other problem in the entry is reported first.
- Declaring an ending or a set fails, and changes nothing, if a text has whitespace, a slash or a parenthesis, starts with a hyphen or a combining accent, or is empty, which only last letters may be. It also fails for a set of fewer than two words, and where the same ending and last letters, in either case, already become something else, even if that differs only in case.
- After a word that starts with a hyphen, the others are suffixes and not endings, as in `-ise/-ize`.
- A suffix is a word that starts with a hyphen and a letter, and isn't itself an ending, so `(-er)` and `"-er"` aren't suffixes. If the phrase before a spaced slash has one, even among the words in its parentheses, that slash separates whole phrases whatever follows it. So `ends in -er / -est` gives "ends in -er" and "-est", and `ends in -er/-est` gives "ends in -est".
