# Reviews

## 2027-01-09, at 66020d1
I tried the package through a caller that isn't committed: about 400 entries written by hand, in several scripts, and the gaps that README.md and NOTES.md name. These found nothing more than is listed below:

- 1.5 million jumbles of odd Unicode, with random declarations. None panicked, refused its own form or was miscounted.
- 400,000 random entries with the switch off, against the commit before the ticket, and 376,000 with it on, against the same entries with their hyphens put in.
- Entries of 20,000 words or choices, 100 nested parentheses, 2^63 forms, and 100,000 cards with 3,000 abbreviations (14 s). Only hostile entries were slow. `(a) ` 20,000 times took 14 s to check a long answer, and `count` with no limit took over 40 s on `(a/b) ` 24 times, an a, and ` a/b` 24 times.

Below, `a: o → a` means `add_ending("a", "o", "a")`.

### Bugs, worst first
1. **An unrelated abbreviation or exception makes a declared ending give a wrong word at the end of a sentence.**
   - Input: `Es mi hermano/-a.`, with `a: o → a`, and the abbreviation `a.` for "adjective".
   - Right: "Es mi hermano." and "Es mi hermana.", as without the abbreviation, or else a report. By rule 8 in NOTES.md, a declared ending attaches as declared or is reported.
   - Got: "Es mi hermano" and "Es mi herma.", with no warning. "Es mi hermana." is refused.
   - Likewise `Sie ist Journalist/-in.`, with `in: → in` and the exception `in.`, gives "Sie ist Journalin.". NOTES.md does say that an ending runs to its first punctuation "outside an exception", but the owner's ticket (637705c) has no such words.
2. **Punctuation around a word and its ending is lost or doubled when a tight slash adds another choice.** Nothing need be declared.
   - Input: `¡Bienvenido/-da!/¡Hola!`.
   - Right: "¡Bienvenido!", "¡Bienvenida!" and "¡Hola!". NOTES.md says that words keep their punctuation when each has its own, and that a pair of marks stays on its word.
   - Got: "¡Bienvenido", "¡Bienvenida!" and "¡¡Hola!".
   - Likewise `"actor/-tress"/"star"` gives `"actor`, `"actress"` and `""star"`, and `¿Listo/-ta?/¿Preparado/-da?` lists "¿Listo" and refuses "¿Listo?". Bare endings and whole words (`¿sí/no?/¿quizás?`) do the same.
3. **An ending that's declared with a colon or a middle dot is neither attached nor reported.**
   - Input: `Lehrer/-:in`, after `add_ending(":in", "", ":in")` has succeeded. It's a common German spelling.
   - Right: "Lehrer" and "Lehrer:in", or a failure from `add_ending` or `parse`, by rule 8. NOTES.md says that a declared ending needn't start with a letter, and `Lehrer/-*in` works.
   - Got: "Lehrer" and "-:in", even with shared letters off. "Lehrer:in" is refused.
   - Likewise `ami/-·e`, with `·e: → ·e`, gives "ami" and "-·e".
4. **Leaving out optional letters after a spaced closing quote drops a required space.**
   - Input: `un « ami »(e) fidèle`.
   - Right: the first form is "un « ami » fidèle", since that space is outside the parentheses.
   - Got: "un « ami »fidèle", and the right answer is refused under every option. `« oui »(...) merci` does the same.
5. **An abbreviation isn't expanded before three dots and a word.**
   - Input: `stop sb...from`, with sb for "somebody".
   - Right: "stop somebody...from", since sb is a whole word. `stop sb…from` and `sb...` are expanded.
   - Got: "stop sb...from".
6. **The message for an unattached ending can name the wrong ending.** The ticket asks for "that entry's ending".
   - `Buch/-¨er`, with `¨er: aus → äuser` and er as an abbreviation, should name -¨er. It gives "the ending -¨ has no clear place to attach (at byte 4)".
   - `actor/-(tress)` names none: "the ending - has no clear place to attach (at byte 5)".

### For the owner to decide
Each of these follows README.md or NOTES.md, but teaches a wrong form with no warning.

- **Should the switch reach into a word's optional letters?** With bare endings on, and e, s, es, in and innen declared as just adding, `grand(e/s/es)` gives "grandees" and loses "grands", and `Lehrer(in/innen)` gives "Lehrerininnen". Both are right with the switch off. The ticket says that "what's in parentheses" is a whole word, NOTES.md takes that to mean only `Lehrer/(in)`, and README.md's limits don't warn of it.
- **Should a whole list of suffixes stay whole?** This is the second open question in NOTES.md. With the switch on and es declared as just adding, `-e/er/es` gives "-e", "er" and "eres". With the ticket's endings, `-o/a/os/as` is reported.
- **Should a dash or an apostrophe end a written ending?** With `in: → in`, `Journalist/-in—sie` gives "Journalin—sie", and `Journalist/-in-Ausbildung` gives "Journalin-Ausbildung". With `es: → es`, `hero/-es'` gives "hes'". With the switch on, `Journalist/in—sie` gives "in—sie". README.md says "punctuation", and only NOTES.md shows that this leaves them out.
- **Should a bare ending give way to an exception or an abbreviation that has the sentence's dot?** With `in: → in` and the exception `in.`, `Sie ist Journalist/in.` gives "Sie ist in.". A test wants that for `cm/in.`.
- **Should a set be found in more of the ways that glossaries write it?** Each of these mixes words that agree. With the set ein, eine and bare e and in, `ein/e Lehrer/in` gives "ein Lehrerin". With the set el, la, both `el/la(s) amigo/-a` and `el/la amigo/amiga` give "el amiga", and `—El/La amigo/-a` gives "—El amiga". With the set Herr, Fr., `Herr/Fr. Lehrer/-in` gives "Herr. Lehrerin".
- **README.md's limits are all as it says:** "hes", "give upin", "USA.", "'yes" and "pre-". The first needs no switch or declaration, and also hits ordinary French, where `bon/-ne` gives "bone" and `gros/-se` gives "grose". Should shared letters be on at first?
