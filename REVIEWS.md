# Reviews
Bugs 1, 2, 7 and 8 are fixed, and so is the first half of 6. A comma now goes with the part that's left out. The owner has kept today's behavior for the other questions, and hasn't asked for the other bugs, so README.md's limits give those.

## 2027-01-09, at 66020d1
I tried the package through a caller that isn't committed: about 400 entries written by hand, in several scripts, and the gaps that README.md and NOTES.md name. These found nothing more than is listed below:

- 1.5 million jumbles of odd Unicode, with random declarations. None panicked, refused its own form or was miscounted.
- 400,000 random entries with the switch off, against the commit before the ticket, and 376,000 with it on, against the same entries with their hyphens put in.
- Entries of 20,000 words or choices, 100 nested parentheses, 2^63 forms, and 100,000 cards with 3,000 abbreviations (14 s). Only hostile entries were slow. `(a) ` 20,000 times took 14 s to check a long answer, and `count` with no limit took over 40 s on `(a/b) ` 24 times, an a, and ` a/b` 24 times.

Below, `a: o → a` means `add_ending("a", "o", "a")`.

### Bugs, worst first
1. **An unrelated abbreviation or exception makes a declared ending give a wrong word at the end of a sentence.**
   - Input: `Es mi hermano/-a.`, with `a: o → a`, and the abbreviation `a.` for "adjective".
   - Right: "Es mi hermano." and "Es mi hermana.", as without the abbreviation, or else a report. By rule 8 in NOTES.md, a declared ending attaches as declared or is reported.
   - Got: "Es mi hermano" and "Es mi herma.", with no warning. "Es mi hermana." is refused.
   - Likewise `Sie ist Journalist/-in.`, with `in: → in` and the exception `in.`, gives "Sie ist Journalin.". NOTES.md does say that an ending runs to its first punctuation "outside an exception", but the owner's ticket (637705c) has no such words.
2. **Punctuation around a word and its ending is lost or doubled when a tight slash adds another choice.** Nothing need be declared.
   - Input: `¡Bienvenido/-da!/¡Hola!`.
   - Right: "¡Bienvenido!", "¡Bienvenida!" and "¡Hola!". NOTES.md says that words keep their punctuation when each has its own, and that a pair of marks stays on its word.
   - Got: "¡Bienvenido", "¡Bienvenida!" and "¡¡Hola!".
   - Likewise `"actor/-tress"/"star"` gives `"actor`, `"actress"` and `""star"`, and `¿Listo/-ta?/¿Preparado/-da?` lists "¿Listo" and refuses "¿Listo?". Bare endings and whole words (`¿sí/no?/¿quizás?`) do the same.
3. **An ending that's declared with a colon or a middle dot is neither attached nor reported.**
   - Input: `Lehrer/-:in`, after `add_ending(":in", "", ":in")` has succeeded. It's a common German spelling.
   - Right: "Lehrer" and "Lehrer:in", or a failure from `add_ending` or `parse`, by rule 8. NOTES.md says that a declared ending needn't start with a letter, and `Lehrer/-*in` works.
   - Got: "Lehrer" and "-:in", even with shared letters off. "Lehrer:in" is refused.
   - Likewise `ami/-·e`, with `·e: → ·e`, gives "ami" and "-·e".
4. **Leaving out optional letters after a spaced closing quote drops a required space.**
   - Input: `un « ami »(e) fidèle`.
   - Right: the first form is "un « ami » fidèle", since that space is outside the parentheses.
   - Got: "un « ami »fidèle", and the right answer is refused under every option. `« oui »(...) merci` does the same.
5. **An abbreviation isn't expanded before three dots and a word.**
   - Input: `stop sb...from`, with sb for "somebody".
   - Right: "stop somebody...from", since sb is a whole word. `stop sb…from` and `sb...` are expanded.
   - Got: "stop sb...from".
6. **The message for an unattached ending can name the wrong ending.** The ticket asks for "that entry's ending".
   - `Buch/-¨er`, with `¨er: aus → äuser` and er as an abbreviation, should name -¨er. It gives "the ending -¨ has no clear place to attach (at byte 4)".
   - `actor/-(tress)` names none: "the ending - has no clear place to attach (at byte 5)".

### For the owner to decide
Each of these follows README.md or NOTES.md, but teaches a wrong form with no warning.

- **Should the switch reach into a word's optional letters?** With bare endings on, and e, s, es, in and innen declared as just adding, `grand(e/s/es)` gives "grandees" and loses "grands", and `Lehrer(in/innen)` gives "Lehrerininnen". Both are right with the switch off. The ticket says that "what's in parentheses" is a whole word, NOTES.md takes that to mean only `Lehrer/(in)`, and README.md's limits don't warn of it.
- **Should a whole list of suffixes stay whole?** This is the second open question in NOTES.md. With the switch on and es declared as just adding, `-e/er/es` gives "-e", "er" and "eres". With the ticket's endings, `-o/a/os/as` is reported.
- **Should a dash or an apostrophe end a written ending?** With `in: → in`, `Journalist/-in—sie` gives "Journalin—sie", and `Journalist/-in-Ausbildung` gives "Journalin-Ausbildung". With `es: → es`, `hero/-es'` gives "hes'". With the switch on, `Journalist/in—sie` gives "in—sie". README.md says "punctuation", and only NOTES.md shows that this leaves them out.
- **Should a bare ending give way to an exception or an abbreviation that has the sentence's dot?** With `in: → in` and the exception `in.`, `Sie ist Journalist/in.` gives "Sie ist in.". A test wants that for `cm/in.`.
- **Should a set be found in more of the ways that glossaries write it?** Each of these mixes words that agree. With the set ein, eine and bare e and in, `ein/e Lehrer/in` gives "ein Lehrerin". With the set el, la, both `el/la(s) amigo/-a` and `el/la amigo/amiga` give "el amiga", and `—El/La amigo/-a` gives "—El amiga". With the set Herr, Fr., `Herr/Fr. Lehrer/-in` gives "Herr. Lehrerin".
- **README.md's limits are all as it says:** "hes", "give upin", "USA.", "'yes" and "pre-". The first needs no switch or declaration, and also hits ordinary French, where `bon/-ne` gives "bone" and `gros/-se` gives "grose". Should shared letters be on at first?

## 2027-01-09, at 2e951a7
A second look at the same code, where the review above didn't go. Its bugs are still open, and the numbers here follow on from them. Through a caller that isn't committed, I tried:

- About 500 entries written by hand, mostly with stress marks, scripts that aren't Latin, marks inside words, dashes and decimals beside parentheses, and declarations that overlap.
- 60,000 random entries, of which 27,698 parse, each compared with itself after one change: NFD and odd spaces, capitals, parentheses around it, another phrase after it, exceptions for its plain words, declarations in reverse, an unused set, or an abbreviation written out. No form changed that shouldn't have, and sets only took forms away.
- A 9 MB answer, a letter with 400,000 accents, 100,000 declared endings, a set of 2,000 words, 5,000 wordings, endings nested 99 deep, and listing 2^20 forms. None panicked or took over 3 s.
- Adding the package to a new project. README.md's first example prints what it says, and the demo runs.

### Bugs, worst first
7. **An abbreviation is expanded inside a longer word.**
   - Input: `(동) 운동하다`, with the abbreviation 동 for 동사 ("verb").
   - Right: "운동하다" and "동사 운동하다". NOTES.md says that an abbreviation is expanded only "where it's a whole word in every form", and that a word is what's between spaces, which Korean has. Neither it nor README.md leaves out any script.
   - Got: "운동사하다" and "동사 운동사하다", with no warning. "운동하다" is refused under every option.
   - Likewise `名前`, with 名 for 名詞, gives "名詞前", and `นอน`, with น for นาม, gives "นามอนาม".
   - In Latin letters, it happens beside a mark that's part of the word. The Catalan `col·legi`, with col for "columna", gives "columna·legi". `Q&A`, with A for "Akkusativ", gives "Q&Akkusativ". A soft hyphen (U+00AD) or Persian's U+200C does the same.
8. **An ending with no clear place is guessed at if it has punctuation of its own.** Nothing need be declared.
   - Input: `Is it a horse? / -s?`.
   - Right: a report, as `Is it a horse / -s?` gets. NOTES.md says that a written ending stops at its first punctuation, and that an undeclared one can't only shorten its word. This breaks rule 5.
   - Got: "Is it a horse?" and "Is it a hors?".
   - Likewise `horse/-s!/pony!` lists "hors!". `blanco/-as.../negro` lists "blas...", though `blanco/-as` and `blanco/-as...` are both reported.
9. **Stress marks change where an undeclared ending attaches.** Russian glossaries write them (U+0301) on most words.
   - Input: `ко́локол/-олокола́`.
   - Right: "ко́локол" and "колокола́". README.md says that an ending's letters are matched "ignoring case and accents", and `колокол/-олокола` gives "колокола".
   - Got: "ко́локолокола́", with no warning.
   - Likewise `па́спорт/-а́ми` gives "па́ми" and `по́езд/-о́в` gives "по́в", though both are reported without their marks. And `хоро́ший/-ошая` is refused, though `хороший/-ошая` gives "хорошая".
10. **Leaving out an optional zero drops the space before a number.**
    - Input: `about (0).5 mm`.
    - Right: "about .5 mm" and "about 0.5 mm". The space is outside the parentheses, and a decimal point isn't a stop that ends the word before it.
    - Got: "about.5 mm", and the right answer is refused under every option.
    - Likewise `x = (0).5` gives "x =.5", and `etwa (0),5 Liter` gives "etwa,5 Liter".
11. **Leaving out an optional word leaves a stray space after an opening mark that follows a dash or other punctuation.**
    - Input: `—¿(Tú) vienes?`, which is how Spanish writes dialogue.
    - Right: "—¿vienes?" and "—¿Tú vienes?", by rule 6. `¿(Tú) vienes?` gives "¿vienes?".
    - Got: "—¿ vienes?", and the right answer is refused under every option.
    - Likewise `Pero...¿(tú) vienes?` gives "Pero...¿ vienes?", and `He said—"(please) go"` gives `He said—" go"`.
12. **An exception is found inside a longer word, among its optional letters.**
    - Input: `wegen de(m/s) Regen(s)`, with the exception m/s.
    - Right: forms with "dem" and with "des", as there are without the exception, or for `de(s/m)`. NOTES.md says that an exception isn't found inside a longer word, and every form that has these letters has them after "de".
    - Got: "wegen dem/s Regen" and "wegen dem/s Regens" in their place. "wegen des Regens" is refused.
    - Likewise `ragazz(e/o)`, with the exception e/o, gives "ragazze/o".
13. **An abbreviation isn't expanded at the end of a sentence if another is declared in the other case, with a dot.**
    - Input: `Il mesure 2 m.`, with m for "mètres" and M. for "Monsieur".
    - Right: "Il mesure 2 mètres.", as without M., since an abbreviation applies only in its declared case and m is a whole word here.
    - Got: "Il mesure 2 m.", with neither expanded. `Il mesure 2 m!` is expanded.
14. **An abbreviation with a dot takes one from an ellipsis.**
    - Input: `tell sb... to go`, with sb. for "somebody".
    - Right: "tell somebody... to go", since nobody writes two dots.
    - Got: "tell somebody.. to go". Likewise `apples, etc...` gives "apples, et cetera..".

### For the owner to decide
Each of these follows README.md or NOTES.md, but teaches a wrong form with no warning, and isn't among README.md's limits.

- **Should a comma go with the part that's left out?** `Thank you, (sir).` gives "Thank you,." and refuses "Thank you.". `Yes, (of course), sir` gives "Yes,, sir", and `(Well), yes` gives ", yes".
- **Should an 's or a dash close up over a part that's left out?** `John (Smith)'s book` gives "John 's book", and `he said (it)—no` gives "he said —no". Rule 6 forbids a stray space, but NOTES.md counts neither as punctuation.
- **How far should a tight slash reach in Chinese and Japanese,** which have no spaces? `我喜欢猫/狗。` gives "狗。" for its second form, and `他/她是学生。` gives "他。" for its first.
- **Should French spacing, or quotes around a phrase, stop a tight slash from cutting in?** `Oui !/Non !` gives "Oui ! !" and "Oui Non !". `« oui »/« non »` gives "« oui » non »", and `"thank you"/"thanks"` gives `"thank "thanks"`.
- **Should an ending after an opening mark be attached or reported?** `¡Bienvenido!/¡-da!` lists "¡-da!", and `"actor"/"-tress"` lists `"-tress"`. And `"actor"/-tress` gives `"actress`, with its quote left open.
- **Is `-(e)r` a suffix?** It isn't now, since no letter follows its hyphen. So `-(e)r ending / -ir ending` lists "-er endir ending", the form that an earlier ticket (b6eb3f8) called a fault for `-er`.
- **Should a closing quote that nothing opened be shared?** An inch mark is taken for one, so `a 12-inch/12" record` gives `a 12-inch" record`, and `5'/60"` gives `5'"`.
