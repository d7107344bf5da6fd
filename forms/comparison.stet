// How a typed answer is compared with a form.

import unicode
import ./folding { Folding, exact }

// With nothing ignored, an answer has to be a form exactly. Even then, an accented letter is the
// same whether it was typed as one character or two.
pub data Comparison {
  ignore_case: Bool = false,
  ignore_accents: Bool = false,       // Those of Latin, Greek and Cyrillic, and strokes as in ł.
  ignore_extra_spaces: Bool = false,  // Any whitespace is then one space, or none at either end.
  ignore_quote_style: Bool = false,   // Phones type ’ and “ for ' and ".
}

// Gives an answer the spacing and the order of accents that forms already have.
pub fn Comparison.tidy(self, answer: Str) -> Text {
  unicode.nfc(if @ignore_extra_spaces { unicode.words(answer).join(" ") } else { answer })
}

// Two texts are the same under the comparison if any of these gives them the same key. Ignoring
// accents makes τῷ into τω, and ignoring case makes it τῶι. No one key could allow both without
// also making τω into τωι, so a comparison that ignores both has two.
pub fn foldings(comparison: Comparison) -> List<Folding> {
  claim if comparison == (Comparison {}) { result == [exact] }

  plain = Folding {
    folds_case: comparison.ignore_case,
    accents: :kept,
    straightens_quotes: comparison.ignore_quote_style,
  }

  if not comparison.ignore_accents { return [plain] }
  bare = Folding { ..plain, accents: :dropped_before_case }
  if comparison.ignore_case {
    [bare, Folding { ..plain, accents: :dropped_after_case }]
  } else {
    [bare]
  }
}

// Whether a tidied answer is the same as a form. One that has nothing left to compare isn't.
pub spec fn equates(comparison: Comparison, form: [u8], typed: [u8]) -> Bool {
  any folding in foldings(comparison) {
    folding.key_of(typed).size > 0 and folding.key_of(form) == folding.key_of(typed)
  }
}

// Whether `loose` ignores all that `strict` does, and treats spaces in the same way.
pub spec fn ignores_as_much(loose: Comparison, strict: Comparison) -> Bool {
  (loose.ignore_case or not strict.ignore_case)
    and (loose.ignore_accents or not strict.ignore_accents)
    and (loose.ignore_quote_style or not strict.ignore_quote_style)
    and loose.ignore_extra_spaces == strict.ignore_extra_spaces
}

pub spec fn leaves_nothing(comparison: Comparison, typed: [u8]) -> Bool {
  any folding in foldings(comparison) { folding.key_of(typed).size == 0 }
}
