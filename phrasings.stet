// Parses shorthand such as colo(u)r, sb/sth, actor/-tress and (to) give up into the phrases that it
// stands for.

pub module

import ./forms/builder
import ./forms/comparison as comparing
import ./forms/counting
import ./forms/folding { exact }
import ./forms/graph { Graph }
import ./forms/listing
import ./forms/matching
import ./forms/readings { readings, some_reading_includes, symbols_of }
import ./forms/spacing { are_words, form_of, keeps_words, has_no_stray_space, only_tidies_spaces }
import ./syntax/attachment
import ./syntax/chars { bytes_of, includes }
import ./syntax/declared
import ./syntax/errors
import ./syntax/notation as declarations
import ./syntax/parser
import ./syntax/tree

pub type Notation = declarations.Notation
pub type BadAbbreviation = declarations.BadAbbreviation
pub type BadEnding = declarations.BadEnding
pub type BadAgreement = declarations.BadAgreement
pub type Comparison = comparing.Comparison
pub type TooManyForms = counting.TooManyForms
pub type Part = tree.Part
pub type ParseError = errors.ParseError
pub type Problem = errors.Problem

// An entry of a glossary, a flash card or an answer key, once it has been parsed.
pub type Entry { pub readonly parts: List<Part>, graph: Graph }
  claim builder.is_graph_of(@graph, @parts)

// Parses an entry. Parts are a tree that takes stack to walk, so parentheses may only be nested
// `max_nesting` deep.
pub fn parse(text: Str, notation: Notation = Notation.new(), max_nesting: Size = 100) -> Entry
    fails ParseError {
  // Exceptions and fractions are never split.
  claim if succeeds {
    parser.splits_nothing_protected(result.parts, text, notation, max_nesting)
  }

  // An ending with no clear place is reported.
  claim if parser.has_unclear_ending(text, notation) { fails }
  claim if succeeds {
    every attachment.find(_, _, _) returned found { found is :at(_) }
  }

  claim if succeeds {
    every declared.find(_, _, _) returned found { found is not none }
  }

  parts = parser.parse(text, notation, max_nesting)
  graph = builder.build(parts)
  Entry { parts, graph }
}

// Lists the phrases that the entry stands for. Alternatives come in the order they were written, an
// optional part is first left out and then put in, and the last choice changes fastest. The choice
// that a phrase's words agree on changes slowest.
pub fn Entry.forms(self) -> List<Text> {
  // No two are the same, even if it doesn't matter how their letters were typed.
  claim result.all_distinct(form => exact.key_of(form))
  claim every form in result { not form.is_empty() and has_no_stray_space(form) }

  // They're what the parts stand for, with none made up and none left out.
  claim every form in result {
    any reading in readings(@parts) { form_of(reading) == form }
  }

  claim every reading in readings(@parts) {
    form_of(reading).size == 0
      or any form in result { exact.key_of(form) == exact.key_of(form_of(reading)) }
  }

  prove every reading in readings(@parts) { has_no_stray_space(form_of(reading)) } by {
    only_tidies_spaces(reading)
  }

  listing.list(@graph)
}

// Returns how many forms there are, without listing them, or fails if that's more than `limit`. A
// limit also bounds the work, which a short but hostile entry could otherwise make enormous.
pub fn Entry.count(self, limit: Int = Int.max_value()) -> Int fails TooManyForms {
  claim if @forms() returns forms {
    if succeeds { result == forms.size and result <= max(limit, 0) } else { forms.size > limit }
  }

  counting.count(@graph, limit)
}

// Whether a typed answer is one of the forms. It doesn't list them, so it's quick however many
// there are.
pub fn Entry.accepts(self, answer: Str, comparison: Comparison = Comparison {}) -> Bool {
  typed = comparison.tidy(answer)
  comparing.foldings(comparison).any(folding => matching.has_text(@graph, typed, folding))
}

// An answer is accepted exactly when the comparison makes it the same as a listed form.
pub proof fn accepts_exactly_the_forms(entry: Entry, answer: Str, comparison: Comparison) {
  claim if entry.forms() returns forms
      and comparison.tidy(answer) returns typed
      and entry.accepts(answer, comparison) returns is_accepted {
    is_accepted == any form in forms { comparing.equates(comparison, form, typed) }
  }

  if entry.forms() returns forms and comparison.tidy(answer) returns typed {
    prove every folding in comparing.foldings(comparison) {
      matching.matches(entry.graph, typed, folding)
        == (folding.key_of(typed).size > 0
          and any form in forms { folding.key_of(form) == folding.key_of(typed) })
    } by {
      matching.keys_of_listed(entry.graph, forms, folding.key_of(typed), folding)
    }
  }
}

// Ignoring case, accents or quote style as well never refuses an answer, if any of it is left.
pub proof fn ignoring_more_refuses_no_more(
  entry: Entry,
  answer: Str,
  strict: Comparison,
  loose: Comparison,
) {
  require comparing.ignores_as_much(loose, strict)
  claim if entry.accepts(answer, strict) returns true
      and loose.tidy(answer) returns typed
      and entry.accepts(answer, loose) returns is_accepted {
    is_accepted or comparing.leaves_nothing(loose, typed)
  }

  if loose.tidy(answer) returns typed and not comparing.leaves_nothing(loose, typed) {
    prove every first in comparing.foldings(strict) {
      if matching.matches(entry.graph, typed, first) {
        any second in comparing.foldings(loose) { matching.matches(entry.graph, typed, second) }
      }
    } by {
      if comparing.foldings(loose).first_where(each => each.goes_beyond(first)) is some(second) {
        matching.still_matches(entry.graph, typed, first, second)
      }
    }
  }
}

// What's whole in a required part, as `parse` claims of exceptions and fractions, is whole in a
// form. That form is listed, though perhaps in another spelling that the entry has.
pub proof fn whole_in_a_form(entry: Entry, piece: [Char]) {
  require tree.has_whole(entry.parts, piece), are_words(piece)
  claim if entry.forms() returns forms {
    any reading in readings(entry.parts) {
      includes(form_of(reading), bytes_of(piece))
        and any form in forms { exact.key_of(form) == exact.key_of(form_of(reading)) }
    }
  }

  some_reading_includes(entry.parts, piece)
  if readings(entry.parts).first_where(each => includes(each, symbols_of(piece))) is some(reading) {
    keeps_words(reading, piece)
  }
}
