// Parses shorthand such as colo(u)r, sb/sth, actor/-tress and (to) give up into the phrases that it
// stands for.

pub module

import ./syntax/errors
import ./syntax/parser
import ./syntax/tree

pub type Part = tree.Part
pub type ParseError = errors.ParseError
pub type Problem = errors.Problem

// An entry of a glossary, a flash card or an answer key, once it has been parsed.
pub type Entry { pub readonly parts: List<Part> }

// Parses an entry. Parts are a tree that takes stack to walk, so parentheses may only be nested
// `max_nesting` deep.
pub fn parse(text: Str, max_nesting: Size = 100) -> Entry fails ParseError {
  Entry { parts: parser.parse(text, max_nesting) }
}
