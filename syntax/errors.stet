// Why an entry can be refused.

// `at` is the byte offset, in the text that was given, of the character that's at fault.
pub data ParseError { at: Size, problem: Problem }

pub type Problem =
  | blank_entry
  | unclosed_parenthesis
  | unopened_parenthesis
  | empty_parentheses
  | nested_too_deeply(Size)
  | missing_alternative
  | unattached_ending(Text)       // The ending, without its hyphen.
  | ambiguous_ending(Text, Text)  // Two of the words that it could make.
  | detached_accent
  // How many a word has, and how many the set that it agrees with has.
  | unequal_choices(Size, Size)

ParseError is Shown {
  fn text(self) -> Text { "{describe(@problem)} (at byte {@at})" }
}

fn describe(problem: Problem) -> Text {
  match problem {
    :blank_entry => "the entry is blank"
    :unclosed_parenthesis => "a parenthesis is never closed"
    :unopened_parenthesis => "a parenthesis was never opened"
    :empty_parentheses => "there's nothing between the parentheses"
    :nested_too_deeply(limit) => "parentheses are nested deeper than max_nesting, which is {limit}"
    :missing_alternative => "a slash has nothing on one side"
    :unattached_ending(ending) => "the ending -{ending} has no clear place to attach"
    :ambiguous_ending(one, other) => "an ending could make either {one} or {other}"
    :detached_accent => "an accent is cut off from its letter"
    :unequal_choices(found, wanted) =>
      "a word has {found} choices, but agrees with a set of {wanted}"
  }
}
