// Lists a graph's forms. Two paths can spell one form in different characters, as in 가(ᆨ)/각,
// because a letter can be put together from two parts. Only the first such spelling is listed.

part proofs/listing

import ../syntax/chars { chars_are_listed, chars_join, chars_of, same_chars }
import ./folding { exact, exact_key_is_pieces, is_ascii, pieces_of }
import ./graph { AnyText, Graph }

pub fn list(graph: Graph) -> List<Text> {
  claim are_forms_of(graph, result)

  spellings = graph.spellings()

  // This check is for speed. It spares nearly every entry from making a key for each form.
  chars = alphabet(graph)
  if has_one_spelling_for_each_key(chars) {
    proof keys_are_distinct(graph, chars, spellings)
    return spellings
  }

  first_for_each_key(spellings)
}

fn first_for_each_key(texts: [Text]) -> List<Text> {
  claim result.all_distinct(text => exact.key_of(text))
  claim every kept in result { texts.has(kept) }
  claim every text in texts {
    any kept in result { exact.key_of(kept) == exact.key_of(text) }
  }

  var firsts = List<Text>(), keys = Set<List<Char>>()
  for text in texts {
    invariant every first in firsts { texts.has(first) and keys.has(exact.key_of(first)) }
    invariant every key in keys {
      any first in firsts { exact.key_of(first) == key }
    }

    if keys.add(exact.key(text)) { firsts.push(text) }
  }

  firsts
}

// The characters beyond ASCII that the graph's texts have.
fn alphabet(graph: Graph) -> Set<Char> {
  claim every node in graph.nodes { is_made_of(chars_of(node.text), result) }

  var chars = Set<Char>()
  for node in graph.nodes { add_chars(edit chars, node.text) }

  chars
}

fn add_chars(edit chars: Set<Char>, text: Str) {
  claim is_made_of(chars_of(text), chars)
  claim every char in old chars { chars.has(char) }

  for char in text.chars {
    if not is_ascii(char) { chars.add(char) }
  }
}

// A key can only be read one way if each character has a key of its own, and none of those starts
// with what comes later in another. An ASCII character is its own key.
fn has_one_spelling_for_each_key(chars: Set<Char>) -> Bool {
  claim if result { is_unambiguous(chars) }

  var owners = Map<List<Char>, Char>(), followers = Set<Char>()
  for char in chars {
    invariant every follower in followers { not is_ascii(follower) }
    invariant every done in chars {
      _rest.has(done)
        or (owners.get(pieces_of(done)) == done
          and not looks_like_ascii(pieces_of(done))
          and every piece in pieces_of(done)[1..] { followers.has(piece) })
    }

    key = folding.decompose(char)
    if owners.has(key) or (key is [only] and is_ascii(only)) or key[1..].any(is_ascii) {
      return false
    }

    followers.extend(key[1..])
    owners[key] = char
  }

  owners.all((key, _) => not followers.has(key[0]))
}

// Whether `forms` has what the paths spell, apart from empty text, once each in an exact
// comparison.
pub spec fn are_forms_of(graph: Graph, forms: [Text]) -> Bool {
  forms.all_distinct(form => exact.key_of(form))
    and (every form in forms { not form.is_empty() and graph.spells(0, form) })
    and every text: AnyText {
      if text.bytes.size > 0 and graph.spells(0, text.bytes) {
        any form in forms { exact.key_of(form) == exact.key_of(text.bytes) }
      }
    }
}
