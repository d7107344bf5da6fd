// Lists a graph's forms. Two paths can spell one form in different characters, as in 가(ᆨ)/각,
// because a letter can be put together from two parts. Only the first such spelling is listed.

part proofs/listing

import ../syntax/chars { chars_are_listed, chars_join, chars_of, same_chars }
import ./folding {
  all_pieces, exact, exact_key_has_a_piece, exact_key_is_pieces, is_ascii, keys_join, pieces_of,
}
import ./graph { AnyText, Graph }

// Forms come in the order of the graph's links.
pub fn list(graph: Graph) -> List<Text> {
  claim are_forms_of(graph, result)

  // This check is for speed. It spares nearly every entry from making a key for each text.
  chars = alphabet(graph)
  is_spelled_one_way = has_one_spelling_for_each_key(chars)
  last_readers = graph.first_links()

  // Duplicates are dropped at every node, since there can be far more paths than forms.
  var listed_from = Map<Int, List<Text>>()
  for id, node in reverse graph.nodes {
    // No node's list has a form twice, so none is longer than the entry's own.
    invariant every from, texts in listed_from {
      texts.all_distinct(text => exact.key_of(text)) and are_spelled_from(graph, from, texts)
    }

    spellings = spell_from(graph, id, listed_from)
    texts = if is_spelled_one_way {
      proof keys_are_distinct(graph, chars, id, spellings)
      spellings
    } else {
      first_for_each_key(spellings)
    }

    for next in node.next {
      if last_readers[next] == id { _ = listed_from.swap_remove(next) }
    }

    listed_from[id] = texts
  }

  prove every text: AnyText {
    if text.bytes.size > 0 and graph.spells(0, text.bytes) { exact.key_of(text.bytes).size > 0 }
  } by {
    spelling_has_a_key(graph, 0, text.bytes)
  }

  var forms = listed_from.swap_remove(0) else panic("no node reads the first")
  forms.retain(text => not text.is_empty())
  forms
}

// Lists what the paths from a node spell, given that for the nodes that it links to.
fn spell_from(graph: Graph, id: Size, listed_from: Map<Int, List<Text>>) -> List<Text> {
  proved require id < graph.nodes.size
  proved require every from, texts in listed_from { are_spelled_from(graph, from, texts) }
  claim result.all_distinct(text => text) and are_spelled_from(graph, id, result)

  node = graph.nodes[id]
  if node.next.is_empty() { return [node.text] }

  var texts = Set<Text>()
  for done, next in node.next {
    invariant every text in texts { graph.spells(id, text) }
    invariant every earlier in node.next[..done] {
      every text: AnyText {
        if graph.spells_through(id, earlier, text.bytes) {
          any listed in texts { exact.key_of(listed) == exact.key_of(text.bytes) }
        }
      }
    }

    rests = listed_from.get(next) else panic("a list is kept until its last reader")
    add_prefixed(edit texts, node.text, rests)
    prove every text: AnyText {
      if graph.spells_through(id, next, text.bytes) {
        any listed in texts { exact.key_of(listed) == exact.key_of(text.bytes) }
      }
    } by {
      has_key_with_prefix(texts, node.text, rests, AnyText { bytes: text.bytes[node.text.size..] })
    }
  }

  texts.into_list()
}

fn add_prefixed(edit texts: Set<Text>, prefix: Str, rests: [Text]) {
  claim every text in texts {
    (old texts).has(text) or any rest in rests { text == prefix + rest }
  }

  claim every text in old texts { texts.has(text) }
  claim every rest in rests {
    any text in texts { text == prefix + rest }
  }

  for rest in rests { texts.put(prefix + rest) }
}

fn first_for_each_key(texts: [Text]) -> List<Text> {
  claim result.all_distinct(text => exact.key_of(text))
  claim every kept in result { texts.has(kept) }
  claim every text in texts {
    any kept in result { exact.key_of(kept) == exact.key_of(text) }
  }

  var firsts = List<Text>(), keys = Set<List<Char>>()
  for text in texts {
    invariant every first in firsts { texts.has(first) and keys.has(exact.key_of(first)) }
    invariant every key in keys {
      any first in firsts { exact.key_of(first) == key }
    }

    if keys.add(exact.key(text)) { firsts.push(text) }
  }

  firsts
}

// The characters beyond ASCII that the graph's texts have.
fn alphabet(graph: Graph) -> Set<Char> {
  claim every node in graph.nodes { is_made_of(chars_of(node.text), result) }

  var chars = Set<Char>()
  for node in graph.nodes { add_chars(edit chars, node.text) }

  chars
}

fn add_chars(edit chars: Set<Char>, text: Str) {
  claim is_made_of(chars_of(text), chars)
  claim every char in old chars { chars.has(char) }

  for char in text.chars {
    if not is_ascii(char) { chars.add(char) }
  }
}

// A key can only be read one way if each character has a key of its own, and none of those starts
// with what comes later in another. An ASCII character is its own key.
fn has_one_spelling_for_each_key(chars: Set<Char>) -> Bool {
  claim if result { is_unambiguous(chars) }

  var owners = Map<List<Char>, Char>(), followers = Set<Char>()
  for char in chars {
    invariant every follower in followers { not is_ascii(follower) }
    invariant every done in chars {
      _rest.has(done)
        or (owners.get(pieces_of(done)) == done
          and not looks_like_ascii(pieces_of(done))
          and every piece in pieces_of(done)[1..] { followers.has(piece) })
    }

    key = folding.decompose(char)
    if owners.has(key) or (key is [only] and is_ascii(only)) or key[1..].any(is_ascii) {
      return false
    }

    followers.extend(key[1..])
    owners[key] = char
  }

  owners.all((key, _) => not followers.has(key[0]))
}

// Whether `forms` has what the paths spell, apart from empty text, once each in an exact
// comparison.
pub spec fn are_forms_of(graph: Graph, forms: [Text]) -> Bool {
  forms.all_distinct(form => exact.key_of(form))
    and (every form in forms { not form.is_empty() and graph.spells(0, form) })
    and every text: AnyText {
      if text.bytes.size > 0 and graph.spells(0, text.bytes) {
        any form in forms { exact.key_of(form) == exact.key_of(text.bytes) }
      }
    }
}

// Whether `texts` has what the paths from the node `id` spell, in one spelling or another.
spec fn are_spelled_from(graph: Graph, id: Int, texts: [Text]) -> Bool {
  (every text in texts { graph.spells(id, text) }) and every text: AnyText {
    if graph.spells(id, text.bytes) {
      any listed in texts { exact.key_of(listed) == exact.key_of(text.bytes) }
    }
  }
}
