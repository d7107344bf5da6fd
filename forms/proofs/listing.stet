part of listing

spec fn is_in(char: Char, alphabet: Set<Char>) -> Bool { is_ascii(char) or alphabet.has(char) }

spec fn is_made_of(chars: [Char], alphabet: Set<Char>) -> Bool {
  every char in chars { is_in(char, alphabet) }
}

spec fn looks_like_ascii(key: [Char]) -> Bool { key.size == 1 and is_ascii(key[0]) }

spec fn is_unambiguous(alphabet: Set<Char>) -> Bool {
  every a: Char {
    every b: Char {
      if is_in(a, alphabet) and is_in(b, alphabet) {
        (a == b or pieces_of(a) != pieces_of(b)) and not pieces_of(b)[1..].has(pieces_of(a)[0])
      }
    }
  }
}

proof fn reads_one_way(alphabet: Set<Char>, a: [Char], b: [Char]) {
  require is_unambiguous(alphabet), is_made_of(a, alphabet), is_made_of(b, alphabet)
  require all_pieces(a) == all_pieces(b)
  claim a == b
  decreases a.size

  prove if a.size > 0 { all_pieces(a) == pieces_of(a[0]) + all_pieces(a[1..]) }
  prove if b.size > 0 { all_pieces(b) == pieces_of(b[0]) + all_pieces(b[1..]) }

  if a.size > 0 and b.size > 0 {
    first_is_no_shorter(alphabet, a, b)
    first_is_no_shorter(alphabet, b, a)
    prove pieces_of(a[0]) == pieces_of(b[0])
    prove a[0] == b[0]
    reads_one_way(alphabet, a[1..], b[1..])
  }
}

// Otherwise the second character of `a` would start inside the first of `b`.
proof fn first_is_no_shorter(alphabet: Set<Char>, a: [Char], b: [Char]) {
  require is_unambiguous(alphabet), is_made_of(a, alphabet), is_made_of(b, alphabet)
  require all_pieces(a) == all_pieces(b), a.size > 0, b.size > 0
  claim pieces_of(a[0]).size >= pieces_of(b[0]).size

  size = pieces_of(a[0]).size
  prove all_pieces(b) == pieces_of(b[0]) + all_pieces(b[1..])
  if size < pieces_of(b[0]).size and a.size > 1 {
    prove all_pieces(a[1..]) == pieces_of(a[1]) + all_pieces(a[2..])
  }
}

proof fn paths_are_made_of(graph: Graph, alphabet: Set<Char>, id: Int, text: [u8]) {
  require every node in graph.nodes { is_made_of(chars_of(node.text), alphabet) }
  require graph.spells(id, text)
  claim is_made_of(chars_of(text), alphabet)
  decreases graph.nodes.size - id

  node = graph.nodes[id]
  rest = text[node.text.size..]
  if node.next.first_where(next => next > id and graph.spells(next, rest)) is some(next) {
    paths_are_made_of(graph, alphabet, next, rest)
    chars_join(node.text, rest)
  }
}

proof fn keys_are_distinct(graph: Graph, alphabet: Set<Char>, id: Int, spellings: [Text]) {
  require every node in graph.nodes { is_made_of(chars_of(node.text), alphabet) }
  require is_unambiguous(alphabet), every text in spellings { graph.spells(id, text) }
  claim every a in spellings {
    every b in spellings {
      if exact.key_of(a) == exact.key_of(b) { a == b }
    }
  } by {
    paths_are_made_of(graph, alphabet, id, a)
    exact_key_is_pieces(a)
    reads_one_way(alphabet, chars_of(a), chars_of(b))
    same_chars(a, b)
  }
}

proof fn has_key_with_prefix(texts: Set<Text>, prefix: Str, rests: [Text], wanted: AnyText) {
  require any rest in rests { exact.key_of(rest) == exact.key_of(wanted.bytes) }
  require every rest in rests {
    any text in texts { text == prefix + rest }
  }

  claim any text in texts {
    exact.key_of(text) == exact.key_of(prefix.bytes + wanted.bytes)
  }

  if rests.first_where(rest => exact.key_of(rest) == exact.key_of(wanted.bytes)) is some(rest) {
    keys_join(exact, prefix, rest)
  }
}

proof fn spelling_has_a_key(graph: Graph, id: Int, text: [u8]) {
  require graph.spells(id, text), text.size > 0
  claim exact.key_of(text).size > 0
  decreases graph.nodes.size - id

  node = graph.nodes[id]
  rest = text[node.text.size..]
  exact_key_has_a_piece(node.text)
  keys_join(exact, node.text, rest)
  if node.text.is_empty()
      and node.next.first_where(next => next > id and graph.spells(next, rest)) is some(next) {
    spelling_has_a_key(graph, next, rest)
  }
}
