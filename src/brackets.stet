// Pairs up the round and the square brackets in a text.

const pairs: List<(u8, u8)> = [('(', ')'), ('[', ']')]

// Returns the position of each one that has no partner.
pub fn strays(text: Str) -> Set<Int> {
  var found = Set<Int>()
  for (opening, closing) in pairs {
    var unclosed = List<Int>()
    for at, byte in text.bytes {
      if byte == opening { unclosed.push(at) }
      if byte == closing and unclosed.pop() is none { found.add(at) }
    }

    found.extend(unclosed)
  }

  found
}
