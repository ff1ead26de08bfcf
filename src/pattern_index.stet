// Finds the patterns that match a text, without trying them all.
//
// Each is filed under a *key*, which is a few bytes of one of its pieces, and is only tried on
// texts that have those bytes. Any key would give the right answer, but a rare one saves the most
// work.
import ./entry { Entry }
import ./pattern { Pattern }

const max_key_size = 4

pub type PatternIndex { by_key: Map<List<u8>, List<Int>>, key_sizes: Set<Int> }

pub fn PatternIndex.new(entries: [Entry]) -> PatternIndex {
  var uses = Map<List<u8>, Int>()
  for entry in entries {
    own = entry.path.pattern else continue
    for key in possible_keys(own) { uses.increment(key) }
  }

  var index = PatternIndex { by_key: Map(), key_sizes: Set() }
  for at, entry in entries {
    own = entry.path.pattern else continue
    key = rarest_key(own, uses)
    index.key_sizes.add(key.size)
    index.by_key.get_or_insert(key, []).push(at)
  }

  index
}

fn rarest_key(own: Pattern, uses: Map<List<u8>, Int>) -> List<u8> {
  keys = possible_keys(own)
  keys.min_by(key => (uses[key], -key.size)) else panic("only a folder is all wildcards")
}

fn possible_keys(own: Pattern) -> List<List<u8>> {
  var keys = List<List<u8>>()
  for piece in own.pieces() {
    if piece.is_empty() { continue }
    size = min(piece.size, max_key_size)
    for at in 0..piece.size - size + 1 { keys.push(piece.bytes[at..at + size]) }
  }

  keys
}

// Returns the positions of the entries that have such a pattern.
pub fn PatternIndex.matching(self, entries: [Entry], text: Str) -> List<Int> {
  var found = List<Int>()
  for key in @keys_in(text) {
    for at in @by_key[key] {
      if entries[at].path.pattern is some(own) and own.matches(text) { found.push(at) }
    }
  }

  found
}

fn PatternIndex.keys_in(self, text: Str) -> Set<List<u8>> {
  var keys = Set<List<u8>>()
  for size in @key_sizes {
    for at in 0..text.size - size + 1 {
      key = text.bytes[at..at + size]
      if @by_key.has(key) { keys.add(key) }
    }
  }

  keys
}
