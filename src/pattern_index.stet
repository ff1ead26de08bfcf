// Finds the patterns that match a text, without trying them all.
//
// Each is filed under a *key*, which is a few bytes of one of its pieces, and is only tried on
// texts that have those bytes. Any key would give the right answer, but a rare one saves the most
// work. Patterns that have no rare key are much like each other, and go in a tree instead.
import ./entry { Entry }
import ./pattern { Pattern }
import ./piece_tree { PieceTree, Rest }

const max_key_size = 4
const max_key_uses = 32  // A key that more patterns have than this isn't rare.

pub type PatternIndex { by_key: Map<List<u8>, List<Int>>, key_sizes: Set<Int>, alike: PieceTree }

// Whether every text that the pattern matches has these bytes in it.
spec fn is_key_of(key: [u8], own: Pattern) -> Bool {
  every text: Text {
    if own.can_spell(text) { text.bytes.contains(key) }
  }
}

pub spec fn PatternIndex.is_of(self, entries: [Entry]) -> Bool {
  (every key, positions in @by_key {
    @key_sizes.has(key.size) and every at in positions { 0 <= at < entries.size }
  })
    and every at, entry in entries {
      if entry.path.pattern is some(own) {
        is_filed(@by_key, at, own) or @alike.holds(at, own.pieces())
      }
    }
}

spec fn is_filed(by_key: Map<List<u8>, List<Int>>, at: Int, own: Pattern) -> Bool {
  any key, positions in by_key { positions.has(at) and is_key_of(key, own) }
}

pub fn PatternIndex.new(entries: [Entry]) -> PatternIndex {
  claim result.is_of(entries)

  var uses = Map<List<u8>, Int>()
  for entry in entries {
    own = entry.path.pattern else continue
    for key in possible_keys(own) { uses.increment(key) }
  }

  var by_key = Map<List<u8>, List<Int>>(), key_sizes = Set<Int>(), alike = List<(Int, List<Text>)>()
  for at, entry in entries {
    invariant every key, positions in by_key {
      key_sizes.has(key.size) and every done in positions { 0 <= done < entries.size }
    }

    invariant every done, earlier in entries[..at] {
      if earlier.path.pattern is some(own) {
        is_filed(by_key, done, own) or alike.has((done, own.pieces()))
      }
    }

    own = entry.path.pattern else continue
    key = rarest_key(own, uses)
    if uses[key] > max_key_uses {
      alike.push((at, own.pieces()))
      continue
    }

    key_sizes.add(key.size)
    by_key.get_or_insert(key, []).push(at)
  }

  PatternIndex {
    by_key,
    key_sizes,
    alike: PieceTree(alike.map(((at, pieces)) => Rest { at, pieces })),
  }
}

fn rarest_key(own: Pattern, uses: Map<List<u8>, Int>) -> List<u8> {
  claim is_key_of(result, own)

  keys = possible_keys(own)
  prove every key in keys { is_key_of(key, own) } by {
    prove every text: Text {
      if own.can_spell(text) { text.bytes.contains(key) }
    } by {
      pattern.a_match_has_every_piece(own, text)
    }
  }

  keys.min_by(key => (uses[key], -key.size)) else panic("only a folder is all wildcards")
}

fn possible_keys(own: Pattern) -> List<List<u8>> {
  claim every key in result {
    any piece in own.pieces() { piece.bytes.contains(key) }
  }

  var keys = List<List<u8>>()
  for piece in own.pieces() {
    if piece.is_empty() { continue }
    size = min(piece.size, max_key_size)
    for at in 0..piece.size - size + 1 {
      prove appears_at(piece, piece.bytes[at..at + size], at)
      keys.push(piece.bytes[at..at + size])
    }
  }

  keys
}

spec fn has_match(entries: [Entry], at: Int, text: Str) -> Bool {
  0 <= at < entries.size and entries[at].path.pattern is some(own) and own.can_spell(text)
}

// Returns the positions of the entries that have such a pattern.
pub fn PatternIndex.matching(self, entries: [Entry], text: Str) -> List<Int> {
  proved require @is_of(entries)
  claim every at: Int { result.has(at) == has_match(entries, at, text) }

  var found = List<Int>()
  @alike.search(text, 0, edit found)
  found.retain(at => entries[at].path.pattern is some(own) and own.matches(text))

  prove every at, entry in entries {
    if entry.path.pattern is some(own) and own.can_spell(text) and @alike.holds(at, own.pieces()) {
      found.has(at)
    }
  } by {
    if entry.path.pattern is some(mine) { pattern.a_match_has_its_pieces_in_turn(mine, text) }
  }

  spec from_tree = found
  keys = @keys_in(text).keys()
  for done, key in keys {
    invariant every at in found { has_match(entries, at, text) }
    invariant every at in from_tree { found.has(at) }
    invariant every tried, positions in @by_key {
      every at in positions {
        if keys[..done].has(tried) and has_match(entries, at, text) { found.has(at) }
      }
    }

    found.append(
      @by_key[key].filter(at => entries[at].path.pattern is some(own) and own.matches(text))
    )
  }

  found
}

fn PatternIndex.keys_in(self, text: Str) -> Set<List<u8>> {
  claim every key, _ in @by_key {
    if @key_sizes.has(key.size) and text.bytes.contains(key) { result.has(key) }
  }

  var keys = Set<List<u8>>()
  for size in @key_sizes {
    invariant every key, _ in @by_key {
      if @key_sizes.has(key.size) and not _rest.has(key.size) and text.bytes.contains(key) {
        keys.has(key)
      }
    }

    spec before = keys
    for at in 0..text.size - size + 1 {
      invariant every key in before { keys.has(key) }
      invariant every key, _ in @by_key {
        every done in 0..at {
          if key.size == size and appears_at(text, key, done) { keys.has(key) }
        }
      }

      run = text.bytes[at..at + size]
      if @by_key.has(run) { keys.add(run) }
    }
  }

  keys
}
