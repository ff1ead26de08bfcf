// Rules out patterns whose pieces don't appear in a text in turn. Where many begin alike, it looks
// for what they share just once, and drops them all if that's missing.
import ./pattern { appear_in_turn }

// This keeps the recursion shallow. Patterns that are still alike this far down are all returned.
const max_depth = 200

pub type PieceTree { positions: List<Int>, branches: List<Branch> }

// `start` is how the next piece begins in all of the branch's patterns, and may be the whole of it.
data Branch { start: List<u8>, is_whole: Bool, tree: PieceTree }

// An entry's position, and those of its pattern's pieces that are still to be found.
pub data Rest { at: Int, pieces: [Text] }

// Whether there's a way down the tree to the position, on which it looks only for these pieces.
pub spec fn PieceTree.holds(self, at: Int, pieces: [Text]) -> Bool {
  @positions.has(at) or any branch in @branches { branch.holds(at, pieces) }
}

spec fn Branch.holds(self, at: Int, pieces: [Text]) -> Bool {
  pieces.size > 0
    and if @is_whole {
      pieces[0].bytes == @start and @tree.holds(at, pieces[1..])
    } else {
      pieces[0].bytes.starts_with(@start) and @tree.holds(at, pieces)
    }
}

pub fn PieceTree.new(patterns: [Rest]) -> PieceTree {
  claim every rest in patterns { result.holds(rest.at, rest.pieces) }

  grow(patterns, 0, 0)
}

// The patterns' next pieces have their first `known` bytes in common.
fn grow(patterns: [Rest], known: Int, depth: Int) -> PieceTree {
  claim every rest in patterns { result.holds(rest.at, rest.pieces) }

  if depth == max_depth {
    return PieceTree { positions: patterns.map(rest => rest.at), branches: [] }
  }

  groups = patterns
    .filter(rest => rest.pieces.size > 0)
    .group_by(rest => rest.pieces[0].get(known))
    .values()
  prove every rest in patterns {
    rest.pieces.is_empty() or any group in groups { group.has(rest) }
  }

  positions = patterns.filter(rest => rest.pieces.is_empty()).map(rest => rest.at)
  var branches = List<Branch>()
  for done, group in groups {
    invariant every earlier in groups[..done] {
      every rest in earlier {
        any branch in branches { branch.holds(rest.at, rest.pieces) }
      }
    }

    branches.push(branch_of(group, depth + 1))
  }

  prove every rest in patterns {
    if rest.pieces.is_empty() { positions.has(rest.at) }
  }

  PieceTree { positions, branches }
}

fn branch_of(patterns: [Rest], depth: Int) -> Branch {
  claim every rest in patterns { result.holds(rest.at, rest.pieces) }

  first = patterns[0].pieces[0]
  if patterns.all(rest => rest.pieces[0] == first) {
    after = patterns.map(rest => Rest { at: rest.at, pieces: rest.pieces[1..] })
    return Branch { start: copy first.bytes, is_whole: true, tree: grow(after, 0, depth) }
  }

  var shared_start = first.bytes
  for rest in patterns { shared_start = shared_start.common_prefix(rest.pieces[0]) }

  Branch { start: shared_start, is_whole: false, tree: grow(patterns, shared_start.size, depth) }
}

// Adds the positions of the patterns whose pieces appear in turn after `from`, and perhaps of
// others.
pub fn PieceTree.search(self, text: Str, from: Int, edit found: List<Int>) {
  claim every at in old found { found.has(at) }
  claim every at: Int {
    every pieces: List<Text> {
      if @holds(at, pieces) and appear_in_turn(pieces, text, from, text.size) { found.has(at) }
    }
  }

  found.extend(@positions)
  for branch in @branches { branch.search(text, from, edit found) }
}

// The first place of a piece, or of its start, leaves the most room for what follows.
fn Branch.search(self, text: Str, from: Int, edit found: List<Int>) {
  claim every at in old found { found.has(at) }
  claim every at: Int {
    every pieces: List<Text> {
      if @holds(at, pieces) and appear_in_turn(pieces, text, from, text.size) { found.has(at) }
    }
  }

  gap = text.bytes[from..].find_bytes(@start) else return
  @tree.search(text, from + gap + if @is_whole { @start.size } else { 0 }, edit found)
}
