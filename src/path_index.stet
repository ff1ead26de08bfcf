// Finds the entries that cover a test by its folders and patterns, rather than trying every entry.
import ./entry { Entry }
import ./pattern_index { PatternIndex }
import ./positions { is_rising }
import ./test_paths { is_path_end }

// Whether `positions` are those of exactly the entries that cover the test.
pub spec fn lists_covering(positions: [Int], entries: [Entry], test: Str) -> Bool {
  (every at in positions { 0 <= at < entries.size and entries[at].path.covers(test) })
    and every at, entry in entries {
      if entry.path.covers(test) { positions.has(at) }
    }
}

// The positions of the entries that have each path, in order.
pub type ByPath = Map<Text, List<Int>>

pub type PathIndex { by_path: ByPath, patterns: PatternIndex }

pub spec fn PathIndex.is_of(self, entries: [Entry]) -> Bool {
  @patterns.is_of(entries) and lists_by_path(@by_path, entries)
}

pub spec fn lists_by_path(by_path: ByPath, entries: [Entry]) -> Bool {
  (every path, positions in by_path {
    is_rising(positions)
      and every at in positions { 0 <= at < entries.size and entries[at].path.text == path }
  })
    and every at, entry in entries {
      by_path.get(entry.path.text) is some(positions) and positions.has(at)
    }
}

pub fn group_by_path(entries: [Entry]) -> ByPath {
  claim lists_by_path(result, entries)

  var by_path = ByPath()
  for at, entry in entries {
    invariant lists_by_path(by_path, entries[..at])

    by_path.get_or_insert(entry.path.text, []).push(at)
  }

  by_path
}

pub fn PathIndex.new(entries: [Entry]) -> PathIndex {
  claim result.is_of(entries)

  PathIndex { by_path: group_by_path(entries), patterns: PatternIndex(entries) }
}

fn PathIndex.with_path(self, path: Str) -> [Int] { @by_path.get(path) else [] }

// Returns their positions in order, so that tests with the same entries get the same list.
pub fn PathIndex.covering(self, entries: [Entry], test: Str) -> List<Int> {
  proved require @is_of(entries)
  claim lists_covering(result, entries, test)

  var found = List<Int>()
  for end in 0..test.size + 1 {
    invariant every at in found { 0 <= at < entries.size and entries[at].path.covers(test) }
    invariant every at, entry in entries {
      if entry.path.pattern is none and entry.path.text.size < end and entry.path.covers(test) {
        found.has(at)
      }
    }

    if not is_path_end(test, end) { continue }

    // A test may have a * in its name, and then a pattern can have the same text.
    found.append(@with_path(test[..end]).filter(at => entries[at].path.pattern is none))
  }

  found.append(@patterns.matching(entries, test))
  found.sort()
  found
}
