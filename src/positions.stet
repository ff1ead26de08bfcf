// Lists of positions, by which findings refer to a suite's entries and machines.
import bitset { BitSet }

// Whether they're in order, with none repeated.
pub spec fn is_rising(positions: [Int]) -> Bool {
  every later in 0..positions.size {
    every earlier in 0..later { positions[earlier] < positions[later] }
  }
}

pub fn positions_in<T>(items: [T]) -> List<Int> {
  claim every at: Int { result.has(at) == (0 <= at < items.size) }
  claim is_rising(result)

  List.filled_by(items.size, at => at)
}

pub fn without(positions: [Int], unwanted: [Int]) -> List<Int> {
  claim every at: Int {
    result.has(at) == (positions.has(at) and not unwanted.has(at))
  }

  claim if is_rising(positions) { is_rising(result) }

  lookup = Set.of(unwanted)
  positions.filter(at => not lookup.has(at))
}

pub fn in_both(one: BitSet, other: BitSet) -> List<Int> {
  claim every at: Int { result.has(at) == (one.has(at) and other.has(at)) }
  claim is_rising(result)

  var both = copy one
  both.retain_all(other)
  both.list().map(at => Int(at))
}
