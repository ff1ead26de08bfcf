fn found_in(patterns: [List<Text>], text: Str) -> List<Int> {
  var found = List<Int>()
  PieceTree(List.filled_by(patterns.size, at => Rest { at, pieces: patterns[at] }))
    .search(text, 0, edit found)
  found.sorted()
}

// The last two begin with the same byte.
table Letter | text: Str {
  a          | "a"
  b          | "b"
  acute      | "é"
  grave      | "è"
}

type Letters = List<Letter> where it.size <= 3
type Pieces = List<Letters> where it.size <= 3

fn spelled(letters: [Letter]) -> Text { letters.map(letter => letter.text).join("") }

fn has_in_turn(text: Str, pieces: [Text]) -> Bool {
  first = pieces.first() else return true
  at = text.bytes.find_bytes(first) else return false
  has_in_turn(text[at + first.size..], pieces[1..])
}

test "it finds just the patterns whose pieces appear in turn" (
  drawn: List<Pieces>,
  name: List<Letter>,
) {
  patterns = drawn.map(pieces => pieces.map(piece => spelled(piece)))
  text = spelled(name)
  expect found_in(patterns, text)
    == List.filled_by(patterns.size, at => at).filter(at => has_in_turn(text, patterns[at]))
}

test "patterns with any number of pieces are found" {
  many = List<Text>.filled(100_000, "a")
  expect found_in([many + ["b"], many + ["c"], ["c"]], "a".repeat(100_000) + "bc") == [0, 1, 2]
}
