import ./samples

table Piece | text: Str {
  wildcard  | "*a"
  letter    | "a"
  accented  | "é"
  word      | "/dom"
}

type Pieces = List<Piece> where it.size <= 5

fn joined(pieces: Pieces) -> Text { pieces.map(piece => piece.text).join("") }

// Each is a path's pieces, and whether a wildcard ends it.
type Paths = List<(Pieces, Bool)>

fn list_of(paths: [(Pieces, Bool)]) -> Text {
  paths
    .map(((pieces, is_open)) => "a{joined(pieces)}{if is_open { "*" } else { "" }} [ Crash ]\n")
    .join("")
}

fn compare_with_trying_all(entries: [Entry], name: Pieces) {
  text = "a{joined(name)}"
  expect PatternIndex(entries).matching(entries, text).sorted()
    == List
      .filled_by(entries.size, at => at)
      .filter(at => entries[at].path.pattern is some(own) and own.matches(text))
}

test "the index finds what trying every pattern would" (paths: Paths, name: Pieces) {
  compare_with_trying_all(samples.entries(list_of(paths)), name)
}

test "the index finds what trying every pattern would, where no key is rare" (
  paths: Paths,
  name: Pieces,
) {
  entries = samples.entries(list_of(paths.first_items(8)).repeat(max_key_uses + 1))
  expect PatternIndex(entries).by_key.is_empty()
  compare_with_trying_all(entries, name)
}
