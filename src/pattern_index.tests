import ./samples

table Piece | text: Str {
  wildcard  | "*a"
  letter    | "a"
  accented  | "é"
  word      | "/dom"
}

type Pieces = List<Piece> where it.size <= 5

fn joined(pieces: Pieces) -> Text { pieces.map(piece => piece.text).join("") }

test "the index finds what trying every pattern would" (paths: List<(Pieces, Bool)>, name: Pieces) {
  written = paths.map(((pieces, is_open)) => "a{joined(pieces)}{if is_open { "*" } else { "" }}")
  entries = samples.entries(written.map(path => "{path} [ Crash ]\n").join(""))
  text = "a{joined(name)}"
  expect PatternIndex(entries).matching(entries, text).sorted()
    == List
      .filled_by(entries.size, at => at)
      .filter(at => entries[at].path.pattern is some(own) and own.matches(text))
}

test "the index finds what trying every pattern would, where no key is rare" (
  paths: List<(Pieces, Bool)>,
  name: Pieces,
) {
  written = paths.map(((pieces, is_open)) => "a{joined(pieces)}{if is_open { "*" } else { "" }}")
  entries = samples.entries(
    written.first_items(8).map(path => "{path} [ Crash ]\n").join("").repeat(max_key_uses + 1)
  )
  text = "a{joined(name)}"
  index = PatternIndex(entries)
  expect index.by_key.is_empty()
  expect index.matching(entries, text).sorted() == List
    .filled_by(entries.size, at => at)
    .filter(at => entries[at].path.pattern is some(own) and own.matches(text))
}
