// Paths with wildcards, each of which stands for any run of characters.

part proofs/pattern

// What comes before the first wildcard, between each two, and after the last.
pub data Pattern { start: Text, middle: List<Text>, end: Text }

// Returns none if the path has no wildcard. After a ?, only a final * is one.
pub fn parse(path: Str) -> Pattern? {
  (file, variant) = path.cut('?')
  var pieces = file.split('*').map(piece => "{piece}")
  if variant is some(rest) {
    pieces[pieces.size - 1].add("?{rest.trim_suffix("*")}")
    if rest.ends_with("*") { pieces.push("") }
  }

  if pieces.size < 2 { return none }
  Pattern { start: pieces[0], middle: pieces[1..pieces.size - 1], end: pieces[pieces.size - 1] }
}

pub fn Pattern.pieces(self) -> List<Text> { [@start] + @middle + [@end] }

// Whether the wildcards can be filled in so that the pattern spells the whole text.
pub spec fn Pattern.can_spell(self, text: Str) -> Bool {
  text.starts_with(@start)
    and text.ends_with(@end)
    and appear_in_turn(@middle, text, @start.size, text.size - @end.size)
}

// Whether the pieces appear one after another between two places, with anything around them.
pub spec fn appear_in_turn(pieces: [Text], text: Str, from: Int, to: Int) -> Bool {
  decreases pieces.size

  if pieces.is_empty() { return from <= to }
  any at in from..to + 1 {
    appears_at(text, pieces[0], at) and appear_in_turn(pieces[1..], text, at + pieces[0].size, to)
  }
}

// A piece's first place leaves the most room for the rest, so this never has to go back.
pub fn Pattern.matches(self, text: Str) -> Bool {
  claim result == @can_spell(text)

  var from = @start.size
  to = text.size - @end.size
  if from > to or not text.starts_with(@start) or not text.ends_with(@end) { return false }
  for done, piece in @middle {
    invariant @can_spell(text) == appear_in_turn(@middle[done..], text, from, to)

    gap = text.bytes[from..to].find_bytes(piece) else return false
    from += gap + piece.size
  }

  true
}
