// Why a text that matches a pattern has its pieces in turn, and at least as many characters.
part of pattern

proof fn all_appear(pieces: [Text], text: Str, from: Int, to: Int) {
  claim if appear_in_turn(pieces, text, from, to) {
    every piece in pieces { text.contains(piece) }
  }

  decreases pieces.size

  if pieces.size > 0 {
    prove every at in from..to + 1 {
      if appear_in_turn(pieces[1..], text, at + pieces[0].size, to) {
        every piece in pieces[1..] { text.contains(piece) }
      }
    } by {
      all_appear(pieces[1..], text, at + pieces[0].size, to)
    }
  }
}

pub proof fn a_match_has_every_piece(own: Pattern, text: Str) {
  require own.can_spell(text)
  claim every piece in own.pieces() { text.contains(piece) }

  all_appear(own.middle, text, own.start.size, text.size - own.end.size)
}

proof fn the_end_follows(pieces: [Text], end: Text, text: Str, from: Int) {
  require text.ends_with(end), appear_in_turn(pieces, text, from, text.size - end.size)
  claim appear_in_turn(pieces + [end], text, from, text.size)
  decreases pieces.size

  if pieces.size > 0 {
    prove every at in from..text.size - end.size + 1 {
      if appear_in_turn(pieces[1..], text, at + pieces[0].size, text.size - end.size) {
        appear_in_turn(pieces[1..] + [end], text, at + pieces[0].size, text.size)
      }
    } by {
      the_end_follows(pieces[1..], end, text, at + pieces[0].size)
    }
  } else {
    prove appears_at(text, end, text.size - end.size)
  }
}

pub proof fn a_match_has_its_pieces_in_turn(own: Pattern, text: Str) {
  require own.can_spell(text)
  claim appear_in_turn(own.pieces(), text, 0, text.size)

  the_end_follows(own.middle, own.end, text, own.start.size)
}

proof fn characters_add_up(text: [u8], from: Int, middle: Int, to: Int) {
  require 0 <= from <= middle <= to <= text.size
  claim text[from..to].char_count()
    == text[from..middle].char_count() + text[middle..to].char_count()
  decreases to

  if middle < to { characters_add_up(text, from, middle, to - 1) }
}

proof fn pieces_take_room(pieces: [Text], text: Str, from: Int, to: Int) {
  require 0 <= from, to <= text.size, appear_in_turn(pieces, text, from, to)
  claim from <= to and pieces.sum(piece => piece.char_count()) <= text.bytes[from..to].char_count()
  decreases pieces.size

  if pieces.size > 0 {
    prove every at in from..to + 1 {
      if appears_at(text, pieces[0], at)
          and appear_in_turn(pieces[1..], text, at + pieces[0].size, to) {
        pieces.sum(piece => piece.char_count()) <= text.bytes[from..to].char_count()
      }
    } by {
      pieces_take_room(pieces[1..], text, at + pieces[0].size, to)
      characters_add_up(text, from, at, to)
      characters_add_up(text, at, at + pieces[0].size, to)
    }
  }
}

pub proof fn a_match_has_as_many_characters(own: Pattern, text: Str) {
  require own.can_spell(text)
  claim own.pieces().sum(piece => piece.char_count()) <= text.char_count()

  to = text.size - own.end.size
  pieces_take_room(own.middle, text, own.start.size, to)
  characters_add_up(text, 0, own.start.size, text.size)
  characters_add_up(text, own.start.size, to, text.size)
}
