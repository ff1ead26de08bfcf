// Why a match can take each piece at its first place, and why a text that matches has every piece.
part of pattern

proof fn more_room_helps(pieces: [Text], text: Str, from: Int, later: Int, to: Int) {
  require from <= later, appear_in_turn(pieces, text, later, to)
  claim appear_in_turn(pieces, text, from, to) and later <= to
}

proof fn the_first_place_is_best(pieces: [Text], text: Str, from: Int, to: Int) {
  require pieces.size > 0, 0 <= from <= to <= text.size
  claim appear_in_turn(pieces, text, from, to)
    == (text.bytes[from..to].find_bytes(pieces[0]) is some(gap)
      and appear_in_turn(pieces[1..], text, from + gap + pieces[0].size, to))

  piece = pieces[0]
  prove every at in from..to + 1 {
    if appears_at(text, piece, at) and appear_in_turn(pieces[1..], text, at + piece.size, to) {
      text.bytes[from..to].find_bytes(piece) is some(gap)
        and appear_in_turn(pieces[1..], text, from + gap + piece.size, to)
    }
  } by {
    prove at + piece.size <= to
    prove appears_at(text.bytes[from..to], piece, at - from)
    if text.bytes[from..to].find_bytes(piece) is some(gap) {
      more_room_helps(pieces[1..], text, from + gap + piece.size, at + piece.size, to)
    }
  }

  if text.bytes[from..to].find_bytes(piece) is some(gap) {
    prove appears_at(text, piece, from + gap)
  }
}

proof fn all_appear(pieces: [Text], text: Str, from: Int, to: Int) {
  claim if appear_in_turn(pieces, text, from, to) {
    every piece in pieces { text.contains(piece) }
  }

  decreases pieces.size

  if pieces.size > 0 {
    prove every at in from..to + 1 {
      if appear_in_turn(pieces[1..], text, at + pieces[0].size, to) {
        every piece in pieces[1..] { text.contains(piece) }
      }
    } by {
      all_appear(pieces[1..], text, at + pieces[0].size, to)
    }
  }
}

pub proof fn a_match_has_every_piece(own: Pattern, text: Str) {
  require own.can_spell(text)
  claim every piece in own.pieces() { text.contains(piece) }

  all_appear(own.middle, text, own.start.size, text.size - own.end.size)
  prove appears_at(text, own.start, 0) and appears_at(text, own.end, text.size - own.end.size)
}

pub proof fn characters_add_up(text: [u8], from: Int, middle: Int, to: Int) {
  require 0 <= from <= middle <= to <= text.size
  claim text[from..to].char_count()
    == text[from..middle].char_count() + text[middle..to].char_count()
  decreases to

  if middle < to { characters_add_up(text, from, middle, to - 1) }
}

proof fn pieces_take_room(pieces: [Text], text: Str, from: Int, to: Int) {
  require 0 <= from, to <= text.size, appear_in_turn(pieces, text, from, to)
  claim from <= to and pieces.sum(piece => piece.char_count()) <= text.bytes[from..to].char_count()
  decreases pieces.size

  if pieces.size > 0 {
    prove every at in from..to + 1 {
      if appears_at(text, pieces[0], at)
          and appear_in_turn(pieces[1..], text, at + pieces[0].size, to) {
        pieces.sum(piece => piece.char_count()) <= text.bytes[from..to].char_count()
      }
    } by {
      pieces_take_room(pieces[1..], text, at + pieces[0].size, to)
      characters_add_up(text, from, at, to)
      characters_add_up(text, at, at + pieces[0].size, to)
      prove text.bytes[at..at + pieces[0].size] == pieces[0].bytes
    }
  }
}

pub proof fn a_match_has_as_many_characters(own: Pattern, text: Str) {
  require own.can_spell(text)
  claim own.pieces().sum(piece => piece.char_count()) <= text.char_count()

  to = text.size - own.end.size
  pieces_take_room(own.middle, text, own.start.size, to)
  characters_add_up(text, 0, own.start.size, text.size)
  characters_add_up(text, own.start.size, to, text.size)
  prove text.bytes[0..own.start.size] == own.start.bytes
    and text.bytes[to..text.size] == own.end.bytes
}
