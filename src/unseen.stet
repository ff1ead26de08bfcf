// Characters that can't be seen. With one of these, a path would look like a test's and not match
// it, and a comment's mark would look as if it began its word.
import unicode
import ./lines { Invalid }

// The two joiners are allowed, because Persian words and emoji are spelled with them.
pub fn first_in(text: Str) -> Char? {
  text.chars.first_where(
    char => not unicode.is_printable(char) and char is not '\u{200c}' | '\u{200d}'
  )
}

// Returns a word's first character if it takes no room. That includes a joiner or a variation
// selector, since there it has nothing to join.
pub fn at_start_of(word: Str) -> Char? {
  first = try word.chars.first()
  if unicode.is_default_ignorable(first) { first } else { none }
}

// The character is named by its code, since a quotation would seem to have nothing wrong with it.
pub fn refusal(what: Str, char: Char) -> Invalid {
  code = Int(char).hex(4).upper_ascii()
  Invalid { reason: "the {what} has a character that can't be seen, U+{code}" }
}
