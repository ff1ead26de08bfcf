// What the three input files have in common: comments, blank lines, and how mistakes are reported.
import ./positions { is_rising }

// Why one line was refused.
pub data Invalid { reason: Text }

// `line` is none for a mistake in the file as a whole.
pub data Mistake { line: Int?, reason: Text }
pub data InvalidFile { mistakes: List<Mistake> }

// Returns a file's text, or refuses the first line that isn't UTF-8.
pub fn decode(contents: [u8]) -> Str {
  claim if succeeds { result.bytes == contents }

  if contents.utf8() is some(text) { return text }

  index = contents.split('\n').list().find_where(line => line.utf8() is none)
    else panic("good lines make a good file")
  fail InvalidFile { mistakes: [Mistake { line: index + 1, reason: "it isn't UTF-8 text" }] }
}

// Whether the line is blank, or has only a comment.
pub spec fn says_nothing(line: Str) -> Bool {
  every at, byte in line.bytes {
    byte.is_space() or any start in 0..at + 1 { begins_comment(line, start) }
  }
}

// Only a # that begins a word begins a comment, since a test's name may have one in it.
spec fn begins_comment(line: Str, at: Int) -> Bool {
  0 <= at < line.size and line[at] == '#' and (at == 0 or line[at - 1].is_space())
}

spec fn is_refused<T: Exact>(
  number: Int,
  line: Str,
  parse: fn(Int, Str) -> T fails Invalid,
) -> Bool {
  has_stray_break(line) or (not says_nothing(line) and parse(number, content_of(line)) fails _)
}

// The positions, in order, of those of the first `count` lines that say something.
spec fn with_content(all: [Str], count: Int) -> [Int] {
  require 0 <= count <= all.size
  claim every at: Int {
    result.has(at) == (0 <= at < count and not says_nothing(all[at]))
  }

  claim every at in result { 0 <= at < count }
  claim is_rising(result)

  if count == 0 { return [] }
  with_content(all, count - 1) + if says_nothing(all[count - 1]) { [] } else { [count - 1] }
}

// Passes each line that says something to `parse`, with its number, and returns the results.
pub fn parse_each<T: Owned>(text: Str, parse: fn(Int, Str) -> T fails Invalid) -> List<T> {
  (items, mistakes) = try_each(text, parse)
  if not mistakes.is_empty() { fail InvalidFile { mistakes } }
  items
}

// Like `parse_each`, but returns the mistakes beside what was read, for a caller that may find
// more. It goes on after a line is refused, so that one run shows all of a file's mistakes.
pub fn try_each<T: Owned>(
  text: Str,
  parse: fn(Int, Str) -> T fails Invalid,
) -> (List<T>, List<Mistake>) {
  var items = List<T>(), mistakes = List<Mistake>()
  all = text.lines()
  for index, line in all {
    invariant every mistake in mistakes {
      mistake.line is some(number)
        and 1 <= number <= index
        and is_refused(number, all[number - 1], parse)
    }

    invariant every done in 0..index {
      if is_refused(done + 1, all[done], parse) {
        any mistake in mistakes { mistake.line == done + 1 }
      }
    }

    invariant if mistakes.is_empty() { items.size == with_content(all, index).size }
    invariant if mistakes.is_empty() {
      every at, done in with_content(all, index) {
        parse(done + 1, content_of(all[done])) returns item and identical(item, items[at])
      }
    }

    if has_stray_break(line) {
      mistakes.push(Mistake { line: index + 1, reason: stray_break_reason })
      continue
    }

    content = content_of(line)
    if content.is_empty() { continue }
    item = parse(index + 1, content) catch e {
      mistakes.push(Mistake { line: index + 1, reason: e.reason })
      continue
    }

    items.push(item)
  }

  (items, mistakes)
}

// Refuses the file if it has any mistakes, and puts them in the order of their lines.
pub fn refuse_any(mistakes: [Mistake]) {
  if mistakes.is_empty() { return }
  fail InvalidFile { mistakes: mistakes.sorted_by(mistake => mistake.line else 0) }
}

const stray_break_reason = "a line has to end with LF or CR LF, but this has another line break"

// Some programs end a line at these and others don't. So a comment could hide the lines after one,
// and if they were taken as line endings, `sed` would delete the wrong lines by our numbers.
pub fn has_stray_break(line: Str) -> Bool {
  line.has('\r')
    or line.contains("\u{85}")
    or line.contains("\u{2028}")
    or line.contains("\u{2029}")
}

pub fn content_of(line: Str) -> Str {
  claim result.is_empty() == says_nothing(line)

  without_comment(line).trim()
}

fn without_comment(line: Str) -> Str {
  claim line.starts_with(result) and (result == line or begins_comment(line, result.size))
  claim every at in 0..result.size { not begins_comment(line, at) }

  for at, byte in line.bytes {
    if byte == '#' and (at == 0 or line[at - 1].is_space()) { return line[..at] }
  }

  line
}

expect without_comment("a.html # why") == "a.html "
expect without_comment("a.html#part") == "a.html#part"

test "every refused line is reported, and blank lines and comments are counted" {
  expect parse_each("# top\r\nbad\r\n\r\ngood\r\n bad # again", (_, line) => {
    if line != "good" { fail Invalid { reason: line } }
  }) fails InvalidFile {
    mistakes: [Mistake { line: 2, reason: "bad" }, Mistake { line: 5, reason: "bad" }],
  }
}

test "a line break other than LF or CR LF is refused, even in a comment" {
  stray = each("\r", "\u{85}", "\u{2028}", "\u{2029}")
  line = each("# c{stray}a", "a # c{stray}b", "a{stray}b", "{stray}a", "a{stray}", stray)
  expect parse_each("good\r\n{line}\r\ngood\n", (_, _) => {}) fails InvalidFile {
    mistakes: [Mistake { line: 2, .. }],
  }
}
