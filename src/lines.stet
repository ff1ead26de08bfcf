// What the three input files have in common: comments, blank lines, and how mistakes are reported.

// Why one line was refused.
pub data Invalid { reason: Text }

// `line` is none for a mistake in the file as a whole.
pub data Mistake { line: Int?, reason: Text }
pub data InvalidFile { mistakes: List<Mistake> }

// Passes each line that says something to `parse`, with its number. It goes on after a line is
// refused, so that one run shows all of a file's mistakes.
pub fn parse_each(text: Str, parse: fn(Int, Str) fails Invalid) {
  var mistakes = List<Mistake>()
  for index, line in text.lines() {
    if has_stray_break(line) {
      mistakes.push(Mistake { line: index + 1, reason: stray_break_reason })
      continue
    }

    content = without_comment(line).trim()
    if content.is_empty() { continue }
    parse(index + 1, content) catch e {
      mistakes.push(Mistake { line: index + 1, reason: e.reason })
    }
  }

  if not mistakes.is_empty() { fail InvalidFile { mistakes } }
}

const stray_break_reason = "a line has to end with LF or CR LF, but this has another line break"

// Some programs end a line at these and others don't. So a comment could hide the lines after one,
// and if they were taken as line endings, `sed` would delete the wrong lines by our numbers.
fn has_stray_break(line: Str) -> Bool {
  line.has('\r')
    or line.contains("\u{85}")
    or line.contains("\u{2028}")
    or line.contains("\u{2029}")
}

// Only a # that begins a word begins a comment, since a test's name may have one in it.
fn without_comment(line: Str) -> Str {
  for at, byte in line.bytes {
    if byte == '#' and (at == 0 or line[at - 1].is_space()) { return line[..at] }
  }

  line
}

expect without_comment("a.html # why") == "a.html "
expect without_comment("a.html#part") == "a.html#part"

test "every refused line is reported, and blank lines and comments are counted" {
  expect parse_each("# top\r\nbad\r\n\r\ngood\r\n bad # again", (_, line) => {
    if line != "good" { fail Invalid { reason: line } }
  }) fails InvalidFile {
    mistakes: [Mistake { line: 2, reason: "bad" }, Mistake { line: 5, reason: "bad" }],
  }
}

test "a line break other than LF or CR LF is refused, even in a comment" {
  stray = each("\r", "\u{85}", "\u{2028}", "\u{2029}")
  line = each("# c{stray}a", "a # c{stray}b", "a{stray}b", "{stray}a", "a{stray}", stray)
  expect parse_each("good\r\n{line}\r\ngood\n", (_, _) => {}) fails InvalidFile {
    mistakes: [Mistake { line: 2, .. }],
  }
}
