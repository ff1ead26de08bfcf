import unicode
import ./samples
import ./suite { Suite }

fn parse_line(text: Str) -> Entry { parse(1, text, fleet.parse(samples.machines), []) }

test "every part of a line is read" {
  text = "crbug.com/12 Bug(ann) https://bugs.example/?id=3 [ Mac Win Release ] fast/dom/ [ Skip ]"
  expect samples.entries("# top\n\n{text}  # why\n") == [
    Entry {
      line: 3,
      path: entry_path.parse("fast/dom"),
      has_condition: true,
      machines: BitSet.of([0, 2]),
      expectation: :skip,
    },
  ]
}

test "an entry with no condition matches every machine" {
  entry = parse_line(each("a.html [ Pass ]", "b/1\ta.html\t[Pass]"))
  expect entry.path.text == "a.html"
    and entry.machines == BitSet.of([0, 1, 2, 3])
    and not entry.has_condition
}

expect parse_line("[Win] a.html?x=[1] [Skip]").path.text == "a.html?x=[1]"

test "a line of the wrong shape is refused" {
  text = each(
    "a.html",
    "[ Skip ]",
    "[ Mac ] [ Skip ]",
    "[Mac] [Skip]",
    "[ Mac a.html [ Skip ]",
    "a.html [ Skip",
    "a.html [ Skip ] more",
    "[ Mac ] [ Debug ] a.html [ Skip ]",
  )
  expect parse_line(text) fails Invalid { reason: "expected BUG... [ TAG... ] PATH [ RESULT... ]" }
}

test "a mistyped word is refused" {
  expect parse_line("Mac a.html [ Skip ]") fails Invalid {
    reason: "'Mac' comes before the path, and isn't a bug",
  }

  expect parse_line("fast/a.html fast/b.html [ Skip ]") fails Invalid { .. }
  expect parse_line("[ Mca ] a.html [ Skip ]") fails Invalid {
    reason: "unknown tag or group 'Mca'",
  }

  expect parse_line("a.html [ Fail ]") fails Invalid {
    reason: "'Fail' isn't Pass, Failure, ImageOnlyFailure, Timeout, Crash, Slow, RetryOnFailure, "
      + "Skip or WontFix",
  }

  expect parse_line("a.html [ ]") fails Invalid { reason: "the list of results is empty" }
}

test "a bug begins with an ASCII letter or digit" {
  word = each("*/2", "é/2", "_b/2", "-b/2", "(b/2", "/2", "://x")
  expect parse_line("b/1 {word} a.html [ Skip ]") fails Invalid {
    reason: "'{word}' comes before the path, and isn't a bug",
  }
}

test "a bug has only the characters that a path may have" {
  word = each("b\u{200b}/1", "b/1\u{200b}#b/2", "https://b/\u{200b}", "Bug(\u{200b})")
  expect parse_line("{word} a.html [ Skip ]") fails Invalid {
    reason: "the bug has a character that can't be seen, U+200B",
  }

  expect parse_line("Bug(می\u{200c}روم) Bug(❤\u{fe0f}\u{200d}🔥) a.html [ Skip ]").path.text
    == "a.html"
}

// A slip in the path may leave another path, which is then reported as vanished.
test "no slip of one character changes a line's machines or results, or hides it" {
  builders = fleet.parse(samples.machines)
  text = each(
    "crbug.com/12 [ Mac Debug ] dom/a.html [ Failure Timeout ]",
    "https://bugs.example/3 [ Win ] dom/* [ Skip ]",
    "Bug(ann) [Linux] a.html?x=[1] [Pass Crash]",
    "dom/a.html [ Crash ]",
  )
  meant = parse(1, text, builders, [])
  for at in 0..=text.size {
    for typed in ["", " ", "\t", "\r", "\u{a0}", "[", "]", "#", "/", "*", ",", "x", "1"] {
      for rest in [text[at..], text[min(at + 1, text.size)..]] {
        slipped = "{text[..at]}{typed}{rest}"
        entries = parse_all("# top\n{slipped}\n", builders, []) catch e {
          expect e.mistakes is [lines.Mistake { line: 2, .. }]
          continue
        }

        if slipped.starts_with("#") { continue }
        expect entries.map(entry => (slipped, entry.machines, entry.expectation))
          == [(slipped, meant.machines, meant.expectation)]
      }
    }
  }
}

// Nothing at all, and each control, space, joiner, filler, selector and tag that a line can have.
fn unseen_texts() -> List<Text> {
  var texts: List<Text> = ["", "\u{2800}", "\u{e0001}", "\u{e0100}", "\u{200d} \u{a0}"]
  for code in 0..0x10000 {
    char = Char.of(u32(code)) else continue
    is_unseen = code < 0x20 or 0x7f <= code < 0xa0 or char.is_space()
    if char != '\n' and (is_unseen or unicode.is_default_ignorable(char)) { texts.push("{char}") }
  }

  texts
}

test "a commented-out entry covers no test, whatever unseen text comes before the mark" {
  builders = fleet.parse(samples.machines)
  tests = inventory.parse("dom/a.html\ntop.html\n")
  mark = each("#", "//", ";") + each("", " ")
  bugs = each("", "crbug.com/1 ", "https://crbug.com/1#c3 b/2 ", "Bug(ann) ")
  for unseen in unseen_texts() {
    for rest in ["dom", "[ Mac ] dom/a.html", "[Mac] top.html", "*", "*.html", "./dom/*"] {
      line = "{unseen}{mark}{bugs}{rest} [ Skip ]"
      entries = parse_all("# top\n{line}\n", builders, tests) catch e {
        expect e.mistakes is [lines.Mistake { line: 2, .. }]
        continue
      }

      cohorts = Suite(entries, tests, builders.machines).cohorts
      expect (line, cohorts.all(cohort => cohort.entries.is_empty())) == (line, true)
    }
  }
}
