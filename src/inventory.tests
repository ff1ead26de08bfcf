// Compares the inventory's rules with slow models on generated paths. The models are written from
// README.md and call none of the program's code.

// In byte order, some of these come between `f` and `f/f`, and some between `f` and `f?`.
table Name | text: Str {
  plain    | "f"
  dashed   | "f-x"
  longer   | "f0"
}

table Variant | text: Str {
  absent      | ""
  empty       | "?"
  plain       | "?p"
  slashed     | "?p/f"
}

type Names = List<Name> where 1 <= it.size <= 3
data DrawnPath { names: Names, variant: Variant }

fn DrawnPath.text(self) -> Text { @names.map(name => name.text).join("/") + @variant.text }

fn DrawnPath.is_folder_of(self, other: DrawnPath) -> Bool {
  @variant == :absent and @names.size < other.names.size and other.names.starts_with(@names)
}

table Spelling | before: Str | after: Str | is_read: Bool {
  plain        | ""          | ""         | true
  dotted       | "./"        | " # why"   | true
  comment      | "# "        | ""         | false
  absolute     | "/"         | ""         | false
}

type Listed = List<(DrawnPath, Spelling)> where it.size <= 8

test "exactly the lines that are folders or are mistyped are refused, in order" (listed: Listed) {
  paths = listed.filter(((_, spelling)) => spelling.is_read).map(((path, _)) => copy path)
  var text = "", mistakes = List<Mistake>()
  for at, (path, spelling) in listed {
    text.add("{spelling.before}{path.text()}{spelling.after}\n")
    if spelling == :absolute {
      reason = "'/{path.text()}' isn't a plain relative path, such as fast/dom/a.html"
      mistakes.push(Mistake { line: at + 1, reason })
    } else if spelling.is_read and paths.any(other => path.is_folder_of(other)) {
      mistakes.push(Mistake { line: at + 1, reason: "'{path.text()}' is a folder, not a test" })
    }
  }

  tests = parse(text) catch e {
    expect e.mistakes == mistakes
    return
  }

  expect mistakes == []
  expect tests == Set.of(paths.map(path => path.text())).keys().sorted()
}
