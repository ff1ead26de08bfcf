// Puts mistakes into generated files, and expects the command to refuse just the lines with them.
import server/scenarios { CommandResult }
import ../drawn_fleets { DrawnFleet, Pick }
import ../drawn_lists { DrawnEntries, listing }
import ../main { File, Files, files_of, sound }

with scenarios

// Each of these replaces a part that every entry has.
table Typo      | was: Str | now: Str {
  lost_opening  | "["      | ""
  lost_closing  | "]"      | ""
  unknown_word  | "["      | "[ Fail "
  extra_list    | "]"      | "] [ Skip ]"
  stray_word    | "]"      | "] oops"
  early_comment | "]"      | " # ]"
  lone_return   | "]"      | "] # why\r"
  hidden_entry  | "]"      | "] # why\u{2028}"
}

type Typos = List<Typo?> where it.size <= 7

test "exactly the mistyped lines are named, and nothing is audited" (
  fleet: DrawnFleet,
  drawn: DrawnEntries,
  typos: Typos,
) {
  var list = listing(fleet, drawn), mistyped = List<Text>()
  for at, line in copy list.entries {
    some(some(typo)) = typos.get(at) else continue
    list.text[line.number - 1] = list.text[line.number - 1].replace(typo.was, typo.now) + " "
    mistyped.push("list:{line.number}")
  }

  if mistyped.is_empty() { return }
  result = files_of(fleet, list).run()
  expect result.exit_code == 2 and result.stdout == ""
  expect result.stderr.lines().map(line => "{line.cut_text(": ").0}") == mistyped
}

// Controls, spaces other than ASCII's, and marks that take no room.
const unseen_chars = "\u{0}\u{8}\u{1b}\u{1f}\u{7f}\u{9b}\u{a0}\u{ad}\u{2003}\u{200b}\u{200e}"
  + "\u{202e}\u{202f}\u{2060}\u{3000}\u{feff}\u{e0001}"

test "an unseen character anywhere in a file changes nothing, or its line is refused" (
  fleet: DrawnFleet,
  drawn: DrawnEntries,
  is_in_inventory: Bool,
  char_pick: Pick,
  place_pick: u16,
) {
  choices = unseen_chars.char_list()
  unseen = choices[Int(char_pick) % choices.size]
  file = if is_in_inventory { File.tests } else { File.list }
  files = files_of(fleet, listing(fleet, drawn))
  text = files.text_of(file)
  at = Int(place_pick) % (text.size + 1)
  result = files.run_with(file, "{text[..at]}{unseen}{text[at..]}")
  if result == files.run() { return }
  expect result.exit_code == 2 and result.stdout == ""
  expect result.stderr.lines().map(line => "{line.cut_text(": ").0}")
    == ["{file.name}:{text[..at].count("\n") + 1}"]
}

// Each is a path if the inventory has it, and otherwise a bug.
const bug_like: List<Text> = ["css/2", "css/20", "css/2/1", "b/1", "Bug(x)", "u?at=http://x"]

// What may follow one of those in a test's path, and whether it's still a word or a folder there.
table Ending | text: Str | keeps_it_whole: Bool {
  nothing    | ""        | true
  folder     | "/x"      | true
  space      | " a.html" | true
  extension  | ".html"   | false
  dash       | "-1/x"    | false
  variant    | "?v"      | false
}

type Named = List<(Pick, Ending)> where it.size <= 5

test "a word before the path is refused exactly when it names tests, or begins one's name" (
  drawn: Named,
  word_pick: Pick,
) {
  word = bug_like[Int(word_pick) % bug_like.size]
  named = drawn.map(((pick, ending)) => (bug_like[Int(pick) % bug_like.size], ending))
  is_path = named.any(((start, ending)) => {
    if start != word { return word == "css/2" and start == "css/2/1" }

    // A variant's slashes don't make folders.
    ending.keeps_it_whole and not (ending == :folder and word.has('?'))
  })

  // A folder can't be listed, but the tests in it still make it one.
  listed = named.map(((start, ending)) => "{start}{ending.text}")
  paths =
    listed.filter(path => path.has('?') or not listed.any(other => other.starts_with("{path}/")))
  files = Files { ..sound, tests: "a.html\n{paths.join("\n")}" }
  for before in [word, "./{word}", "crbug.com/1 {word}", "{word} crbug.com/1 [ Mac ]"] {
    is_refused = is_path or before.starts_with("./")  // No bug begins with a dot.
    result = files.run_with(:list, "{before} a.html [ Failure ]\n")
    expect result.exit_code == if is_refused { 2 } else { 0 }
    expect result.stderr.starts_with("list:1: ") == is_refused
  }
}

// Latin-1, a stray continuation, cut-off characters, an overlong LF, a surrogate, a code point
// that's too large, and UTF-16's byte-order mark.
const bad_bytes: List<List<u8>> = [
  [0xe9],
  [0x80],
  [0xc3],
  [0xf0, 0x9f, 0x94],
  [0xc0, 0x8a],
  [0xed, 0xa0, 0x80],
  [0xf4, 0x90, 0x80, 0x80],
  [0xff, 0xfe],
]

test "bad bytes anywhere in any file are refused at the line that has the first" (
  fleet: DrawnFleet,
  drawn: DrawnEntries,
  file: File,
  bytes_pick: Pick,
  place_picks: (u16, u16),
) {
  bad = bad_bytes[Int(bytes_pick) % bad_bytes.size]
  files = files_of(fleet, listing(fleet, drawn))
  text = files.text_of(file)
  first = Int(place_picks.0) % (text.size + 1)
  second = first + Int(place_picks.1) % (text.size - first + 1)
  damaged =
    concat(["\u{feff}# é字🔥\n", text[..first], bad, text[first..second], bad, text[second..]])

  line = text[..first].count("\n") + 2
  expect files.run_with(file, damaged)
    == CommandResult { exit_code: 2, stderr: "{file.name}:{line}: it isn't UTF-8 text\n" }
}
