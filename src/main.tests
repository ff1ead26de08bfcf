// These tests run the real main on a simulated machine.
import server/scenarios { CommandResult, run_command }
import ./drawn_fleets { DrawnFleet }
import ./drawn_lists { Listing }
import ./samples

with scenarios

// The command's three files. Each has its field's name on the simulated disk.
pub data Files { list: Text, tests: Text, machines: Text }
pub type File = list | tests | machines

pub const sound = Files {
  list: "a.html [ Failure ]\n[ Mac ] b.html [ Skip ]\n",
  tests: "a.html\nb.html\n",
  machines: samples.machines,
}

pub const mac_and_win = "dimension os = Mac Win\nmachine mac = Mac\nmachine win = Win\n"

const command = "list --tests tests --machines machines"

fn run_tool(arguments: Str, list: [u8], tests: [u8], machines: [u8]) -> CommandResult {
  var result = CommandResult {}
  files = [("list", list), ("tests", tests), ("machines", machines)]
  scenarios.run(main, autostart: false, files: files, () => { result = run_command(arguments) })
  result
}

pub fn Files.run(self, options: Str = "") -> CommandResult {
  run_tool(command + options, @list, @tests, @machines)
}

// Runs it with other contents in one file, which needn't be text.
pub fn Files.run_with(self, file: File, contents: [u8]) -> CommandResult {
  match file {
    :list => run_tool(command, contents, @tests, @machines)
    :tests => run_tool(command, @list, contents, @machines)
    :machines => run_tool(command, @list, @tests, contents)
  }
}

pub fn Files.text_of(self, file: File) -> Text {
  match file {
    :list => @list
    :tests => @tests
    :machines => @machines
  }
}

// `paths` are the inventory's, separated by spaces.
pub fn run_on_mac_and_win(paths: Str, entries: [Str], options: Str = "") -> CommandResult {
  Files { list: entries.join("\n"), tests: paths.replace(" ", "\n"), machines: mac_and_win }.run(
    options
  )
}

pub fn files_of(fleet: DrawnFleet, list: Listing) -> Files {
  Files {
    list: list.text.map(line => "{line}\n").join(""),
    tests: "# All tests\n\n{drawn_lists.tests.reversed().join("\r\n")}\n./top\n",
    machines: fleet.text(),
  }
}

test "a sound list exits with 0" {
  expect sound.run()
    == CommandResult { stdout: "Checked 2 entries, 2 tests and 4 machines: no problems.\n" }
}

test "any finding makes the exit code 1" {
  list = each(
    "gone.html [ Failure ]",
    "a.html [ Pass ]",
    "a.html [ Crash ]\na.html [ Skip ]",
    "[ Posix ] a.html [ Skip ]\n[ Win ] a.html [ Skip ]",
  )
  result = sound.run_with(:list, list)
  expect result.exit_code == 1 and result.stdout.lines().size == 2 and result.stderr == ""
}

test "deliberate skips are listed on request, and aren't problems" {
  expect Files { ..sound, list: "a.html [ Skip ]" }.run(" --all-skips") == CommandResult {
    stdout: "list:1: skipped: a.html is skipped on every machine, by line 1\n"
      + "Checked 1 entry, 2 tests and 4 machines: no problems.\n",
  }
}

test "input that can't be used is refused, with its place" {
  expect run_tool("list --tests gone --machines machines", sound.list, sound.tests, sound.machines)
    == CommandResult { exit_code: 2, stderr: "gone: no such file or folder\n" }

  // Each mistake is added to the last, and hides those in the files that are read later.
  var files = copy sound
  files.list = "[ Mca ] a.html [ Skip ]\nb.html [ Skip ]\nb.html [ ]\n"
  expect files.run() == CommandResult {
    exit_code: 2,
    stderr: "list:1: unknown tag or group 'Mca'\nlist:3: the list of results is empty\n",
  }

  files.machines = ""
  expect files.run() == CommandResult { exit_code: 2, stderr: "machines: no machine is declared\n" }

  files.machines = "group G = \u{1b}Mac\n"
  expect files.run()
    == CommandResult { exit_code: 2, stderr: "machines:1: unknown tag or group '\u{fffd}Mac'\n" }

  files.tests = "a.html\n/b.html\n"
  expect files.run() == CommandResult {
    exit_code: 2,
    stderr: "tests:2: '/b.html' isn't a plain relative path, such as fast/dom/a.html\n",
  }

  files.tests = "a.html\n/\u{1b}b.html\n"
  expect files.run() == CommandResult {
    exit_code: 2,
    stderr: "tests:2: the path has a character that can't be seen, U+001B\n",
  }
}

test "a comment can't hide the lines after a lone carriage return" {
  (file, text, line) = each(
    (File.list, "# c\rdom/a.html [ Failure ]\rdom/a.html [ Crash ]\r", 1),
    (File.tests, "a.html\n# c\rb.html\n", 2),
    (File.machines, "{samples.machines} # c\rmachine old = Win7 Debug\n", 9),
  )
  expect sound.run_with(file, text) == CommandResult {
    exit_code: 2,
    stderr: "{file.name}:{line}: a line has to end with LF or CR LF, "
      + "but this has another line break\n",
  }
}

test "a file that isn't UTF-8 is refused at its first such line" {
  file = each(File.all)
  latin_e: [u8] = [0xe9]
  text = concat(["# café\r\n# caf", latin_e, "\n\n# r", latin_e, "sum", latin_e])
  expect sound.run_with(file, text)
    == CommandResult { exit_code: 2, stderr: "{file.name}:2: it isn't UTF-8 text\n" }
}

test "a character that can't be seen doesn't make a path into another" {
  (file, text, code) = each(
    (File.tests, "b.html\n\u{feff}a.html\n", "FEFF"),  // Two files were joined by cat.
    (File.tests, "# From find -print0\nb.html\u{0}a.html\u{0}", "0000"),
    (File.tests, "b.html\na.html\treftest\n", "0009"),
    (File.list, "b.html [ Crash ]\na.html\u{a0}[ Failure ]\n", "00A0"),
    (File.list, "b.html [ Crash ]\na.\u{200b}html [ Failure ]\n", "200B"),
  )
  expect sound.run_with(file, text) == CommandResult {
    exit_code: 2,
    stderr: "{file.name}:2: the path has a character that can't be seen, U+{code}\n",
  }
}

test "the start of a test's path isn't taken for a bug" {
  files = Files {
    list: "css/ [ Failure ]\ncss/2 a.html [ Pass ]\n",
    tests: "a.html\ncss/2 a.html\ncss/b.html\n",
    machines: samples.machines,
  }

  expect files.run() == CommandResult {
    exit_code: 2,
    stderr: "list:2: 'css/2' can't be a bug, since a test's path begins with it\n",
  }
}

test "an unseen character doesn't bring a commented-out entry to life" {
  (unseen, code) =
    each(("\u{a0}", "00A0"), ("\u{200b}", "200B"), ("\u{200d}", "200D"), ("\u{feff}", "FEFF"))
  expect run_on_mac_and_win("dom/a.html", [
    "crbug.com/2 dom/a.html [ Failure ]",
    "{unseen}#{each("", "https://")}crbug.com/1 dom/a.html [ Failure ]",
  ])
    == CommandResult {
      exit_code: 2,
      stderr: "list:2: the bug has a character that can't be seen, U+{code}\n",
    }
}

test "another language's comment mark isn't taken for the start of a bug" {
  word = each("//crbug.com/1", ";crbug.com/1")
  expect run_on_mac_and_win("dom/a.html", [
    "[ Mac ] dom [ Skip ]",
    "[ Win ] dom [ Skip ]",
    "{word} dom [ Skip ]",
  ])
    == CommandResult {
      exit_code: 2,
      stderr: "list:3: '{word}' comes before the path, and isn't a bug\n",
    }
}

test "a bug may have a # or an accent in it, and may begin with a digit" {
  expect run_on_mac_and_win("dom/a.html", [
    "\u{feff}#crbug.com/1 dom/a.html [ Crash ]",
    "\t#crbug.com/1 dom [ Skip ]",
    "https://crbug.com/1#c3 Bug(é) dom/a.html [ Failure ]",
    "  b/7 2024/8 rdar://9 [ Mac ] dom/a.html [ Failure ]",
  ])
    == CommandResult {
      exit_code: 1,
      stdout: "list:4: redundant: dom/a.html [ Failure ] repeats line 3\n"
        + "Checked 2 entries, 1 test and 2 machines: "
        + "0 conflicts, 0 vanished, 1 redundant, 0 never run.\n",
    }
}

test "a condition with no tag doesn't disable a folder in silence" {
  expect run_on_mac_and_win("css/a.html dom/a.html", [
    "[ Mac ] css [ Skip ]",
    "{each("", "crbug.com/1 ")}{each("[ ]", "[]")} dom [ {each("Skip", "Failure")} ]",
  ]) == CommandResult { exit_code: 2, stderr: "list:2: the condition has no tag\n" }
}

test "a test that's spelled as a folder is refused" {
  expect run_on_mac_and_win("dom/a.html dom/a.html?x=1", [
    "{each("", "./")}dom/a.html{each("/*", "/")} [ Failure ]",
    "dom/a.html [ Failure ]",
  ]) == CommandResult { exit_code: 2, stderr: "list:1: 'dom/a.html' is a test, not a folder\n" }
}

test "a closing slash on a pattern, a variant or a file with only variants isn't refused" {
  expect run_on_mac_and_win("dom/a.html dom/a.html?p=x dom/v.html?x=1", [
    "dom/v.html/* [ Failure ]",
    "*/a.html/ [ Crash ]",
    "dom/a.html?p=x/ [ Timeout ]",
    "dom/ [ Slow ]",
  ])
    == CommandResult {
      exit_code: 1,
      stdout: "list:1: vanished: no test is at or under dom/v.html, "
        + "but it has variants, such as dom/v.html?x=1\n"
        + "list:2: vanished: no test matches */a.html/*\n"
        + "list:3: vanished: no test is at or under dom/a.html?p=x/\n"
        + "Checked 4 entries, 3 tests and 2 machines: "
        + "0 conflicts, 3 vanished, 0 redundant, 0 never run.\n",
    }

  // That holds even where the inventory has a test of the same name.
  expect run_on_mac_and_win("a?p=x/ s*r/* t*", ["a?p=x/ [ Slow ]", "s*r/ [ Slow ]", "t*/ [ Slow ]"])
    == CommandResult {
      exit_code: 1,
      stdout: "list:3: vanished: no test matches t*/*\n"
        + "Checked 3 entries, 3 tests and 2 machines: "
        + "0 conflicts, 1 vanished, 0 redundant, 0 never run.\n",
    }
}

test "a malformed folder is quoted as it was written" {
  written = each("dom//*", "/*", "dom//", "./")
  expect run_on_mac_and_win("dom/a.html", ["dom/ [ Slow ]", "{written} [ Failure ]"])
    == CommandResult {
      exit_code: 2,
      stderr: "list:2: '{written}' isn't a plain relative path, such as fast/dom/a.html\n",
    }
}

test "a skip that makes a test's disabling deliberate isn't redundant" {
  expect run_on_mac_and_win(
    "f/a.html f/b.html f/c.html",
    [
      "[ Mac ] f/ [ Skip ]",
      "[ Win ] f/ [ Skip ]",
      "f/a.html [ Skip ]",
      "[ Mac ] f/b.html [ Failure ]",
      "[ Win ] f/c.html [ Failure ]",
    ],
    " --all-skips",
  )
    == CommandResult {
      stdout: "list:3: skipped: f/a.html is skipped on every machine, by line 3\n"
        + "Checked 5 entries, 3 tests and 2 machines: no problems.\n",
    }
}

test "separate skips are redundant if a deliberate one covers all their tests" {
  expect run_on_mac_and_win("f/a.html", [
    "[ Mac ] f/ [ Skip ]",
    "[ Win ] f/ [ Skip ]",
    "f/a.html [ Skip ]",
  ])
    == CommandResult {
      exit_code: 1,
      stdout: "list:1: redundant: f [ Skip ] is overridden by line 3\n"
        + "list:2: redundant: f [ Skip ] is overridden by line 3\n"
        + "Checked 3 entries, 1 test and 2 machines: "
        + "0 conflicts, 0 vanished, 2 redundant, 0 never run.\n",
    }
}

test "of several deliberate skips, the most general one stays, or else the first" {
  expect run_on_mac_and_win("f/a.html f/b.html f/c.html g/a.html", [
    "[ Mac ] f/ [ Skip ]",
    "[ Win ] f/ [ Skip ]",
    "f/a.html [ Skip ]",
    "[ Mac ] f/b.html [ Failure ]",
    "[ Win ] f/c.html [ Failure ]",
    "f/a.html [ Skip ]",
    "g/ [ Skip ]",
    "g/a.html [ Skip ]",
  ])
    == CommandResult {
      exit_code: 1,
      stdout: "list:6: redundant: f/a.html [ Skip ] repeats line 3\n"
        + "list:8: redundant: g/a.html [ Skip ] repeats line 7\n"
        + "Checked 8 entries, 4 tests and 2 machines: "
        + "0 conflicts, 0 vanished, 2 redundant, 0 never run.\n",
    }
}

test "a folder's skip that's been overridden can't stand in for a deliberate one" {
  expect run_on_mac_and_win("f/x.html f/g/y.html f/g/h/a.html f/g/h/b.html", [
    "f/ [ Skip ]",
    "[ Mac ] f/g/ [ Failure ]",
    "[ Mac ] f/g/h/ [ Skip ]",
    "f/g/h/a.html [ Skip ]",
    "[ Win ] f/g/h/b.html [ Failure ]",
  ]) == CommandResult { stdout: "Checked 5 entries, 4 tests and 2 machines: no problems.\n" }
}

test "an inventory that lists a folder is refused" {
  expect run_on_mac_and_win("f/g/a.html f.html f-x/a.html f", ["f/ [ Failure ]"])
    == CommandResult { exit_code: 2, stderr: "tests:4: 'f' is a folder, not a test\n" }

  // This is what `find .` prints.
  expect run_on_mac_and_win(". ./f ./f/g ./f/g/a.html", ["f/ [ Failure ]"]) == CommandResult {
    exit_code: 2,
    stderr: "tests:1: '.' isn't a plain relative path, such as fast/dom/a.html\n"
      + "tests:2: 'f' is a folder, not a test\n"
      + "tests:3: 'f/g' is a folder, not a test\n",
  }
}

test "a test isn't a folder just because another's name or variant begins with it" {
  expect run_on_mac_and_win("f f.html f-x/a.html v.html?p=a v.html?p=a/b", ["f [ Failure ]"])
    == CommandResult { stdout: "Checked 1 entry, 5 tests and 2 machines: no problems.\n" }
}

test "a vanished file that has variants comes with the first of them" {
  expect run_on_mac_and_win("a.html?x=2 a.html?x=10 a.html.ini b.html5?x=1", [
    "a.html [ Failure ]",
    "b.html [ Failure ]",
    "a.html?x=1 [ Failure ]",
  ])
    == CommandResult {
      exit_code: 1,
      stdout: "list:1: vanished: no test is at or under a.html, "
        + "but it has variants, such as a.html?x=10\n"
        + "list:2: vanished: no test is at or under b.html\n"
        + "list:3: vanished: no test is at or under a.html?x=1\n"
        + "Checked 3 entries, 4 tests and 2 machines: "
        + "0 conflicts, 3 vanished, 0 redundant, 0 never run.\n",
    }
}

test "Slow and RetryOnFailure are part of what's expected, and aren't inherited" {
  expect run_on_mac_and_win("a.html b.html e.html f/c.html f/d.html f/g.html", [
    "a.html [ Slow ]",
    "[ Mac ] a.html [ Slow Pass ]",
    "b.html [ Failure ]",
    "[ Win ] b.html [ RetryOnFailure Slow Crash ImageOnlyFailure ]",
    "f/ [ Failure Slow ]",
    "f/c.html [ Failure ]",
    "f/d.html [ ImageOnlyFailure Slow ]",
    "e.html [ RetryOnFailure ]",
  ])
    == CommandResult {
      exit_code: 1,
      stdout: "list:4: conflict: b.html is [ ImageOnlyFailure Crash Slow RetryOnFailure ] here "
        + "but [ Failure ] on line 3, and both match win (Win)\n"
        + "list:2: redundant: a.html [ Pass Slow ] repeats line 1\n"
        + "Checked 8 entries, 6 tests and 2 machines: "
        + "1 conflict, 0 vanished, 1 redundant, 0 never run.\n",
    }
}

test "a test's own entry wins, and otherwise the path with more characters" {
  expect run_on_mac_and_win(
    "dom/a.html dom/focus.html dom/focus.html?x=1 dom/fold.html dom/form/b.html domain.html",
    [
      "dom* [ Crash ]",
      "dom [ Failure ]",
      "dom/fo* [ Timeout ]",
      "dom/focus.html* [ Failure ]",
      "dom/focus.html [ Timeout ]",
      "dom/form/ [ Timeout ]",
      "*dom/focus.html [ Crash ]",
    ],
  )
    == CommandResult {
      exit_code: 1,
      stdout: "list:6: redundant: dom/form [ Timeout ] repeats line 3\n"
        + "list:7: redundant: *dom/focus.html [ Crash ] is overridden by line 5\n"
        + "Checked 7 entries, 6 tests and 2 machines: "
        + "0 conflicts, 0 vanished, 2 redundant, 0 never run.\n",
    }
}

test "different paths conflict where both decide a test" {
  entries = [
    "dom/* [ Failure ]",
    "*.svg [ Timeout ]",
    "dom/a.svg [ Crash ]",
    "[ Mac ] dom/b.svg [ Crash ]",
    "[ Linux ] *.svg [ Crash ]",
    "css/ [ Pass Failure ]",
  ]
  files = Files {
    list: entries.join("\n"),
    tests: "dom/c.svg\ndom/b.svg\ndom/a.svg\ncss/a.html\n",
    machines: mac_and_win.replace("Mac Win", "Mac Win Linux") + "machine linux = Linux",
  }

  expect files.run() == CommandResult {
    exit_code: 1,
    stdout: "list:2: conflict: *.svg is [ Timeout ] here but dom is [ Failure ] on line 1, "
      + "and both decide dom/b.svg on win (Win) and 1 other machine\n"
      + "list:5: conflict: *.svg is [ Crash ] here but dom is [ Failure ] on line 1, "
      + "and both decide dom/b.svg on linux (Linux)\n"
      + "list:5: conflict: *.svg is [ Crash ] here but [ Timeout ] on line 2, "
      + "and both match linux (Linux)\n"
      + "Checked 6 entries, 4 tests and 3 machines: "
      + "3 conflicts, 0 vanished, 0 redundant, 0 never run.\n",
  }
}

test "a more specific line settles a conflict between paths, and so is needed" {
  expect run_on_mac_and_win("dom/a.html dom/a.svg css/a.svg", [
    "dom/* [ Failure ]",
    "*.svg [ Timeout ]",
    "dom/*.svg [ Failure ]",
  ]) == CommandResult { stdout: "Checked 3 entries, 3 tests and 2 machines: no problems.\n" }
}

test "a pattern that covers nothing has vanished" {
  many_wildcards = "*a".repeat(30) + "*b"
  expect run_on_mac_and_win(
    "dom/a.html virtual/gpu/a.html?x=2 virtual/gpu/a.html?x=10 virtual/gpu/dom/d.html b.html "
      + "c.html?q=1x {"a".repeat(200)}.html",
    [
      "dom/fo* [ Failure ]",
      "virtual/*/a.html [ Failure ]",
      "virtual/*/dom [ Failure ]",
      "virtual/*/css/ [ Failure ]",
      "b.html?* [ Failure ]",
      "c.html?q=*x [ Failure ]",
      "{many_wildcards} [ Failure ]",
      "virtual/*/dom/ [ Timeout ]",
    ],
  )
    == CommandResult {
      exit_code: 1,
      stdout: "list:1: vanished: no test matches dom/fo*\n"
        + "list:2: vanished: no test matches virtual/*/a.html, "
        + "but it has variants, such as virtual/gpu/a.html?x=10\n"
        + "list:3: vanished: no test matches virtual/*/dom\n"
        + "list:4: vanished: no test matches virtual/*/css/*\n"
        + "list:5: vanished: no test matches b.html?*\n"
        + "list:6: vanished: no test is at or under c.html?q=*x\n"
        + "list:7: vanished: no test matches {many_wildcards}\n"
        + "Checked 8 entries, 7 tests and 2 machines: "
        + "0 conflicts, 7 vanished, 0 redundant, 0 never run.\n",
    }
}

test "patterns take part in skips, whatever results are beside them" {
  expect run_on_mac_and_win(
    "media/play.html?webm media/seek.html?mp4 media/seek.html?webm ui/drag-manual.html",
    [
      "crbug.com/1 [ Mac ] media/seek.html?* [ Skip Timeout ]",
      "crbug.com/2 [ Win ] media/*?webm [ WontFix ]",
      "*-manual.html [ WontFix ]",
      "ui/drag-manual.html [ Failure Skip ]",
    ],
    " --all-skips",
  )
    == CommandResult {
      exit_code: 1,
      stdout: "list:4: redundant: ui/drag-manual.html [ Skip ] repeats line 3\n"
        + "list:2: never run: media/seek.html?webm is skipped on every machine, "
        + "by lines 1 and 2\n"
        + "list:4: skipped: ui/drag-manual.html is skipped on every machine, by line 4\n"
        + "Checked 4 entries, 4 tests and 2 machines: "
        + "0 conflicts, 0 vanished, 1 redundant, 1 never run.\n",
    }
}

test "two wildcards in a row are refused, and so is an unknown result beside Skip" {
  expect run_on_mac_and_win("dom/form/a.html", ["dom/fo* [ Slow ]", "dom/**/a.html [ Failure ]"])
    == CommandResult {
      exit_code: 2,
      stderr: "list:2: 'dom/**/a.html' has two wildcards in a row\n",
    }

  expect run_on_mac_and_win("dom/a.html dom/focus.html", [
    "dom/fo* [ Skip Timeout ]",
    "dom/a.html [ Skip Slwo ]",
  ])
    == CommandResult {
      exit_code: 2,
      stderr: "list:2: 'Slwo' isn't Pass, Failure, ImageOnlyFailure, Timeout, Crash, Slow, "
        + "RetryOnFailure, Skip or WontFix\n",
    }
}

const two_teams = "css/a.html css/b.svg dom/a.html dom/b.svg dom/events/click.html domino/a.html"

test "--only reports a folder's findings, and no other's" {
  expect run_on_mac_and_win(
    two_teams,
    [
      "css/a.html [ Failure ]",
      "[ Mac ] css/a.html [ Crash ]",
      "dom/a.html [ Failure ]",
      "[ Win ] dom/a.html [ Timeout ]",
      "css/gone.html [ Failure ]",
      "dom/gone.html [ Failure ]",
      "domino/a.html [ Pass ]",
      "dom/b.svg [ Pass ]",
      "[ Mac ] dom/events [ Skip ]",
      "[ Win ] dom/events/click.html [ Skip ]",
      "[ Mac ] css/b.svg [ Skip ]",
      "[ Win ] css/b.svg [ Skip ]",
    ],
    " --only dom",
  )
    == CommandResult {
      exit_code: 1,
      stdout: "list:4: conflict: dom/a.html is [ Timeout ] here but [ Failure ] on line 3, "
        + "and both match win (Win)\n"
        + "list:6: vanished: no test is at or under dom/gone.html\n"
        + "list:8: redundant: dom/b.svg [ Pass ] repeats the default\n"
        + "list:10: never run: dom/events/click.html is skipped on every machine, "
        + "by lines 9 and 10\n"
        + "Checked 6 entries, 3 tests and 2 machines in dom: 1 conflict, 1 vanished, "
        + "1 redundant, 1 never run.\n",
    }
}

test "another folder's mistakes don't fail the run, and its skips aren't listed" {
  expect run_on_mac_and_win(
    two_teams,
    [
      "css/a.html [ Failure ]",
      "[ Mac ] css/a.html [ Crash ]",
      "css/b.svg [ WontFix ]",
      "dom/events [ Skip ]",
      "[ Win ] dom/a.html [ Slow ]",
      "domino/gone.html [ Crash ]",
    ],
    " --only ./dom/ --all-skips",
  )
    == CommandResult {
      stdout: "list:4: skipped: dom/events/click.html is skipped on every machine, by line 4\n"
        + "Checked 2 entries, 3 tests and 2 machines in dom: no problems.\n",
    }
}

test "an outer folder's entry is one of an inner folder's" {
  expect run_on_mac_and_win(
    "{two_teams} dom/events/key.html",
    [
      "dom [ Failure ]",
      "dom/a.html [ Failure ]",
      "[ Mac ] dom/events/click.html [ Failure ]",
      "dom/gone.html [ Crash ]",
    ],
    " --only dom/events/*",
  )
    == CommandResult {
      exit_code: 1,
      stdout: "list:3: redundant: dom/events/click.html [ Failure ] repeats line 1\n"
        + "Checked 2 entries, 2 tests and 2 machines in dom/events: 0 conflicts, 0 vanished, "
        + "1 redundant, 0 never run.\n",
    }
}

test "a conflict between paths names the folder's first test" {
  expect run_on_mac_and_win(
    two_teams,
    ["*.svg [ Timeout ]", "*/b.s* [ Crash ]", "css [ Failure ]", "[ Mac ] dom/b.svg [ Slow ]"],
    " --only dom",
  )
    == CommandResult {
      exit_code: 1,
      stdout: "list:2: conflict: */b.s* is [ Crash ] here but *.svg is [ Timeout ] on line 1, "
        + "and both decide dom/b.svg on win (Win)\n"
        + "Checked 3 entries, 3 tests and 2 machines in dom: 1 conflict, 0 vanished, "
        + "0 redundant, 0 never run.\n",
    }
}

test "a vanished entry is the folder's if its path begins with the folder and a slash" {
  expect run_on_mac_and_win(
    "{two_teams} dom/v.html?x=1",
    [
      "dom/fo* [ Slow ]",
      "*.png [ Failure ]",
      "dom/v.html [ Timeout ]",
      "domino/fo* [ Slow ]",
      "* [ Pass Failure ]",
      "[ Win ] * [ Crash ]",
    ],
    " --only dom",
  )
    == CommandResult {
      exit_code: 1,
      stdout: "list:6: conflict: * is [ Crash ] here but [ Pass Failure ] on line 5, "
        + "and both match win (Win)\n"
        + "list:1: vanished: no test matches dom/fo*\n"
        + "list:3: vanished: no test is at or under dom/v.html, but it has variants, "
        + "such as dom/v.html?x=1\n"
        + "Checked 4 entries, 4 tests and 2 machines in dom: 1 conflict, 2 vanished, "
        + "0 redundant, 0 never run.\n",
    }
}

test "--only * is the same as leaving it out" {
  expect run_on_mac_and_win(two_teams, ["dom/a.html [ Failure ]", "*.png [ Failure ]"], " --only *")
    == CommandResult {
      exit_code: 1,
      stdout: "list:2: vanished: no test matches *.png\n"
        + "Checked 2 entries, 6 tests and 2 machines: 0 conflicts, 1 vanished, 0 redundant, "
        + "0 never run.\n",
    }
}

test "--only refuses anything but a folder with a test in it, and quotes it" {
  given = each("dmo", "./dmo/", "dom/a.html", "dom*", "dom/**")
  expect run_on_mac_and_win(two_teams, ["dom/a.html [ Failure ]"], " --only {given}")
    == CommandResult {
      exit_code: 2,
      stderr: "--only: '{given}' isn't a folder with a test in it\n",
    }
}

test "--only can't be given twice" {
  options = each(" --only dom --only css", " --only dom --only dom", " --only * --only=dom")
  result = run_on_mac_and_win(two_teams, ["dom/a.html [ Failure ]"], options)
  expect result.exit_code == 2 and result.stdout == "" and result.stderr.contains("--only")
}

test "--only doesn't pass over a mistyped line in another folder" {
  expect run_on_mac_and_win(two_teams, ["[ Mca ] css/a.html [ Failure ]"], " --only dom")
    == CommandResult { exit_code: 2, stderr: "list:1: unknown tag or group 'Mca'\n" }
}

test "--only keeps the whole report's order" {
  expect run_on_mac_and_win(
    two_teams,
    ["css/a.html [ Skip ]", "*.svg [ Skip ]", "dom/a.html [ Skip ]", "*/a.html [ Skip ]"],
    " --only dom --all-skips",
  )
    == CommandResult {
      exit_code: 1,
      stdout: "list:3: redundant: dom/a.html [ Skip ] repeats line 4\n"
        + "list:2: skipped: dom/b.svg is skipped on every machine, by line 2\n"
        + "list:3: skipped: dom/a.html is skipped on every machine, by line 3\n"
        + "Checked 3 entries, 3 tests and 2 machines in dom: "
        + "0 conflicts, 0 vanished, 1 redundant, 0 never run.\n",
    }
}

test "with --only, a reason doesn't cite another folder's redundant line" {
  expect run_on_mac_and_win(
    two_teams,
    ["* [ Crash ]", "*.svg [ Crash ]", "css/b.svg [ Crash ]"],
    " --only dom",
  )
    == CommandResult {
      exit_code: 1,
      stdout: "list:2: redundant: *.svg [ Crash ] repeats line 1\n"
        + "Checked 2 entries, 3 tests and 2 machines in dom: "
        + "0 conflicts, 0 vanished, 1 redundant, 0 never run.\n",
    }
}

test "the last machine of a long file is audited" {
  macs = each(64, 256, 1024)
  fleet = List.filled_by(macs, at => "machine mac{at + 1} = Mac\n").join("")
  files = Files {
    list: "[ Win ] a.html [ Failure ]\n",
    tests: "a.html\n",
    machines: "dimension os = Mac Win\n{fleet}machine win = Win\n",
  }

  expect files.run() == CommandResult {
    stdout: "Checked 1 entry, 1 test and {(macs + 1).with_commas()} machines: no problems.\n",
  }
}
