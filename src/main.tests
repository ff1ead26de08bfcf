// These tests run the real main on a simulated machine.
import server/scenarios { CommandResult, run_command }
import ./drawn_fleets { DrawnFleet, Pick, Picks }
import ./drawn_lists {
  Clash, DrawnEntries, DrawnEntry, Listing, Only, Place, Verdict, listing, tests,
}
import ./samples

with scenarios

// The command's three files. Each has its field's name on the simulated disk.
pub data Files { list: Text, tests: Text, machines: Text }
pub type File = list | tests | machines

pub const sound = Files {
  list: "a.html [ Failure ]\n[ Mac ] b.html [ Skip ]\n",
  tests: "a.html\nb.html\n",
  machines: samples.machines,
}

pub const mac_and_win = "dimension os = Mac Win\nmachine mac = Mac\nmachine win = Win\n"

const command = "list --tests tests --machines machines"

fn run_tool(arguments: Str, list: [u8], inventory: [u8], machines: [u8]) -> CommandResult {
  var result = CommandResult {}
  files = [("list", list), ("tests", inventory), ("machines", machines)]
  scenarios.run(main, autostart: false, files: files, () => { result = run_command(arguments) })
  result
}

pub fn Files.run(self, options: Str = "") -> CommandResult {
  run_tool(command + options, @list, @tests, @machines)
}

// Runs it with other contents in one file, which needn't be text.
pub fn Files.run_with(self, file: File, contents: [u8]) -> CommandResult {
  match file {
    :list => run_tool(command, contents, @tests, @machines)
    :tests => run_tool(command, @list, contents, @machines)
    :machines => run_tool(command, @list, @tests, contents)
  }
}

pub fn Files.text_of(self, file: File) -> Text {
  match file {
    :list => @list
    :tests => @tests
    :machines => @machines
  }
}

// `paths` are the inventory's, separated by spaces.
pub fn run_on_mac_and_win(paths: Str, entries: [Str], options: Str = "") -> CommandResult {
  Files { list: entries.join("\n"), tests: paths.replace(" ", "\n"), machines: mac_and_win }.run(
    options
  )
}

test "a sound list exits with 0" {
  expect sound.run()
    == CommandResult { stdout: "Checked 2 entries, 2 tests and 4 machines: no problems.\n" }
}

test "any finding makes the exit code 1" {
  list = each(
    "gone.html [ Failure ]",
    "a.html [ Pass ]",
    "a.html [ Crash ]\na.html [ Skip ]",
    "[ Posix ] a.html [ Skip ]\n[ Win ] a.html [ Skip ]",
  )
  result = sound.run_with(:list, list)
  expect result.exit_code == 1 and result.stdout.lines().size == 2 and result.stderr == ""
}

test "deliberate skips are listed on request, and aren't problems" {
  expect Files { ..sound, list: "a.html [ Skip ]" }.run(" --all-skips") == CommandResult {
    stdout: "list:1: skipped: a.html is skipped on every machine, by line 1\n"
      + "Checked 1 entry, 2 tests and 4 machines: no problems.\n",
  }
}

test "input that can't be used is refused, with its place" {
  expect run_tool("list --tests gone --machines machines", sound.list, sound.tests, sound.machines)
    == CommandResult { exit_code: 2, stderr: "gone: no such file or folder\n" }

  // Each mistake is added to the last, and hides those in the files that are read later.
  var files = copy sound
  files.list = "[ Mca ] a.html [ Skip ]\nb.html [ Skip ]\nb.html [ ]\n"
  expect files.run() == CommandResult {
    exit_code: 2,
    stderr: "list:1: unknown tag or group 'Mca'\nlist:3: the list of results is empty\n",
  }

  files.machines = ""
  expect files.run() == CommandResult { exit_code: 2, stderr: "machines: no machine is declared\n" }

  files.machines = "group G = \u{1b}Mac\n"
  expect files.run()
    == CommandResult { exit_code: 2, stderr: "machines:1: unknown tag or group '\u{fffd}Mac'\n" }

  files.tests = "a.html\n/b.html\n"
  expect files.run() == CommandResult {
    exit_code: 2,
    stderr: "tests:2: '/b.html' isn't a plain relative path, such as fast/dom/a.html\n",
  }

  files.tests = "a.html\n/\u{1b}b.html\n"
  expect files.run() == CommandResult {
    exit_code: 2,
    stderr: "tests:2: the path has a character that can't be seen, U+001B\n",
  }
}

test "a comment can't hide the lines after a lone carriage return" {
  (file, text, line) = each(
    (File.list, "# c\rdom/a.html [ Failure ]\rdom/a.html [ Crash ]\r", 1),
    (File.tests, "a.html\n# c\rb.html\n", 2),
    (File.machines, "{samples.machines} # c\rmachine old = Win7 Debug\n", 9),
  )
  expect sound.run_with(file, text) == CommandResult {
    exit_code: 2,
    stderr: "{file.name}:{line}: a line has to end with LF or CR LF, "
      + "but this has another line break\n",
  }
}

test "a file that isn't UTF-8 is refused at its first such line" {
  file = each(File.all)
  latin_e: [u8] = [0xe9]
  text = concat(["# café\r\n# caf", latin_e, "\n\n# r", latin_e, "sum", latin_e])
  expect sound.run_with(file, text)
    == CommandResult { exit_code: 2, stderr: "{file.name}:2: it isn't UTF-8 text\n" }
}

test "a character that can't be seen doesn't make a path into another" {
  (file, text, code) = each(
    (File.tests, "b.html\n\u{feff}a.html\n", "FEFF"),  // Two files were joined by cat.
    (File.tests, "# From find -print0\nb.html\u{0}a.html\u{0}", "0000"),
    (File.tests, "b.html\na.html\treftest\n", "0009"),
    (File.list, "b.html [ Crash ]\na.html\u{a0}[ Failure ]\n", "00A0"),
    (File.list, "b.html [ Crash ]\na.\u{200b}html [ Failure ]\n", "200B"),
  )
  expect sound.run_with(file, text) == CommandResult {
    exit_code: 2,
    stderr: "{file.name}:2: the path has a character that can't be seen, U+{code}\n",
  }
}

test "the start of a test's path isn't taken for a bug" {
  files = Files {
    list: "css/ [ Failure ]\ncss/2 a.html [ Pass ]\n",
    tests: "a.html\ncss/2 a.html\ncss/b.html\n",
    machines: samples.machines,
  }

  expect files.run() == CommandResult {
    exit_code: 2,
    stderr: "list:2: 'css/2' can't be a bug, since a test's path begins with it\n",
  }
}

test "an unseen character doesn't bring a commented-out entry to life" {
  (unseen, code) =
    each(("\u{a0}", "00A0"), ("\u{200b}", "200B"), ("\u{200d}", "200D"), ("\u{feff}", "FEFF"))
  expect run_on_mac_and_win("dom/a.html", [
    "crbug.com/2 dom/a.html [ Failure ]",
    "{unseen}#{each("", "https://")}crbug.com/1 dom/a.html [ Failure ]",
  ])
    == CommandResult {
      exit_code: 2,
      stderr: "list:2: the bug has a character that can't be seen, U+{code}\n",
    }
}

test "another language's comment mark isn't taken for the start of a bug" {
  word = each("//crbug.com/1", ";crbug.com/1")
  expect run_on_mac_and_win("dom/a.html", [
    "[ Mac ] dom [ Skip ]",
    "[ Win ] dom [ Skip ]",
    "{word} dom [ Skip ]",
  ])
    == CommandResult {
      exit_code: 2,
      stderr: "list:3: '{word}' comes before the path, and isn't a bug\n",
    }
}

test "a bug may have a # or an accent in it, and may begin with a digit" {
  expect run_on_mac_and_win("dom/a.html", [
    "\u{feff}#crbug.com/1 dom/a.html [ Crash ]",
    "\t#crbug.com/1 dom [ Skip ]",
    "https://crbug.com/1#c3 Bug(é) dom/a.html [ Failure ]",
    "  b/7 2024/8 rdar://9 [ Mac ] dom/a.html [ Failure ]",
  ])
    == CommandResult {
      exit_code: 1,
      stdout: "list:4: redundant: dom/a.html [ Failure ] repeats line 3\n"
        + "Checked 2 entries, 1 test and 2 machines: "
        + "0 conflicts, 0 vanished, 1 redundant, 0 never run.\n",
    }
}

test "a condition with no tag doesn't disable a folder in silence" {
  expect run_on_mac_and_win("css/a.html dom/a.html", [
    "[ Mac ] css [ Skip ]",
    "{each("", "crbug.com/1 ")}{each("[ ]", "[]")} dom [ {each("Skip", "Failure")} ]",
  ]) == CommandResult { exit_code: 2, stderr: "list:2: the condition has no tag\n" }
}

test "a test that's spelled as a folder is refused" {
  expect run_on_mac_and_win("dom/a.html dom/a.html?x=1", [
    "{each("", "./")}dom/a.html{each("/*", "/")} [ Failure ]",
    "dom/a.html [ Failure ]",
  ]) == CommandResult { exit_code: 2, stderr: "list:1: 'dom/a.html' is a test, not a folder\n" }
}

test "a closing slash on a pattern, a variant or a file with only variants isn't refused" {
  expect run_on_mac_and_win("dom/a.html dom/a.html?p=x dom/v.html?x=1", [
    "dom/v.html/* [ Failure ]",
    "*/a.html/ [ Crash ]",
    "dom/a.html?p=x/ [ Timeout ]",
    "dom/ [ Slow ]",
  ])
    == CommandResult {
      exit_code: 1,
      stdout: "list:1: vanished: no test is at or under dom/v.html, "
        + "but it has variants, such as dom/v.html?x=1\n"
        + "list:2: vanished: no test matches */a.html/*\n"
        + "list:3: vanished: no test is at or under dom/a.html?p=x/\n"
        + "Checked 4 entries, 3 tests and 2 machines: "
        + "0 conflicts, 3 vanished, 0 redundant, 0 never run.\n",
    }

  // That holds even where the inventory has a test of the same name.
  expect run_on_mac_and_win("a?p=x/ s*r/* t*", ["a?p=x/ [ Slow ]", "s*r/ [ Slow ]", "t*/ [ Slow ]"])
    == CommandResult {
      exit_code: 1,
      stdout: "list:3: vanished: no test matches t*/*\n"
        + "Checked 3 entries, 3 tests and 2 machines: "
        + "0 conflicts, 1 vanished, 0 redundant, 0 never run.\n",
    }
}

test "a malformed folder is quoted as it was written" {
  written = each("dom//*", "/*", "dom//", "./")
  expect run_on_mac_and_win("dom/a.html", ["dom/ [ Slow ]", "{written} [ Failure ]"])
    == CommandResult {
      exit_code: 2,
      stderr: "list:2: '{written}' isn't a plain relative path, such as fast/dom/a.html\n",
    }
}

test "a skip that makes a test's disabling deliberate isn't redundant" {
  expect run_on_mac_and_win(
    "f/a.html f/b.html f/c.html",
    [
      "[ Mac ] f/ [ Skip ]",
      "[ Win ] f/ [ Skip ]",
      "f/a.html [ Skip ]",
      "[ Mac ] f/b.html [ Failure ]",
      "[ Win ] f/c.html [ Failure ]",
    ],
    " --all-skips",
  )
    == CommandResult {
      stdout: "list:3: skipped: f/a.html is skipped on every machine, by line 3\n"
        + "Checked 5 entries, 3 tests and 2 machines: no problems.\n",
    }
}

test "separate skips are redundant if a deliberate one covers all their tests" {
  expect run_on_mac_and_win("f/a.html", [
    "[ Mac ] f/ [ Skip ]",
    "[ Win ] f/ [ Skip ]",
    "f/a.html [ Skip ]",
  ])
    == CommandResult {
      exit_code: 1,
      stdout: "list:1: redundant: f [ Skip ] is overridden by line 3\n"
        + "list:2: redundant: f [ Skip ] is overridden by line 3\n"
        + "Checked 3 entries, 1 test and 2 machines: "
        + "0 conflicts, 0 vanished, 2 redundant, 0 never run.\n",
    }
}

test "of several deliberate skips, the most general one stays, or else the first" {
  expect run_on_mac_and_win("f/a.html f/b.html f/c.html g/a.html", [
    "[ Mac ] f/ [ Skip ]",
    "[ Win ] f/ [ Skip ]",
    "f/a.html [ Skip ]",
    "[ Mac ] f/b.html [ Failure ]",
    "[ Win ] f/c.html [ Failure ]",
    "f/a.html [ Skip ]",
    "g/ [ Skip ]",
    "g/a.html [ Skip ]",
  ])
    == CommandResult {
      exit_code: 1,
      stdout: "list:6: redundant: f/a.html [ Skip ] repeats line 3\n"
        + "list:8: redundant: g/a.html [ Skip ] repeats line 7\n"
        + "Checked 8 entries, 4 tests and 2 machines: "
        + "0 conflicts, 0 vanished, 2 redundant, 0 never run.\n",
    }
}

test "a folder's skip that's been overridden can't stand in for a deliberate one" {
  expect run_on_mac_and_win("f/x.html f/g/y.html f/g/h/a.html f/g/h/b.html", [
    "f/ [ Skip ]",
    "[ Mac ] f/g/ [ Failure ]",
    "[ Mac ] f/g/h/ [ Skip ]",
    "f/g/h/a.html [ Skip ]",
    "[ Win ] f/g/h/b.html [ Failure ]",
  ]) == CommandResult { stdout: "Checked 5 entries, 4 tests and 2 machines: no problems.\n" }
}

test "an inventory that lists a folder is refused" {
  expect run_on_mac_and_win("f/g/a.html f.html f-x/a.html f", ["f/ [ Failure ]"])
    == CommandResult { exit_code: 2, stderr: "tests:4: 'f' is a folder, not a test\n" }

  // This is what `find .` prints.
  expect run_on_mac_and_win(". ./f ./f/g ./f/g/a.html", ["f/ [ Failure ]"]) == CommandResult {
    exit_code: 2,
    stderr: "tests:1: '.' isn't a plain relative path, such as fast/dom/a.html\n"
      + "tests:2: 'f' is a folder, not a test\n"
      + "tests:3: 'f/g' is a folder, not a test\n",
  }
}

test "a test isn't a folder just because another's name or variant begins with it" {
  expect run_on_mac_and_win("f f.html f-x/a.html v.html?p=a v.html?p=a/b", ["f [ Failure ]"])
    == CommandResult { stdout: "Checked 1 entry, 5 tests and 2 machines: no problems.\n" }
}

test "a vanished file that has variants comes with the first of them" {
  expect run_on_mac_and_win("a.html?x=2 a.html?x=10 a.html.ini b.html5?x=1", [
    "a.html [ Failure ]",
    "b.html [ Failure ]",
    "a.html?x=1 [ Failure ]",
  ])
    == CommandResult {
      exit_code: 1,
      stdout: "list:1: vanished: no test is at or under a.html, "
        + "but it has variants, such as a.html?x=10\n"
        + "list:2: vanished: no test is at or under b.html\n"
        + "list:3: vanished: no test is at or under a.html?x=1\n"
        + "Checked 3 entries, 4 tests and 2 machines: "
        + "0 conflicts, 3 vanished, 0 redundant, 0 never run.\n",
    }
}

test "Slow and RetryOnFailure are part of what's expected, and aren't inherited" {
  expect run_on_mac_and_win("a.html b.html e.html f/c.html f/d.html f/g.html", [
    "a.html [ Slow ]",
    "[ Mac ] a.html [ Slow Pass ]",
    "b.html [ Failure ]",
    "[ Win ] b.html [ RetryOnFailure Slow Crash ImageOnlyFailure ]",
    "f/ [ Failure Slow ]",
    "f/c.html [ Failure ]",
    "f/d.html [ ImageOnlyFailure Slow ]",
    "e.html [ RetryOnFailure ]",
  ])
    == CommandResult {
      exit_code: 1,
      stdout: "list:4: conflict: b.html is [ ImageOnlyFailure Crash Slow RetryOnFailure ] here "
        + "but [ Failure ] on line 3, and both match win (Win)\n"
        + "list:2: redundant: a.html [ Pass Slow ] repeats line 1\n"
        + "Checked 8 entries, 6 tests and 2 machines: "
        + "1 conflict, 0 vanished, 1 redundant, 0 never run.\n",
    }
}

test "a test's own entry wins, and otherwise the path with more characters" {
  expect run_on_mac_and_win(
    "dom/a.html dom/focus.html dom/focus.html?x=1 dom/fold.html dom/form/b.html domain.html",
    [
      "dom* [ Crash ]",
      "dom [ Failure ]",
      "dom/fo* [ Timeout ]",
      "dom/focus.html* [ Failure ]",
      "dom/focus.html [ Timeout ]",
      "dom/form/ [ Timeout ]",
      "*dom/focus.html [ Crash ]",
    ],
  )
    == CommandResult {
      exit_code: 1,
      stdout: "list:6: redundant: dom/form [ Timeout ] repeats line 3\n"
        + "list:7: redundant: *dom/focus.html [ Crash ] is overridden by line 5\n"
        + "Checked 7 entries, 6 tests and 2 machines: "
        + "0 conflicts, 0 vanished, 2 redundant, 0 never run.\n",
    }
}

test "different paths conflict where both decide a test" {
  entries = [
    "dom/* [ Failure ]",
    "*.svg [ Timeout ]",
    "dom/a.svg [ Crash ]",
    "[ Mac ] dom/b.svg [ Crash ]",
    "[ Linux ] *.svg [ Crash ]",
    "css/ [ Pass Failure ]",
  ]
  files = Files {
    list: entries.join("\n"),
    tests: "dom/c.svg\ndom/b.svg\ndom/a.svg\ncss/a.html\n",
    machines: mac_and_win.replace("Mac Win", "Mac Win Linux") + "machine linux = Linux",
  }

  expect files.run() == CommandResult {
    exit_code: 1,
    stdout: "list:2: conflict: *.svg is [ Timeout ] here but dom is [ Failure ] on line 1, "
      + "and both decide dom/b.svg on win (Win) and 1 other machine\n"
      + "list:5: conflict: *.svg is [ Crash ] here but dom is [ Failure ] on line 1, "
      + "and both decide dom/b.svg on linux (Linux)\n"
      + "list:5: conflict: *.svg is [ Crash ] here but [ Timeout ] on line 2, "
      + "and both match linux (Linux)\n"
      + "Checked 6 entries, 4 tests and 3 machines: "
      + "3 conflicts, 0 vanished, 0 redundant, 0 never run.\n",
  }
}

test "a more specific line settles a conflict between paths, and so is needed" {
  expect run_on_mac_and_win("dom/a.html dom/a.svg css/a.svg", [
    "dom/* [ Failure ]",
    "*.svg [ Timeout ]",
    "dom/*.svg [ Failure ]",
  ]) == CommandResult { stdout: "Checked 3 entries, 3 tests and 2 machines: no problems.\n" }
}

test "a pattern that covers nothing has vanished" {
  many_wildcards = "*a".repeat(30) + "*b"
  expect run_on_mac_and_win(
    "dom/a.html virtual/gpu/a.html?x=2 virtual/gpu/a.html?x=10 virtual/gpu/dom/d.html b.html "
      + "c.html?q=1x {"a".repeat(200)}.html",
    [
      "dom/fo* [ Failure ]",
      "virtual/*/a.html [ Failure ]",
      "virtual/*/dom [ Failure ]",
      "virtual/*/css/ [ Failure ]",
      "b.html?* [ Failure ]",
      "c.html?q=*x [ Failure ]",
      "{many_wildcards} [ Failure ]",
      "virtual/*/dom/ [ Timeout ]",
    ],
  )
    == CommandResult {
      exit_code: 1,
      stdout: "list:1: vanished: no test matches dom/fo*\n"
        + "list:2: vanished: no test matches virtual/*/a.html, "
        + "but it has variants, such as virtual/gpu/a.html?x=10\n"
        + "list:3: vanished: no test matches virtual/*/dom\n"
        + "list:4: vanished: no test matches virtual/*/css/*\n"
        + "list:5: vanished: no test matches b.html?*\n"
        + "list:6: vanished: no test is at or under c.html?q=*x\n"
        + "list:7: vanished: no test matches {many_wildcards}\n"
        + "Checked 8 entries, 7 tests and 2 machines: "
        + "0 conflicts, 7 vanished, 0 redundant, 0 never run.\n",
    }
}

test "patterns take part in skips, whatever results are beside them" {
  expect run_on_mac_and_win(
    "media/play.html?webm media/seek.html?mp4 media/seek.html?webm ui/drag-manual.html",
    [
      "crbug.com/1 [ Mac ] media/seek.html?* [ Skip Timeout ]",
      "crbug.com/2 [ Win ] media/*?webm [ WontFix ]",
      "*-manual.html [ WontFix ]",
      "ui/drag-manual.html [ Failure Skip ]",
    ],
    " --all-skips",
  )
    == CommandResult {
      exit_code: 1,
      stdout: "list:4: redundant: ui/drag-manual.html [ Skip ] repeats line 3\n"
        + "list:2: never run: media/seek.html?webm is skipped on every machine, "
        + "by lines 1 and 2\n"
        + "list:4: skipped: ui/drag-manual.html is skipped on every machine, by line 4\n"
        + "Checked 4 entries, 4 tests and 2 machines: "
        + "0 conflicts, 0 vanished, 1 redundant, 1 never run.\n",
    }
}

test "two wildcards in a row are refused, and so is an unknown result beside Skip" {
  expect run_on_mac_and_win("dom/form/a.html", ["dom/fo* [ Slow ]", "dom/**/a.html [ Failure ]"])
    == CommandResult {
      exit_code: 2,
      stderr: "list:2: 'dom/**/a.html' has two wildcards in a row\n",
    }

  expect run_on_mac_and_win("dom/a.html dom/focus.html", [
    "dom/fo* [ Skip Timeout ]",
    "dom/a.html [ Skip Slwo ]",
  ])
    == CommandResult {
      exit_code: 2,
      stderr: "list:2: 'Slwo' isn't Pass, Failure, ImageOnlyFailure, Timeout, Crash, Slow, "
        + "RetryOnFailure, Skip or WontFix\n",
    }
}

const two_teams = "css/a.html css/b.svg dom/a.html dom/b.svg dom/events/click.html domino/a.html"

test "--only reports a folder's findings, and no other's" {
  expect run_on_mac_and_win(
    two_teams,
    [
      "css/a.html [ Failure ]",
      "[ Mac ] css/a.html [ Crash ]",
      "dom/a.html [ Failure ]",
      "[ Win ] dom/a.html [ Timeout ]",
      "css/gone.html [ Failure ]",
      "dom/gone.html [ Failure ]",
      "domino/a.html [ Pass ]",
      "dom/b.svg [ Pass ]",
      "[ Mac ] dom/events [ Skip ]",
      "[ Win ] dom/events/click.html [ Skip ]",
      "[ Mac ] css/b.svg [ Skip ]",
      "[ Win ] css/b.svg [ Skip ]",
    ],
    " --only dom",
  )
    == CommandResult {
      exit_code: 1,
      stdout: "list:4: conflict: dom/a.html is [ Timeout ] here but [ Failure ] on line 3, "
        + "and both match win (Win)\n"
        + "list:6: vanished: no test is at or under dom/gone.html\n"
        + "list:8: redundant: dom/b.svg [ Pass ] repeats the default\n"
        + "list:10: never run: dom/events/click.html is skipped on every machine, "
        + "by lines 9 and 10\n"
        + "Checked 6 entries, 3 tests and 2 machines in dom: 1 conflict, 1 vanished, "
        + "1 redundant, 1 never run.\n",
    }
}

test "another folder's mistakes don't fail the run, and its skips aren't listed" {
  expect run_on_mac_and_win(
    two_teams,
    [
      "css/a.html [ Failure ]",
      "[ Mac ] css/a.html [ Crash ]",
      "css/b.svg [ WontFix ]",
      "dom/events [ Skip ]",
      "[ Win ] dom/a.html [ Slow ]",
      "domino/gone.html [ Crash ]",
    ],
    " --only ./dom/ --all-skips",
  )
    == CommandResult {
      stdout: "list:4: skipped: dom/events/click.html is skipped on every machine, by line 4\n"
        + "Checked 2 entries, 3 tests and 2 machines in dom: no problems.\n",
    }
}

test "an outer folder's entry is one of an inner folder's" {
  expect run_on_mac_and_win(
    "{two_teams} dom/events/key.html",
    [
      "dom [ Failure ]",
      "dom/a.html [ Failure ]",
      "[ Mac ] dom/events/click.html [ Failure ]",
      "dom/gone.html [ Crash ]",
    ],
    " --only dom/events/*",
  )
    == CommandResult {
      exit_code: 1,
      stdout: "list:3: redundant: dom/events/click.html [ Failure ] repeats line 1\n"
        + "Checked 2 entries, 2 tests and 2 machines in dom/events: 0 conflicts, 0 vanished, "
        + "1 redundant, 0 never run.\n",
    }
}

test "a conflict between paths names the folder's first test" {
  expect run_on_mac_and_win(
    two_teams,
    ["*.svg [ Timeout ]", "*/b.s* [ Crash ]", "css [ Failure ]", "[ Mac ] dom/b.svg [ Slow ]"],
    " --only dom",
  )
    == CommandResult {
      exit_code: 1,
      stdout: "list:2: conflict: */b.s* is [ Crash ] here but *.svg is [ Timeout ] on line 1, "
        + "and both decide dom/b.svg on win (Win)\n"
        + "Checked 3 entries, 3 tests and 2 machines in dom: 1 conflict, 0 vanished, "
        + "0 redundant, 0 never run.\n",
    }
}

test "a vanished entry is the folder's if its path begins with the folder and a slash" {
  expect run_on_mac_and_win(
    "{two_teams} dom/v.html?x=1",
    [
      "dom/fo* [ Slow ]",
      "*.png [ Failure ]",
      "dom/v.html [ Timeout ]",
      "domino/fo* [ Slow ]",
      "* [ Pass Failure ]",
      "[ Win ] * [ Crash ]",
    ],
    " --only dom",
  )
    == CommandResult {
      exit_code: 1,
      stdout: "list:6: conflict: * is [ Crash ] here but [ Pass Failure ] on line 5, "
        + "and both match win (Win)\n"
        + "list:1: vanished: no test matches dom/fo*\n"
        + "list:3: vanished: no test is at or under dom/v.html, but it has variants, "
        + "such as dom/v.html?x=1\n"
        + "Checked 4 entries, 4 tests and 2 machines in dom: 1 conflict, 2 vanished, "
        + "0 redundant, 0 never run.\n",
    }
}

test "--only * is the same as leaving it out" {
  expect run_on_mac_and_win(two_teams, ["dom/a.html [ Failure ]", "*.png [ Failure ]"], " --only *")
    == CommandResult {
      exit_code: 1,
      stdout: "list:2: vanished: no test matches *.png\n"
        + "Checked 2 entries, 6 tests and 2 machines: 0 conflicts, 1 vanished, 0 redundant, "
        + "0 never run.\n",
    }
}

test "--only refuses anything but a folder with a test in it, and quotes it" {
  given = each("dmo", "./dmo/", "dom/a.html", "dom*", "dom/**")
  expect run_on_mac_and_win(two_teams, ["dom/a.html [ Failure ]"], " --only {given}")
    == CommandResult {
      exit_code: 2,
      stderr: "--only: '{given}' isn't a folder with a test in it\n",
    }
}

test "--only can't be given twice" {
  options = each(" --only dom --only css", " --only dom --only dom", " --only * --only=dom")
  result = run_on_mac_and_win(two_teams, ["dom/a.html [ Failure ]"], options)
  expect result.exit_code == 2 and result.stdout == "" and result.stderr.contains("--only")
}

test "--only doesn't pass over a mistyped line in another folder" {
  expect run_on_mac_and_win(two_teams, ["[ Mca ] css/a.html [ Failure ]"], " --only dom")
    == CommandResult { exit_code: 2, stderr: "list:1: unknown tag or group 'Mca'\n" }
}

test "--only keeps the whole report's order" {
  expect run_on_mac_and_win(
    two_teams,
    ["css/a.html [ Skip ]", "*.svg [ Skip ]", "dom/a.html [ Skip ]", "*/a.html [ Skip ]"],
    " --only dom --all-skips",
  )
    == CommandResult {
      exit_code: 1,
      stdout: "list:3: redundant: dom/a.html [ Skip ] repeats line 4\n"
        + "list:2: skipped: dom/b.svg is skipped on every machine, by line 2\n"
        + "list:3: skipped: dom/a.html is skipped on every machine, by line 3\n"
        + "Checked 3 entries, 3 tests and 2 machines in dom: "
        + "0 conflicts, 0 vanished, 1 redundant, 0 never run.\n",
    }
}

test "with --only, a reason doesn't cite another folder's redundant line" {
  expect run_on_mac_and_win(
    two_teams,
    ["* [ Crash ]", "*.svg [ Crash ]", "css/b.svg [ Crash ]"],
    " --only dom",
  )
    == CommandResult {
      exit_code: 1,
      stdout: "list:2: redundant: *.svg [ Crash ] repeats line 1\n"
        + "Checked 2 entries, 3 tests and 2 machines in dom: "
        + "0 conflicts, 0 vanished, 1 redundant, 0 never run.\n",
    }
}

test "the last machine of a long file is audited" {
  macs = each(64, 256, 1024)
  fleet = List.filled_by(macs, at => "machine mac{at + 1} = Mac\n").join("")
  files = Files {
    list: "[ Win ] a.html [ Failure ]\n",
    tests: "a.html\n",
    machines: "dimension os = Mac Win\n{fleet}machine win = Win\n",
  }

  expect files.run() == CommandResult {
    stdout: "Checked 1 entry, 1 test and {(macs + 1).with_commas()} machines: no problems.\n",
  }
}

pub fn files_of(fleet: DrawnFleet, list: Listing) -> Files {
  Files {
    list: list.text.map(line => "{line}\n").join(""),
    tests: "# All tests\n\n{drawn_lists.tests.reversed().join("\r\n")}\n./top\n",
    machines: fleet.text(),
  }
}

// The numbers that begin the report's lines of one kind.
fn numbers_called(kind: Str, output: Str) -> List<Int> {
  output.lines()
    .filter(line => line.contains(": {kind}: "))
    .filter_map(line => line.split(':').get(1)?.to_int())
}

fn subsets_of(numbers: [Int]) -> List<List<Int>> {
  first = numbers.first() else return [[]]
  subsets_of(numbers[1..]).flat_map(rest => [rest, rest + [first]])
}

// What the model would print, but for the redundant lines and the summary.
fn model_notes(fleet: DrawnFleet, list: Listing, all_skips: Bool, only: Only) -> List<Text> {
  var notes = List<Text>()
  for at, line in list.entries {
    if not only.has_entry(line.place) { continue }
    if line.place == :gone {
      notes.push("list:{line.number}: vanished: no test is at or under {line.place.shown}")
    }

    if line.place == :unmatched {
      notes.push("list:{line.number}: vanished: no test matches {line.place.shown}")
    }

    for other in list.entries[..at] {
      Clash { test, machines } = list.clash(line, other, only) else continue
      first = machines[0]
      rest = match machines.size {
        1 => ""
        2 => " and 1 other machine"
        else => " and {machines.size - 1} other machines"
      }

      cited = "{other.verdict.shown} on line {other.number}, and both"
      overlap = match test {
        some(decided) => "{other.place.shown} is {cited} decide {tests[decided]} on"
        none => "{cited} match"
      }

      notes.push(
        "list:{line.number}: conflict: {line.place.shown} is {line.verdict.shown} here but "
          + "{overlap} m{first} ({fleet.configuration(first)}){rest}"
      )
    }
  }

  for test, name in tests {
    if not only.has_test(test) { continue }
    is_deliberate = list.is_deliberate(test)
    if not list.is_disabled(test) or (is_deliberate and not all_skips) { continue }
    deciding = List.filled_by(list.machine_count, machine => list.deciding(test, machine)).join([])
    var numbers =
      Set.of(deciding.map(line => line.number)).keys().sorted().map(number => "{number}")
    last = numbers.pop() else panic("some line skips it")
    cited = if numbers.is_empty() { "line {last}" } else { "lines {numbers.join(", ")} and {last}" }
    kind = if is_deliberate { "skipped" } else { "never run" }
    notes.push("list:{last}: {kind}: {name} is skipped on every machine, by {cited}")
  }

  notes
}

fn is_safe_to_delete(list: Listing, numbers: [Int]) -> Bool {
  rest = list.without(numbers)
  rest.meaning() == list.meaning() and list.never_run().has_all(rest.never_run())
}

fn check_redundant_lines(list: Listing, output: Str) {
  redundant = numbers_called("redundant", output)
  expect redundant == list.entries.map(line => line.number).filter(number => redundant.has(number))

  choices = subsets_of(redundant)
  for deleted in choices {
    expect is_safe_to_delete(list, deleted)
    expect list.without(deleted).clashes() == list.clashes()
  }

  for line in list.entries {
    is_reported =
      line.place.tests == "" or list.entries.any(other => list.clash(line, other) is not none)
    is_spare = choices.all(deleted => is_safe_to_delete(list, deleted + [line.number]))
    expect redundant.has(line.number) == (is_spare and not is_reported)
    if not redundant.has(line.number) { continue }

    // The note quotes its own line, and cites only entries that stay.
    start = "list:{line.number}: redundant: {line.place.shown} {line.verdict.shown} "
    reason = output.lines().filter_map(note => note.strip_prefix(start))[0]
    expect (reason == "matches no machine") == line.machines.is_empty()
    for cited in reason.replace(",", "").words().filter_map(word => word.to_int()) {
      expect reason.contains(" more")
        or (list.entries.any(other => other.number == cited) and not redundant.has(cited))
    }
  }
}

fn check_report(fleet: DrawnFleet, list: Listing, all_skips: Bool) -> Text {
  result = files_of(fleet, list).run(if all_skips { " --all-skips" } else { "" })
  check_notes(fleet, list, all_skips, :top, result)
  check_redundant_lines(list, result.stdout)
  result.stdout
}

// Checks all but which lines are called redundant.
fn check_notes(
  fleet: DrawnFleet,
  list: Listing,
  all_skips: Bool,
  only: Only,
  result: CommandResult,
) {
  var notes = result.stdout.lines().map(line => "{line}")
  summary = notes.pop() else ""
  notes.retain(note => not note.contains(": redundant: "))
  expect notes.sorted() == model_notes(fleet, list, all_skips, only).sorted()

  counts = ["conflict", "vanished", "redundant", "never run"].map(
    kind => numbers_called(kind, result.stdout).size
  )
  sizes = [
    list.entries.count(line => only.has_entry(line.place)),
    only.tests.size,
    list.machine_count,
  ]
  is_sound = counts.sum() == 0
  expect summary.words().filter_map(word => word.to_int())
    == if is_sound { copy sizes[..] } else { sizes + counts }
  expect summary.cut(':').0
    .ends_with("{list.machine_count.with_noun("machine", "machines")}{only.shown}")
  expect result.exit_code == (if is_sound { 0 } else { 1 }) and result.stderr == ""
}

// `whole` is the report without --only, which has been checked against the model.
fn check_folder(fleet: DrawnFleet, list: Listing, all_skips: Bool, only: Only, whole: Str) {
  result = files_of(fleet, list)
    .run(" --only {only.written}" + if all_skips { " --all-skips" } else { "" })
  check_notes(fleet, list, all_skips, only, result)
  if only == :top { expect result.stdout == whole }

  own = list.entries.filter(line => only.has_entry(line.place)).map(line => line.number)
  expect numbers_called("redundant", result.stdout)
    == numbers_called("redundant", whole).filter(number => own.has(number))

  // The whole report has the same notes in the same order, but may name another test in a conflict.
  notes = comparable_notes(result.stdout)
  expect notes == comparable_notes(whole).filter(note => notes.has(note))
}

fn comparable_notes(output: Str) -> List<Text> {
  output.lines()
    .filter(line => line.starts_with("list:"))
    .map(line => "{line.cut_text(" both decide ").0}")
}

// Does what a user would: deletes the lines that the report names, and runs it again.
fn check_tidying(fleet: DrawnFleet, drawn: [DrawnEntry], all_skips: Bool) {
  list = listing(fleet, drawn)
  output = check_report(fleet, list, all_skips)
  for only in Only.all { check_folder(fleet, list, all_skips, only, output) }

  tidied = list.without(numbers_called("redundant", output) + numbers_called("vanished", output))
  expect tidied.meaning() == list.meaning()
  _ = check_report(fleet, tidied, all_skips)
}

test "the printed report agrees with the model, before and after its lines are deleted" (
  fleet: DrawnFleet,
  drawn: DrawnEntries,
  all_skips: Bool,
) {
  check_tidying(fleet, drawn, all_skips)
}

// Random lists seldom disable a test everywhere, so these skip on each tag of a dimension in turn.
test "the printed report agrees with the model where separate skips meet" (
  fleet: DrawnFleet,
  drawn: DrawnEntries,
  places: [Place; 3],
  deliberate: Place?,
  all_skips: Bool,
) {
  var skips = List.filled_by(3, at => DrawnEntry {
    above: [],
    condition: [Pick(fleet.groups.size + at)],
    place: places[at],
    verdict: :skip,
    style: :plain,
  })

  if deliberate is some(place) {
    skips.push(DrawnEntry { above: [], condition: [], place, verdict: :skip, style: :plain })
  }

  check_tidying(fleet, drawn.first_items(4) + skips, all_skips)
}

test "the printed report agrees with the model where different paths are equally specific" (
  fleet: DrawnFleet,
  drawn: DrawnEntries,
  tied: [(Picks, Verdict); 3],
) {
  places: [Place; 3] = [:outer, :like_outer, :like_outer_too]
  check_tidying(fleet, drawn.first_items(4) + rivals(places, tied), false)
}

test "the printed report agrees with the model where paths conflict in several folders" (
  fleet: DrawnFleet,
  drawn: DrawnEntries,
  tied: [(Picks, Verdict); 3],
) {
  places: [Place; 3] = [:like_outer, :across, :other]
  check_tidying(fleet, drawn.first_items(4) + rivals(places, tied), false)
}

fn rivals(places: [Place; 3], tied: [(Picks, Verdict); 3]) -> List<DrawnEntry> {
  List.filled_by(3, at => DrawnEntry {
    above: [],
    condition: tied[at].0,
    place: places[at],
    verdict: tied[at].1,
    style: :plain,
  })
}

// Each of these replaces a part that every entry has.
table Typo      | was: Str | now: Str {
  lost_opening  | "["      | ""
  lost_closing  | "]"      | ""
  unknown_word  | "["      | "[ Fail "
  extra_list    | "]"      | "] [ Skip ]"
  stray_word    | "]"      | "] oops"
  early_comment | "]"      | " # ]"
  lone_return   | "]"      | "] # why\r"
  hidden_entry  | "]"      | "] # why\u{2028}"
}

type Typos = List<Typo?> where it.size <= 7

test "exactly the mistyped lines are named, and nothing is audited" (
  fleet: DrawnFleet,
  drawn: DrawnEntries,
  typos: Typos,
) {
  var list = listing(fleet, drawn), mistyped = List<Text>()
  for at, line in copy list.entries {
    some(some(typo)) = typos.get(at) else continue
    list.text[line.number - 1] = list.text[line.number - 1].replace(typo.was, typo.now) + " "
    mistyped.push("list:{line.number}")
  }

  if mistyped.is_empty() { return }
  result = files_of(fleet, list).run()
  expect result.exit_code == 2 and result.stdout == ""
  expect result.stderr.lines().map(line => "{line.cut_text(": ").0}") == mistyped
}

// Controls, spaces other than ASCII's, and marks that take no room.
const hidden_chars = "\u{0}\u{8}\u{1b}\u{1f}\u{7f}\u{9b}\u{a0}\u{ad}\u{2003}\u{200b}\u{200e}"
  + "\u{202e}\u{202f}\u{2060}\u{3000}\u{feff}\u{e0001}"

test "a hidden character anywhere in a file changes nothing, or its line is refused" (
  fleet: DrawnFleet,
  drawn: DrawnEntries,
  is_in_inventory: Bool,
  char_pick: Pick,
  place_pick: u16,
) {
  choices = hidden_chars.char_list()
  hidden = choices[Int(char_pick) % choices.size]
  file = if is_in_inventory { File.tests } else { File.list }
  files = files_of(fleet, listing(fleet, drawn))
  text = files.text_of(file)
  at = Int(place_pick) % (text.size + 1)
  result = files.run_with(file, "{text[..at]}{hidden}{text[at..]}")
  if result == files.run() { return }
  expect result.exit_code == 2 and result.stdout == ""
  expect result.stderr.lines().map(line => "{line.cut_text(": ").0}")
    == ["{file.name}:{text[..at].count("\n") + 1}"]
}

// Each is a path if the inventory has it, and otherwise a bug.
const bug_like: List<Text> = ["css/2", "css/20", "css/2/1", "b/1", "Bug(x)", "u?at=http://x"]

// What may follow one of those in a test's path, and whether it's still a word or a folder there.
table Ending | text: Str | keeps_it_whole: Bool {
  nothing    | ""        | true
  folder     | "/x"      | true
  space      | " a.html" | true
  extension  | ".html"   | false
  dash       | "-1/x"    | false
  variant    | "?v"      | false
}

type Named = List<(Pick, Ending)> where it.size <= 5

test "a word before the path is refused exactly when it names tests, or begins one's name" (
  drawn: Named,
  word_pick: Pick,
) {
  word = bug_like[Int(word_pick) % bug_like.size]
  named = drawn.map(((pick, ending)) => (bug_like[Int(pick) % bug_like.size], ending))
  is_path = named.any(((start, ending)) => {
    if start != word { return word == "css/2" and start == "css/2/1" }

    // A variant's slashes don't make folders.
    ending.keeps_it_whole and not (ending == :folder and word.has('?'))
  })

  // A folder can't be listed, but the tests in it still make it one.
  listed = named.map(((start, ending)) => "{start}{ending.text}")
  paths =
    listed.filter(path => path.has('?') or not listed.any(other => other.starts_with("{path}/")))
  files = Files { ..sound, tests: "a.html\n{paths.join("\n")}" }
  for before in [word, "./{word}", "crbug.com/1 {word}", "{word} crbug.com/1 [ Mac ]"] {
    is_refused = is_path or before.starts_with("./")  // No bug begins with a dot.
    result = files.run_with(:list, "{before} a.html [ Failure ]\n")
    expect result.exit_code == if is_refused { 2 } else { 0 }
    expect result.stderr.starts_with("list:1: ") == is_refused
  }
}

// Latin-1, a stray continuation, cut-off characters, an overlong LF, a surrogate, a code point
// that's too large, and UTF-16's byte-order mark.
const bad_bytes: List<List<u8>> = [
  [0xe9],
  [0x80],
  [0xc3],
  [0xf0, 0x9f, 0x94],
  [0xc0, 0x8a],
  [0xed, 0xa0, 0x80],
  [0xf4, 0x90, 0x80, 0x80],
  [0xff, 0xfe],
]

test "bad bytes anywhere in any file are refused at the line that has the first" (
  fleet: DrawnFleet,
  drawn: DrawnEntries,
  file: File,
  bytes_pick: Pick,
  place_picks: (u16, u16),
) {
  bad = bad_bytes[Int(bytes_pick) % bad_bytes.size]
  files = files_of(fleet, listing(fleet, drawn))
  text = files.text_of(file)
  first = Int(place_picks.0) % (text.size + 1)
  second = first + Int(place_picks.1) % (text.size - first + 1)
  damaged =
    concat(["\u{feff}# é字🔥\n", text[..first], bad, text[first..second], bad, text[second..]])

  line = text[..first].count("\n") + 2
  expect files.run_with(file, damaged)
    == CommandResult { exit_code: 2, stderr: "{file.name}:{line}: it isn't UTF-8 text\n" }
}
