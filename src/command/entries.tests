// How an entry is read: its bugs, condition, path and results, and what's refused in each.
import server/scenarios { CommandResult }
import ../main { Files, mac_and_win, run_on_mac_and_win }
import ../samples

with scenarios

test "the start of a test's path isn't taken for a bug" {
  files = Files {
    list: "css/ [ Failure ]\ncss/2 a.html [ Pass ]\n",
    tests: "a.html\ncss/2 a.html\ncss/b.html\n",
    machines: samples.machines,
  }

  expect files.run() == CommandResult {
    exit_code: 2,
    stderr: "list:2: 'css/2' can't be a bug, since a test's path begins with it\n",
  }
}

test "an unseen character doesn't bring a commented-out entry to life" {
  (unseen, code) =
    each(("\u{a0}", "00A0"), ("\u{200b}", "200B"), ("\u{200d}", "200D"), ("\u{feff}", "FEFF"))
  expect run_on_mac_and_win("dom/a.html", [
    "crbug.com/2 dom/a.html [ Failure ]",
    "{unseen}#{each("", "https://")}crbug.com/1 dom/a.html [ Failure ]",
  ])
    == CommandResult {
      exit_code: 2,
      stderr: "list:2: the bug has a character that can't be seen, U+{code}\n",
    }
}

test "another language's comment mark isn't taken for the start of a bug" {
  word = each("//crbug.com/1", ";crbug.com/1")
  expect run_on_mac_and_win("dom/a.html", [
    "[ Mac ] dom [ Skip ]",
    "[ Win ] dom [ Skip ]",
    "{word} dom [ Skip ]",
  ])
    == CommandResult {
      exit_code: 2,
      stderr: "list:3: '{word}' comes before the path, and isn't a bug\n",
    }
}

test "a bug may have a # or an accent in it, and may begin with a digit" {
  expect run_on_mac_and_win("dom/a.html", [
    "\u{feff}#crbug.com/1 dom/a.html [ Crash ]",
    "\t#crbug.com/1 dom [ Skip ]",
    "https://crbug.com/1#c3 Bug(é) dom/a.html [ Failure ]",
    "  b/7 2024/8 rdar://9 [ Mac ] dom/a.html [ Failure ]",
  ])
    == CommandResult {
      exit_code: 1,
      stdout: "list:4: redundant: dom/a.html [ Failure ] repeats line 3\n"
        + "Checked 2 entries, 1 test and 2 machines: "
        + "0 conflicts, 0 vanished, 1 redundant, 0 never run.\n",
    }
}

test "a condition with no tag doesn't disable a folder in silence" {
  expect run_on_mac_and_win("css/a.html dom/a.html", [
    "[ Mac ] css [ Skip ]",
    "{each("", "crbug.com/1 ")}{each("[ ]", "[]")} dom [ {each("Skip", "Failure")} ]",
  ]) == CommandResult { exit_code: 2, stderr: "list:2: the condition has no tag\n" }
}

test "a test that's spelled as a folder is refused" {
  expect run_on_mac_and_win("dom/a.html dom/a.html?x=1", [
    "{each("", "./")}dom/a.html{each("/*", "/")} [ Failure ]",
    "dom/a.html [ Failure ]",
  ]) == CommandResult { exit_code: 2, stderr: "list:1: 'dom/a.html' is a test, not a folder\n" }
}

test "a closing slash on a pattern, a variant or a file with only variants isn't refused" {
  expect run_on_mac_and_win("dom/a.html dom/a.html?p=x dom/v.html?x=1", [
    "dom/v.html/* [ Failure ]",
    "*/a.html/ [ Crash ]",
    "dom/a.html?p=x/ [ Timeout ]",
    "dom/ [ Slow ]",
  ])
    == CommandResult {
      exit_code: 1,
      stdout: "list:1: vanished: no test is at or under dom/v.html, "
        + "but it has variants, such as dom/v.html?x=1\n"
        + "list:2: vanished: no test matches */a.html/*\n"
        + "list:3: vanished: no test is at or under dom/a.html?p=x/\n"
        + "Checked 4 entries, 3 tests and 2 machines: "
        + "0 conflicts, 3 vanished, 0 redundant, 0 never run.\n",
    }

  // That holds even where the inventory has a test of the same name.
  expect run_on_mac_and_win("a?p=x/ s*r/* t*", ["a?p=x/ [ Slow ]", "s*r/ [ Slow ]", "t*/ [ Slow ]"])
    == CommandResult {
      exit_code: 1,
      stdout: "list:3: vanished: no test matches t*/*\n"
        + "Checked 3 entries, 3 tests and 2 machines: "
        + "0 conflicts, 1 vanished, 0 redundant, 0 never run.\n",
    }
}

test "a malformed folder is quoted as it was written" {
  written = each("dom//*", "/*", "dom//", "./")
  expect run_on_mac_and_win("dom/a.html", ["dom/ [ Slow ]", "{written} [ Failure ]"])
    == CommandResult {
      exit_code: 2,
      stderr: "list:2: '{written}' isn't a plain relative path, such as fast/dom/a.html\n",
    }
}

test "two wildcards in a row are refused, and so is an unknown result beside Skip" {
  expect run_on_mac_and_win("dom/form/a.html", ["dom/fo* [ Slow ]", "dom/**/a.html [ Failure ]"])
    == CommandResult {
      exit_code: 2,
      stderr: "list:2: 'dom/**/a.html' has two wildcards in a row\n",
    }

  expect run_on_mac_and_win("dom/a.html dom/focus.html", [
    "dom/fo* [ Skip Timeout ]",
    "dom/a.html [ Skip Slwo ]",
  ])
    == CommandResult {
      exit_code: 2,
      stderr: "list:2: 'Slwo' isn't Pass, Failure, ImageOnlyFailure, Timeout, Crash, Slow, "
        + "RetryOnFailure, Skip or WontFix\n",
    }
}

test "./ lets a path begin with # or [, and a ; is part of the path that it's joined to" {
  files = Files {
    list: "./#odd.html [ Failure ]\r\n./[x].html [ Crash ]\r\n;dom/a.html [ Skip ]\r\n",
    tests: "./#odd.html\r\n#gone.html\r\n[x].html\r\ndom/a.html\r\n",
    machines: mac_and_win.replace("\n", "\r\n"),
  }

  expect files.run(" --all-skips") == CommandResult {
    exit_code: 1,
    stdout: "list:3: vanished: no test is at or under ;dom/a.html\n"
      + "Checked 3 entries, 3 tests and 2 machines: "
      + "0 conflicts, 1 vanished, 0 redundant, 0 never run.\n",
  }
}
