// Which entries decide a test, and when they conflict.
import server/scenarios { CommandResult }
import ../main { Files, mac_and_win, run_on_mac_and_win }
import ../samples

with scenarios

test "a test's own entry wins, and otherwise the path with more characters" {
  expect run_on_mac_and_win(
    "dom/a.html dom/focus.html dom/focus.html?x=1 dom/fold.html dom/form/b.html domain.html",
    [
      "dom* [ Crash ]",
      "dom [ Failure ]",
      "dom/fo* [ Timeout ]",
      "dom/focus.html* [ Failure ]",
      "dom/focus.html [ Timeout ]",
      "dom/form/ [ Timeout ]",
      "*dom/focus.html [ Crash ]",
    ],
  )
    == CommandResult {
      exit_code: 1,
      stdout: "list:6: redundant: dom/form [ Timeout ] repeats line 3\n"
        + "list:7: redundant: *dom/focus.html [ Crash ] is overridden by line 5\n"
        + "Checked 7 entries, 6 tests and 2 machines: "
        + "0 conflicts, 0 vanished, 2 redundant, 0 never run.\n",
    }
}

test "Slow and RetryOnFailure are part of what's expected, and aren't inherited" {
  expect run_on_mac_and_win("a.html b.html e.html f/c.html f/d.html f/g.html", [
    "a.html [ Slow ]",
    "[ Mac ] a.html [ Slow Pass ]",
    "b.html [ Failure ]",
    "[ Win ] b.html [ RetryOnFailure Slow Crash ImageOnlyFailure ]",
    "f/ [ Failure Slow ]",
    "f/c.html [ Failure ]",
    "f/d.html [ ImageOnlyFailure Slow ]",
    "e.html [ RetryOnFailure ]",
  ])
    == CommandResult {
      exit_code: 1,
      stdout: "list:4: conflict: b.html is [ ImageOnlyFailure Crash Slow RetryOnFailure ] here "
        + "but [ Failure ] on line 3, and both match win (Win)\n"
        + "list:2: redundant: a.html [ Pass Slow ] repeats line 1\n"
        + "Checked 8 entries, 6 tests and 2 machines: "
        + "1 conflict, 0 vanished, 1 redundant, 0 never run.\n",
    }
}

test "different paths conflict where both decide a test" {
  entries = [
    "dom/* [ Failure ]",
    "*.svg [ Timeout ]",
    "dom/a.svg [ Crash ]",
    "[ Mac ] dom/b.svg [ Crash ]",
    "[ Linux ] *.svg [ Crash ]",
    "css/ [ Pass Failure ]",
  ]
  files = Files {
    list: entries.join("\n"),
    tests: "dom/c.svg\ndom/b.svg\ndom/a.svg\ncss/a.html\n",
    machines: mac_and_win.replace("Mac Win", "Mac Win Linux") + "machine linux = Linux",
  }

  expect files.run() == CommandResult {
    exit_code: 1,
    stdout: "list:2: conflict: *.svg is [ Timeout ] here but dom is [ Failure ] on line 1, "
      + "and both decide dom/b.svg on win (Win) and 1 other machine\n"
      + "list:5: conflict: *.svg is [ Crash ] here but dom is [ Failure ] on line 1, "
      + "and both decide dom/b.svg on linux (Linux)\n"
      + "list:5: conflict: *.svg is [ Crash ] here but [ Timeout ] on line 2, "
      + "and both match linux (Linux)\n"
      + "Checked 6 entries, 4 tests and 3 machines: "
      + "3 conflicts, 0 vanished, 0 redundant, 0 never run.\n",
  }
}

test "a more specific line settles a conflict between paths, and so is needed" {
  expect run_on_mac_and_win("dom/a.html dom/a.svg css/a.svg", [
    "dom/* [ Failure ]",
    "*.svg [ Timeout ]",
    "dom/*.svg [ Failure ]",
  ]) == CommandResult { stdout: "Checked 3 entries, 3 tests and 2 machines: no problems.\n" }
}

test "conditions conflict, or disable a test, only by the machines that there are" {
  entries = [
    "[ Win ] a.html [ Failure ]",
    "[ Debug ] a.html [ Timeout ]",
    "[ Posix Debug ] b.html [ Crash ]",
    "[ Linux Win ] b.html [ Failure ]",
    "[ Win7 ] c.html [ Skip ]",
    "[ Posix ] c.html [ Skip ]",
    "[ Win Release ] c.html [ Skip ]",
  ]
  files = Files {
    list: entries.join("\n"),
    tests: "a.html\nb.html\nc.html\n",
    machines: samples.machines.replace("Linux Debug", "Debug Linux"),
  }

  expect files.run() == CommandResult {
    exit_code: 1,
    stdout: "list:4: conflict: b.html is [ Failure ] here but [ Crash ] on line 3, "
      + "and both match linux-dbg (Debug Linux)\n"
      + "list:5: redundant: c.html [ Skip ] matches no machine\n"
      + "list:7: never run: c.html is skipped on every machine, by lines 6 and 7\n"
      + "Checked 7 entries, 3 tests and 4 machines: "
      + "1 conflict, 0 vanished, 1 redundant, 1 never run.\n",
  }
}
