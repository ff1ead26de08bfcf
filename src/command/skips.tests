// Tests that no machine runs, and the skips that have to stay to keep that deliberate.
import server/scenarios { CommandResult }
import ../main { Files, run_on_mac_and_win, sound }

with scenarios

test "deliberate skips are listed on request, and aren't problems" {
  expect Files { ..sound, list: "a.html [ Skip ]" }.run(" --all-skips") == CommandResult {
    stdout: "list:1: skipped: a.html is skipped on every machine, by line 1\n"
      + "Checked 1 entry, 2 tests and 4 machines: no problems.\n",
  }
}

test "a skip that makes a test's disabling deliberate isn't redundant" {
  expect run_on_mac_and_win(
    "f/a.html f/b.html f/c.html",
    [
      "[ Mac ] f/ [ Skip ]",
      "[ Win ] f/ [ Skip ]",
      "f/a.html [ Skip ]",
      "[ Mac ] f/b.html [ Failure ]",
      "[ Win ] f/c.html [ Failure ]",
    ],
    " --all-skips",
  )
    == CommandResult {
      stdout: "list:3: skipped: f/a.html is skipped on every machine, by line 3\n"
        + "Checked 5 entries, 3 tests and 2 machines: no problems.\n",
    }
}

test "separate skips are redundant if a deliberate one covers all their tests" {
  expect run_on_mac_and_win("f/a.html", [
    "[ Mac ] f/ [ Skip ]",
    "[ Win ] f/ [ Skip ]",
    "f/a.html [ Skip ]",
  ])
    == CommandResult {
      exit_code: 1,
      stdout: "list:1: redundant: f [ Skip ] is overridden by line 3\n"
        + "list:2: redundant: f [ Skip ] is overridden by line 3\n"
        + "Checked 3 entries, 1 test and 2 machines: "
        + "0 conflicts, 0 vanished, 2 redundant, 0 never run.\n",
    }
}

test "of several deliberate skips, the most general one stays, or else the first" {
  expect run_on_mac_and_win("f/a.html f/b.html f/c.html g/a.html", [
    "[ Mac ] f/ [ Skip ]",
    "[ Win ] f/ [ Skip ]",
    "f/a.html [ Skip ]",
    "[ Mac ] f/b.html [ Failure ]",
    "[ Win ] f/c.html [ Failure ]",
    "f/a.html [ Skip ]",
    "g/ [ Skip ]",
    "g/a.html [ Skip ]",
  ])
    == CommandResult {
      exit_code: 1,
      stdout: "list:6: redundant: f/a.html [ Skip ] repeats line 3\n"
        + "list:8: redundant: g/a.html [ Skip ] repeats line 7\n"
        + "Checked 8 entries, 4 tests and 2 machines: "
        + "0 conflicts, 0 vanished, 2 redundant, 0 never run.\n",
    }
}

test "a folder's skip that's been overridden can't stand in for a deliberate one" {
  expect run_on_mac_and_win("f/x.html f/g/y.html f/g/h/a.html f/g/h/b.html", [
    "f/ [ Skip ]",
    "[ Mac ] f/g/ [ Failure ]",
    "[ Mac ] f/g/h/ [ Skip ]",
    "f/g/h/a.html [ Skip ]",
    "[ Win ] f/g/h/b.html [ Failure ]",
  ]) == CommandResult { stdout: "Checked 5 entries, 4 tests and 2 machines: no problems.\n" }
}

test "patterns take part in skips, whatever results are beside them" {
  expect run_on_mac_and_win(
    "media/play.html?webm media/seek.html?mp4 media/seek.html?webm ui/drag-manual.html",
    [
      "crbug.com/1 [ Mac ] media/seek.html?* [ Skip Timeout ]",
      "crbug.com/2 [ Win ] media/*?webm [ WontFix ]",
      "*-manual.html [ WontFix ]",
      "ui/drag-manual.html [ Failure Skip ]",
    ],
    " --all-skips",
  )
    == CommandResult {
      exit_code: 1,
      stdout: "list:4: redundant: ui/drag-manual.html [ Skip ] repeats line 3\n"
        + "list:2: never run: media/seek.html?webm is skipped on every machine, "
        + "by lines 1 and 2\n"
        + "list:4: skipped: ui/drag-manual.html is skipped on every machine, by line 4\n"
        + "Checked 4 entries, 4 tests and 2 machines: "
        + "0 conflicts, 0 vanished, 1 redundant, 1 never run.\n",
    }
}

test "a deliberate skip stays when the machines just fill a word of bits" {
  macs = List.filled_by(63, at => "machine mac{at + 1} = Mac\n").join("")
  files = Files {
    list: "[ Mac ] f [ Skip ]\n[ Win ] f [ Skip ]\nf/a.html [ Skip ]\nf/a.html [ WontFix ]\n",
    tests: "f/a.html\nf/b.html\n",
    machines: "dimension os = Mac Win\n{macs}machine win = Win\n",
  }

  expect files.run() == CommandResult {
    exit_code: 1,
    stdout: "list:4: redundant: f/a.html [ Skip ] repeats line 3\n"
      + "list:2: never run: f/b.html is skipped on every machine, by lines 1 and 2\n"
      + "Checked 4 entries, 2 tests and 64 machines: "
      + "0 conflicts, 0 vanished, 1 redundant, 1 never run.\n",
  }
}
