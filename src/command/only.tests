// Checking one folder, with --only.
import server/scenarios { CommandResult }
import ../main { run_on_mac_and_win }

with scenarios

const two_teams = "css/a.html css/b.svg dom/a.html dom/b.svg dom/events/click.html domino/a.html"

test "--only reports a folder's findings, and no other's" {
  expect run_on_mac_and_win(
    two_teams,
    [
      "css/a.html [ Failure ]",
      "[ Mac ] css/a.html [ Crash ]",
      "dom/a.html [ Failure ]",
      "[ Win ] dom/a.html [ Timeout ]",
      "css/gone.html [ Failure ]",
      "dom/gone.html [ Failure ]",
      "domino/a.html [ Pass ]",
      "dom/b.svg [ Pass ]",
      "[ Mac ] dom/events [ Skip ]",
      "[ Win ] dom/events/click.html [ Skip ]",
      "[ Mac ] css/b.svg [ Skip ]",
      "[ Win ] css/b.svg [ Skip ]",
    ],
    " --only dom",
  )
    == CommandResult {
      exit_code: 1,
      stdout: "list:4: conflict: dom/a.html is [ Timeout ] here but [ Failure ] on line 3, "
        + "and both match win (Win)\n"
        + "list:6: vanished: no test is at or under dom/gone.html\n"
        + "list:8: redundant: dom/b.svg [ Pass ] repeats the default\n"
        + "list:10: never run: dom/events/click.html is skipped on every machine, "
        + "by lines 9 and 10\n"
        + "Checked 6 entries, 3 tests and 2 machines in dom: 1 conflict, 1 vanished, "
        + "1 redundant, 1 never run.\n",
    }
}

test "another folder's mistakes don't fail the run, and its skips aren't listed" {
  expect run_on_mac_and_win(
    two_teams,
    [
      "css/a.html [ Failure ]",
      "[ Mac ] css/a.html [ Crash ]",
      "css/b.svg [ WontFix ]",
      "dom/events [ Skip ]",
      "[ Win ] dom/a.html [ Slow ]",
      "domino/gone.html [ Crash ]",
    ],
    " --only ./dom/ --all-skips",
  )
    == CommandResult {
      stdout: "list:4: skipped: dom/events/click.html is skipped on every machine, by line 4\n"
        + "Checked 2 entries, 3 tests and 2 machines in dom: no problems.\n",
    }
}

test "an outer folder's entry is one of an inner folder's" {
  expect run_on_mac_and_win(
    "{two_teams} dom/events/key.html",
    [
      "dom [ Failure ]",
      "dom/a.html [ Failure ]",
      "[ Mac ] dom/events/click.html [ Failure ]",
      "dom/gone.html [ Crash ]",
    ],
    " --only dom/events/*",
  )
    == CommandResult {
      exit_code: 1,
      stdout: "list:3: redundant: dom/events/click.html [ Failure ] repeats line 1\n"
        + "Checked 2 entries, 2 tests and 2 machines in dom/events: 0 conflicts, 0 vanished, "
        + "1 redundant, 0 never run.\n",
    }
}

test "a conflict between paths names the folder's first test" {
  expect run_on_mac_and_win(
    two_teams,
    ["*.svg [ Timeout ]", "*/b.s* [ Crash ]", "css [ Failure ]", "[ Mac ] dom/b.svg [ Slow ]"],
    " --only dom",
  )
    == CommandResult {
      exit_code: 1,
      stdout: "list:2: conflict: */b.s* is [ Crash ] here but *.svg is [ Timeout ] on line 1, "
        + "and both decide dom/b.svg on win (Win)\n"
        + "Checked 3 entries, 3 tests and 2 machines in dom: 1 conflict, 0 vanished, "
        + "0 redundant, 0 never run.\n",
    }
}

test "a vanished entry is the folder's if its path begins with the folder and a slash" {
  expect run_on_mac_and_win(
    "{two_teams} dom/v.html?x=1",
    [
      "dom/fo* [ Slow ]",
      "*.png [ Failure ]",
      "dom/v.html [ Timeout ]",
      "domino/fo* [ Slow ]",
      "* [ Pass Failure ]",
      "[ Win ] * [ Crash ]",
    ],
    " --only dom",
  )
    == CommandResult {
      exit_code: 1,
      stdout: "list:6: conflict: * is [ Crash ] here but [ Pass Failure ] on line 5, "
        + "and both match win (Win)\n"
        + "list:1: vanished: no test matches dom/fo*\n"
        + "list:3: vanished: no test is at or under dom/v.html, but it has variants, "
        + "such as dom/v.html?x=1\n"
        + "Checked 4 entries, 4 tests and 2 machines in dom: 1 conflict, 2 vanished, "
        + "0 redundant, 0 never run.\n",
    }
}

test "--only * is the same as leaving it out" {
  expect run_on_mac_and_win(two_teams, ["dom/a.html [ Failure ]", "*.png [ Failure ]"], " --only *")
    == CommandResult {
      exit_code: 1,
      stdout: "list:2: vanished: no test matches *.png\n"
        + "Checked 2 entries, 6 tests and 2 machines: 0 conflicts, 1 vanished, 0 redundant, "
        + "0 never run.\n",
    }
}

test "--only refuses anything but a folder with a test in it, and quotes it" {
  given = each("dmo", "./dmo/", "dom/a.html", "dom*", "dom/**")
  expect run_on_mac_and_win(two_teams, ["dom/a.html [ Failure ]"], " --only {given}")
    == CommandResult {
      exit_code: 2,
      stderr: "--only: '{given}' isn't a folder with a test in it\n",
    }
}

test "--only can't be given twice" {
  options = each(" --only dom --only css", " --only dom --only dom", " --only * --only=dom")
  result = run_on_mac_and_win(two_teams, ["dom/a.html [ Failure ]"], options)
  expect result.exit_code == 2 and result.stdout == "" and result.stderr.contains("--only")
}

test "--only doesn't pass over a mistyped line in another folder" {
  expect run_on_mac_and_win(two_teams, ["[ Mca ] css/a.html [ Failure ]"], " --only dom")
    == CommandResult { exit_code: 2, stderr: "list:1: unknown tag or group 'Mca'\n" }
}

test "--only keeps the whole report's order" {
  expect run_on_mac_and_win(
    two_teams,
    ["css/a.html [ Skip ]", "*.svg [ Skip ]", "dom/a.html [ Skip ]", "*/a.html [ Skip ]"],
    " --only dom --all-skips",
  )
    == CommandResult {
      exit_code: 1,
      stdout: "list:3: redundant: dom/a.html [ Skip ] repeats line 4\n"
        + "list:2: skipped: dom/b.svg is skipped on every machine, by line 2\n"
        + "list:3: skipped: dom/a.html is skipped on every machine, by line 3\n"
        + "Checked 3 entries, 3 tests and 2 machines in dom: "
        + "0 conflicts, 0 vanished, 1 redundant, 0 never run.\n",
    }
}

test "with --only, a reason doesn't cite another folder's redundant line" {
  expect run_on_mac_and_win(
    two_teams,
    ["* [ Crash ]", "*.svg [ Crash ]", "css/b.svg [ Crash ]"],
    " --only dom",
  )
    == CommandResult {
      exit_code: 1,
      stdout: "list:2: redundant: *.svg [ Crash ] repeats line 1\n"
        + "Checked 2 entries, 3 tests and 2 machines in dom: "
        + "0 conflicts, 0 vanished, 1 redundant, 0 never run.\n",
    }
}

test "a line that another folder needs isn't reported, nor is one that's in no folder" {
  expect run_on_mac_and_win(
    "css/a.svg dom/a.svg",
    ["*.svg [ Crash ]", "dom/*.svg [ Slow ]", "*.png [ Failure ]"],
    " --only dom",
  ) == CommandResult { stdout: "Checked 2 entries, 1 test and 2 machines in dom: no problems.\n" }
}
