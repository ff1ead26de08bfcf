// Entries that cover no test.
import server/scenarios { CommandResult }
import ../main { run_on_mac_and_win }

with scenarios

test "a vanished file that has variants comes with the first of them" {
  expect run_on_mac_and_win("a.html?x=2 a.html?x=10 a.html.ini b.html5?x=1", [
    "a.html [ Failure ]",
    "b.html [ Failure ]",
    "a.html?x=1 [ Failure ]",
  ])
    == CommandResult {
      exit_code: 1,
      stdout: "list:1: vanished: no test is at or under a.html, "
        + "but it has variants, such as a.html?x=10\n"
        + "list:2: vanished: no test is at or under b.html\n"
        + "list:3: vanished: no test is at or under a.html?x=1\n"
        + "Checked 3 entries, 4 tests and 2 machines: "
        + "0 conflicts, 3 vanished, 0 redundant, 0 never run.\n",
    }
}

test "a pattern that covers nothing has vanished" {
  many_wildcards = "*a".repeat(30) + "*b"
  expect run_on_mac_and_win(
    "dom/a.html virtual/gpu/a.html?x=2 virtual/gpu/a.html?x=10 virtual/gpu/dom/d.html b.html "
      + "c.html?q=1x {"a".repeat(200)}.html",
    [
      "dom/fo* [ Failure ]",
      "virtual/*/a.html [ Failure ]",
      "virtual/*/dom [ Failure ]",
      "virtual/*/css/ [ Failure ]",
      "b.html?* [ Failure ]",
      "c.html?q=*x [ Failure ]",
      "{many_wildcards} [ Failure ]",
      "virtual/*/dom/ [ Timeout ]",
    ],
  )
    == CommandResult {
      exit_code: 1,
      stdout: "list:1: vanished: no test matches dom/fo*\n"
        + "list:2: vanished: no test matches virtual/*/a.html, "
        + "but it has variants, such as virtual/gpu/a.html?x=10\n"
        + "list:3: vanished: no test matches virtual/*/dom\n"
        + "list:4: vanished: no test matches virtual/*/css/*\n"
        + "list:5: vanished: no test matches b.html?*\n"
        + "list:6: vanished: no test is at or under c.html?q=*x\n"
        + "list:7: vanished: no test matches {many_wildcards}\n"
        + "Checked 8 entries, 7 tests and 2 machines: "
        + "0 conflicts, 7 vanished, 0 redundant, 0 never run.\n",
    }
}

test "of many patterns that are alike, just those with no test have vanished" {
  numbers = List.filled_by(64, number => number.to_radix(2, 6))
  entries =
    numbers.map(digits => digits.char_list().map(digit => "*{digit}").join("") + " [ Failure ]")
  paths = numbers.filter(digits => digits != "000101").map(digits => "t/{digits}")
  expect run_on_mac_and_win("{paths.join(" ")}?v", entries.map(entry => entry[..]))
    == CommandResult {
      exit_code: 1,
      stdout: "list:6: vanished: no test matches *0*0*0*1*0*1\n"
        + "list:64: vanished: no test matches *1*1*1*1*1*1, "
        + "but it has variants, such as t/111111?v\n"
        + "Checked 64 entries, 63 tests and 2 machines: "
        + "0 conflicts, 2 vanished, 0 redundant, 0 never run.\n",
    }
}

test "with an empty inventory, even * has vanished, and is in no conflict" {
  expect run_on_mac_and_win("", ["* [ Crash ]", "[ Mac ] * [ Failure ]"]) == CommandResult {
    exit_code: 1,
    stdout: "list:1: vanished: no test is at or under *\n"
      + "list:2: vanished: no test is at or under *\n"
      + "Checked 2 entries, 0 tests and 2 machines: "
      + "0 conflicts, 2 vanished, 0 redundant, 0 never run.\n",
  }
}
