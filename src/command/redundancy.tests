// Lines that change nothing. Those that skip a test are in skips.tests.
import server/scenarios { CommandResult }
import ../main { run_on_mac_and_win }

with scenarios

test "a reason with two causes cuts its long list of lines short" {
  overriding = "abcdefg".char_list().map(name => "f/{name}.html")
  entries = ["* [ Crash ]", "f [ Crash ]"] + overriding.map(path => "{path} [ Failure ]")
  expect run_on_mac_and_win("{overriding.join(" ")} f/h.html", entries.map(entry => entry[..]))
    == CommandResult {
      exit_code: 1,
      stdout: "list:2: redundant: f [ Crash ] repeats line 1, "
        + "and elsewhere is overridden by lines 3, 4, 5, 6, 7 and 2 more\n"
        + "Checked 9 entries, 8 tests and 2 machines: "
        + "0 conflicts, 0 vanished, 1 redundant, 0 never run.\n",
    }
}
