// Runs the real main on a simulated machine. This has the helpers for that, and the tests of the
// exit codes. The other tests of the whole command are in command/, with a file for each subject.
import server/scenarios { CommandResult, run_command }
import ./drawn_fleets { DrawnFleet }
import ./drawn_lists { Listing }
import ./samples

with scenarios

// The command's three files. Each has its field's name on the simulated disk.
pub data Files { list: Text, tests: Text, machines: Text }
pub type File = list | tests | machines

pub const sound = Files {
  list: "a.html [ Failure ]\n[ Mac ] b.html [ Skip ]\n",
  tests: "a.html\nb.html\n",
  machines: samples.machines,
}

pub const mac_and_win = "dimension os = Mac Win\nmachine mac = Mac\nmachine win = Win\n"

const command = "list --tests tests --machines machines"

fn run_tool(arguments: Str, list: [u8], tests: [u8], machines: [u8]) -> CommandResult {
  var result = CommandResult {}
  files = [("list", list), ("tests", tests), ("machines", machines)]
  scenarios.run(main, autostart: false, files: files, () => { result = run_command(arguments) })
  result
}

pub fn Files.run(self, options: Str = "") -> CommandResult {
  run_tool(command + options, @list, @tests, @machines)
}

// Runs it with other contents in one file, which needn't be text.
pub fn Files.run_with(self, file: File, contents: [u8]) -> CommandResult {
  match file {
    :list => run_tool(command, contents, @tests, @machines)
    :tests => run_tool(command, @list, contents, @machines)
    :machines => run_tool(command, @list, @tests, contents)
  }
}

pub fn Files.text_of(self, file: File) -> Text {
  match file {
    :list => @list
    :tests => @tests
    :machines => @machines
  }
}

// `paths` are the inventory's, separated by spaces.
pub fn run_on_mac_and_win(paths: Str, entries: [Str], options: Str = "") -> CommandResult {
  tests = paths.replace(" ", "\n")
  Files { list: entries.join("\n"), tests, machines: mac_and_win }.run(options)
}

pub fn files_of(fleet: DrawnFleet, list: Listing) -> Files {
  Files {
    list: list.text.map(line => "{line}\n").join(""),
    tests: "# All tests\n\n{drawn_lists.tests.reversed().join("\r\n")}\n./top\n",
    machines: fleet.text(),
  }
}

test "a sound list exits with 0" {
  expect sound.run()
    == CommandResult { stdout: "Checked 2 entries, 2 tests and 4 machines: no problems.\n" }
}

test "any finding makes the exit code 1" {
  list = each(
    "gone.html [ Failure ]",
    "a.html [ Pass ]",
    "a.html [ Crash ]\na.html [ Skip ]",
    "[ Posix ] a.html [ Skip ]\n[ Win ] a.html [ Skip ]",
  )
  result = sound.run_with(:list, list)
  expect result.exit_code == 1 and result.stdout.lines().size == 2 and result.stderr == ""
}

test "input that can't be used is refused, with its place" {
  expect run_tool("list --tests gone --machines machines", sound.list, sound.tests, sound.machines)
    == CommandResult { exit_code: 2, stderr: "gone: no such file or folder\n" }

  // Each mistake is added to the last, and hides those in the files that are read later.
  var files = copy sound
  files.list = "[ Mca ] a.html [ Skip ]\nb.html [ Skip ]\nb.html [ ]\n"
  expect files.run() == CommandResult {
    exit_code: 2,
    stderr: "list:1: unknown tag or group 'Mca'\nlist:3: the list of results is empty\n",
  }

  files.machines = ""
  expect files.run() == CommandResult { exit_code: 2, stderr: "machines: no machine is declared\n" }

  files.machines = "group G = \u{1b}Mac\n"
  expect files.run()
    == CommandResult { exit_code: 2, stderr: "machines:1: unknown tag or group '\u{fffd}Mac'\n" }

  files.tests = "a.html\n/b.html\n"
  expect files.run() == CommandResult {
    exit_code: 2,
    stderr: "tests:2: '/b.html' isn't a plain relative path, such as fast/dom/a.html\n",
  }

  files.tests = "a.html\n/\u{1b}b.html\n"
  expect files.run() == CommandResult {
    exit_code: 2,
    stderr: "tests:2: the path has a character that can't be seen, U+001B\n",
  }
}
