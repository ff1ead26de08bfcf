// How the three files are read: their encoding, the inventory and the machines.
import server/scenarios { CommandResult }
import ../main { File, Files, run_on_mac_and_win, sound }
import ../samples

with scenarios

test "a comment can't hide the lines after a lone carriage return" {
  (file, text, line) = each(
    (File.list, "# c\rdom/a.html [ Failure ]\rdom/a.html [ Crash ]\r", 1),
    (File.tests, "a.html\n# c\rb.html\n", 2),
    (File.machines, "{samples.machines} # c\rmachine old = Win7 Debug\n", 9),
  )
  expect sound.run_with(file, text) == CommandResult {
    exit_code: 2,
    stderr: "{file.name}:{line}: a line has to end with LF or CR LF, "
      + "but this has another line break\n",
  }
}

test "a file that isn't UTF-8 is refused at its first such line" {
  file = each(File.all)
  latin_e: [u8] = [0xe9]
  text = concat(["# café\r\n# caf", latin_e, "\n\n# r", latin_e, "sum", latin_e])
  expect sound.run_with(file, text)
    == CommandResult { exit_code: 2, stderr: "{file.name}:2: it isn't UTF-8 text\n" }
}

test "a character that can't be seen doesn't make a path into another" {
  (file, text, code) = each(
    (File.tests, "b.html\n\u{feff}a.html\n", "FEFF"),  // Two files were joined by cat.
    (File.tests, "# From find -print0\nb.html\u{0}a.html\u{0}", "0000"),
    (File.tests, "b.html\na.html\treftest\n", "0009"),
    (File.list, "b.html [ Crash ]\na.html\u{a0}[ Failure ]\n", "00A0"),
    (File.list, "b.html [ Crash ]\na.\u{200b}html [ Failure ]\n", "200B"),
  )
  expect sound.run_with(file, text) == CommandResult {
    exit_code: 2,
    stderr: "{file.name}:2: the path has a character that can't be seen, U+{code}\n",
  }
}

test "an inventory that lists a folder is refused" {
  expect run_on_mac_and_win("f/g/a.html f.html f-x/a.html f", ["f/ [ Failure ]"])
    == CommandResult { exit_code: 2, stderr: "tests:4: 'f' is a folder, not a test\n" }

  // This is what `find .` prints.
  expect run_on_mac_and_win(". ./f ./f/g ./f/g/a.html", ["f/ [ Failure ]"]) == CommandResult {
    exit_code: 2,
    stderr: "tests:1: '.' isn't a plain relative path, such as fast/dom/a.html\n"
      + "tests:2: 'f' is a folder, not a test\n"
      + "tests:3: 'f/g' is a folder, not a test\n",
  }
}

test "a test isn't a folder just because another's name or variant begins with it" {
  expect run_on_mac_and_win("f f.html f-x/a.html v.html?p=a v.html?p=a/b", ["f [ Failure ]"])
    == CommandResult { stdout: "Checked 1 entry, 5 tests and 2 machines: no problems.\n" }
}

test "the last machine of a long file is audited" {
  macs = each(64, 256, 1024)
  fleet = List.filled_by(macs, at => "machine mac{at + 1} = Mac\n").join("")
  files = Files {
    list: "[ Win ] a.html [ Failure ]\n",
    tests: "a.html\n",
    machines: "dimension os = Mac Win\n{fleet}machine win = Win\n",
  }

  expect files.run() == CommandResult {
    stdout: "Checked 1 entry, 1 test and {(macs + 1).with_commas()} machines: no problems.\n",
  }
}

test "a machine that lacks a dimension is refused" {
  machines = "dimension os = Mac Win\ndimension build = Release Debug\n"
    + "machine mac = Mac Release\nmachine win = Win\n"
  expect Files { list: "a.html [ Failure ]\n", tests: "a.html\n", machines }.run()
    == CommandResult {
      exit_code: 2,
      stderr: "machines:4: machine 'win' needs exactly one tag of build\n",
    }
}
