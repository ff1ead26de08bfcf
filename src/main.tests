// These tests run the real main on a simulated machine.
import server/scenarios { CommandResult, run_command, write_file }

const command = "--tests tests"

fn with_tool(scene: fn()) {
  scenarios.run(main, autostart: false, files: [("tests", "a.html\nb.html\n")], scene)
}

test "the inputs are counted" with scenarios {
  with_tool(() => {
    expect run_command(command) == CommandResult { stdout: "Checked 2 tests.\n" }
  })
}

test "input that can't be used is refused, with its place" with scenarios {
  with_tool(() => {
    expect run_command(command.replace("--tests tests", "--tests gone"))
      == CommandResult { exit_code: 2, stderr: "gone: no such file or folder\n" }

    write_file("tests", "a.html\n/\u{1b}b.html\n")
    expect run_command(command) == CommandResult {
      exit_code: 2,
      stderr: "tests:2: '/\u{fffd}b.html' isn't a plain relative path, such as fast/dom/a.html\n",
    }
  })
}
