// These tests run the real main on a simulated machine.
import server/scenarios { CommandResult, run_command, write_file }
import ./samples

const command = "list --tests tests --machines machines"

fn with_tool(scene: fn()) {
  scenarios.run(
    main,
    autostart: false,
    files: [
      ("list", "a.html [ Failure ]\n[ Mac ] b.html [ Skip ]\n"),
      ("tests", "a.html\nb.html\n"),
      ("machines", samples.machines),
    ],
    scene,
  )
}

test "a sound list exits with 0" with scenarios {
  with_tool(() => {
    expect run_command(command)
      == CommandResult { stdout: "Checked 2 entries, 2 tests and 4 machines: no problems.\n" }
  })
}

test "any finding makes the exit code 1" with scenarios {
  with_tool(() => {
    write_file(
      "list",
      each(
        "gone.html [ Failure ]",
        "a.html [ Pass ]",
        "a.html [ Crash ]\na.html [ Skip ]",
        "[ Posix ] a.html [ Skip ]\n[ Win ] a.html [ Skip ]",
      ),
    )
    result = run_command(command)
    expect result.exit_code == 1 and result.stdout.lines().size == 2 and result.stderr == ""
  })
}

test "deliberate skips are listed on request, and aren't problems" with scenarios {
  with_tool(() => {
    write_file("list", "a.html [ Skip ]")
    expect run_command("{command} --all-skips") == CommandResult {
      stdout: "list:1: skipped: a.html is skipped on every machine, by line 1\n"
        + "Checked 1 entry, 2 tests and 4 machines: no problems.\n",
    }
  })
}

test "input that can't be used is refused, with its place" with scenarios {
  with_tool(() => {
    expect run_command(command.replace("--tests tests", "--tests gone"))
      == CommandResult { exit_code: 2, stderr: "gone: no such file or folder\n" }

    write_file("list", "[ Mca ] a.html [ Skip ]\nb.html [ Skip ]\nb.html [ ]\n")
    expect run_command(command) == CommandResult {
      exit_code: 2,
      stderr: "list:1: unknown tag or group 'Mca'\nlist:3: the list of results is empty\n",
    }

    write_file("machines", "")
    expect run_command(command)
      == CommandResult { exit_code: 2, stderr: "machines: no machine is declared\n" }

    write_file("tests", "a.html\n/\u{1b}b.html\n")
    expect run_command(command) == CommandResult {
      exit_code: 2,
      stderr: "tests:2: '/\u{fffd}b.html' isn't a plain relative path, such as fast/dom/a.html\n",
    }
  })
}

test "a comment can't hide the lines after a lone carriage return" with scenarios {
  with_tool(() => {
    (file, text, line) = each(
      ("list", "# c\rdom/a.html [ Failure ]\rdom/a.html [ Crash ]\r", 1),
      ("tests", "a.html\n# c\rb.html\n", 2),
      ("machines", "{samples.machines} # c\rmachine old = Win7 Debug\n", 9),
    )
    write_file(file, text)
    expect run_command(command) == CommandResult {
      exit_code: 2,
      stderr: "{file}:{line}: a line has to end with LF or CR LF, "
        + "but this has another line break\n",
    }
  })
}
