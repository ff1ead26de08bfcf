// The command. Only this module reads files or prints.
import cli
import io
import printf
import ./audit
import ./checker
import ./entry
import ./fleet
import ./folders
import ./inventory
import ./lines { InvalidFile }
import ./report
import ./suite { Suite }

// Audits a list of test expectations.
data Options {
  expectations: cli.File,  // the list of known failures and skips
  tests: cli.File,         // the test inventory, with one path on each line
  machines: cli.File,      // the platform tags, their groups and the build machines
  all_skips: Bool,         // also list the tests that a skip with no condition disables
  only: Text = "*",        // check just the tests in this folder, at any depth
}

Options is cli.Cli {
  expectations as "EXPECTATIONS",
  tests as "--tests FILE",
  machines as "--machines FILE",
  only as "--only FOLDER"
}

table Exit     | code: u8 {
  clean        | 0
  has_findings | 1
  bad_input    | 2
  output_lost  | 3
}

data BadInput { messages: List<Text> }

fn load<T: Owned>(file: cli.File, parse: fn(Str) -> T fails InvalidFile) -> T {
  contents = io.read(file.path()) catch e { fail BadInput { messages: ["{e.unquoted()}"] } }
  parse(lines.decode(contents)) catch e {
    fail BadInput {
      messages: e.mistakes.map(mistake => match mistake.line {
        some(line) => "{file.text()}:{line}: {mistake.reason}"
        none => "{file.text()}: {mistake.reason}"
      }),
    }
  }
}

fn run(options: Options) -> Exit {
  // What's printed is the whole report on the folder that was named, and the exit code goes by it.
  // Without --only, that says whether the list is sound.
  claim if succeeds and result != :output_lost {
    any checker.report_on(checked, all_skips, reported) returned found {
      all_skips == options.all_skips
        and folders.parse(options.only, checked.tests) returns named
        and reported == named
        and result == (if report.is_clean(found.notes) { Exit.clean } else { :has_findings })
        and (options.only != "*" or (result == :clean) == audit.is_sound(checked))
        and any print(output) returned _ {
          output == found.lines(options.expectations.text(), checked)
        }
    }
  }

  // The machines that are audited are all those of the machines file.
  claim before checker.report_on(checked, _, _) {
    any io.read(from, _) returned contents {
      from == options.machines.path()
        and lines.decode(contents) returns text
        and fleet.parse(text) returns declared
        and checked.machines == declared.machines
    }
  }

  tests = load(options.tests, inventory.parse)
  builders = load(options.machines, fleet.parse)
  entries = load(options.expectations, text => entry.parse_all(text, builders, tests))
  folder = folders.parse(options.only, tests) catch e {
    fail BadInput { messages: ["--only: {e.reason}"] }
  }

  checked = Suite(entries, tests, builders.machines)
  outcome = checker.report_on(checked, options.all_skips, folder)
  print(outcome.lines(options.expectations.text(), checked)) catch e {
    io.print_error("the report is incomplete: {e.unquoted()}")
    return :output_lost
  }

  if report.is_clean(outcome.notes) { :clean } else { :has_findings }
}

fn print(output: [Text]) {
  io.with_stdout(add => {
    for line in output { add("{printf.replace_control_chars(line)}\n") }
  })
}

fn main() -> u8 {
  options = cli.read<Options>("expectcheck", reject_repeats: true) catch e { return cli.report(e) }
  exit = run(options) catch e {
    for message in e.messages { io.print_error(printf.replace_control_chars(message)) }
    Exit.bad_input
  }

  exit.code
}
