// Inputs that several modules' tests share.
import ./entry { Entry }
import ./fleet
import ./inventory
import ./suite { Suite }

// No machine has Win7, and none is both Win and Debug.
pub const machines = """
  dimension os = Mac13 Mac14 Win7 Win11 Linux
  dimension build = Release Debug
  group Mac = Mac13 Mac14
  group Win = Win7 Win11
  group Posix = Mac Linux
  machine mac-rel = Mac13 Release
  machine mac-dbg = Mac14 Debug
  machine win-rel = Win11 Release
  machine linux-dbg = Linux Debug
  """

pub fn entries(text: Str) -> List<Entry> { entry.parse_all(text, fleet.parse(machines), []) }

// `tests` are separated by spaces.
pub fn suite_of(tests: Str, lines: [Str]) -> Suite {
  Suite(
    entries(lines.join("\n")),
    inventory.parse(tests.replace(" ", "\n")),
    fleet.parse(machines).machines,
  )
}
