// Inputs that several modules' tests share.
import ./entry { Entry }
import ./fleet
import ./inventory
import ./suite { Suite }

// No machine has Win7, and none is both Win and Debug.
pub const machines = """
  dimension os = Mac13 Mac14 Win7 Win11 Linux
  dimension build = Release Debug
  group Mac = Mac13 Mac14
  group Win = Win7 Win11
  group Posix = Mac Linux
  machine mac-rel = Mac13 Release
  machine mac-dbg = Mac14 Debug
  machine win-rel = Win11 Release
  machine linux-dbg = Linux Debug
  """

// Conditions for the slow models, with the positions of the machines above that meet them. Those
// are worked out by hand.
pub table Condition | text: Str       | machines: Str {
  always            | ""              | "0123"
  mac               | "[ Mac ]"       | "01"
  not_mac           | "[ Win Linux ]" | "23"
  debug             | "[ Debug ]"     | "13"
  release           | "[ Release ]"   | "02"
  mac_debug         | "[ Debug Mac ]" | "1"
  nowhere           | "[ Win Debug ]" | ""
  everywhere        | "[ Posix Win ]" | "0123"
}

pub fn Condition.matches(self, machine: Int) -> Bool { @machines.contains("{machine}") }

pub fn entries(text: Str) -> List<Entry> { entry.parse_all(text, fleet.parse(machines), []) }

// `tests` are separated by spaces.
pub fn suite_of(tests: Str, lines: [Str]) -> Suite {
  Suite(
    entries(lines.join("\n")),
    inventory.parse(tests.replace(" ", "\n")),
    fleet.parse(machines).machines,
  )
}
