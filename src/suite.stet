// The three inputs together, with each entry's path expanded to its tests.
import ./entry { Entry, are_in_line_order }
import ./fleet { Machine }
import ./inventory { Inventory }
import ./path_index { PathIndex, lists_covering }

// Tests that the same entries cover. They have the same expectations, so each audit looks at a
// cohort once, however many tests it has. `entries` are positions in the suite's list.
pub data Cohort { entries: List<Int>, tests: List<Text> }

pub type Suite {
  pub readonly entries: List<Entry>,
  pub readonly tests: Inventory,
  pub readonly machines: List<Machine>,
  pub readonly cohorts: List<Cohort>,
}
  claim @machines.size > 0
  claim every entry in @entries { entry.fits(@machines.size) }
  claim are_in_line_order(@entries)
  claim every at in 1..@tests.size { @tests[at - 1] < @tests[at] }
  // No test is in two cohorts, or in one twice.
  claim every test: Text { @cohorts.sum(cohort => cohort.tests.count_of(test)) <= 1 }
  claim every test in @tests {
    any cohort in @cohorts { cohort.tests.has(test) }
  }
  claim every cohort in @cohorts { cohort.tests.size > 0 }
  claim every cohort in @cohorts {
    every test in cohort.tests {
      @tests.has(test) and lists_covering(cohort.entries, @entries, test)
    }
  }
  claim are_led_in_order(@cohorts.map(cohort => cohort.tests))

// Whether no test comes before the first of its own group, or of an earlier one.
spec fn are_led_in_order(groups: [List<Text>]) -> Bool {
  every later, group in groups {
    every earlier in 0..later + 1 {
      groups[earlier].size > 0 and every test in group { groups[earlier][0] <= test }
    }
  }
}

pub fn Suite.new(
  take entries: List<Entry>,
  take tests: Inventory,
  take machines: List<Machine>,
) -> Suite {
  proved require machines.size > 0
  proved require every entry in entries { entry.fits(machines.size) }
  proved require are_in_line_order(entries)
  proved require every at in 1..tests.size { tests[at - 1] < tests[at] }
  claim result.entries == old entries
    and result.tests == old tests
    and result.machines == old machines

  index = PathIndex(entries)
  var groups = Map<List<Int>, List<Text>>()
  for at, test in tests {
    invariant every done in tests[..at] {
      any _, group in groups { group.has(done) }
    }

    invariant every _, group in groups { group.size > 0 }
    invariant every name: Text {
      groups.entry_list().sum(group => group.value.count_of(name)) == tests[..at].count_of(name)
    }

    invariant every covering, group in groups {
      every member in group {
        tests.has(member) and lists_covering(covering, entries, member)
      }
    }

    invariant are_led_in_order(groups.values())
    invariant every _, group in groups {
      every rest in tests[at..] { group[0] <= rest }
    }

    groups.get_or_insert(index.covering(entries, test), []).push(test)
  }

  spec grouped = groups.entry_list()
  var cohorts = List<Cohort>()
  for covering, group in take groups { cohorts.push(Cohort { entries: covering, tests: group }) }

  prove cohorts == grouped.map(group => Cohort { entries: group.key, tests: group.value })
  prove every name: Text { tests.count_of(name) <= 1 } by { none_repeats(tests, name) }
  Suite { entries, tests, machines, cohorts }
}

proof fn none_repeats(tests: [Text], name: Text) {
  require every at in 1..tests.size { tests[at - 1] < tests[at] }
  claim tests.count_of(name) <= 1
  claim if tests.count_of(name) > 0 { name <= tests[tests.size - 1] }

  if tests.size > 0 { none_repeats(tests[..tests.size - 1], name) }
}
