// Picks a few machines to stand for all of them, since a test's entries can tell only a few apart.
import ./entry { Entry }

// Whether each of the entries at `positions` matches both machines or neither.
pub spec fn are_alike(entries: [Entry], positions: [Int], one: Int, other: Int) -> Bool {
  every at in positions {
    0 <= at < entries.size and entries[at].machines.has(one) == entries[at].machines.has(other)
  }
}

// Whether these are real machines, and every machine is like one of them.
pub spec fn are_samples(samples: [Int], entries: [Entry], positions: [Int], count: Int) -> Bool {
  (every sample in samples { 0 <= sample < count }) and every machine in 0..count {
    any sample in samples { are_alike(entries, positions, machine, sample) }
  }
}

// Machines share a label until an entry tells them apart. It names the step that last did so, and
// one machine that got it then.
data Label { step: Int, machine: Int }

pub fn samples_for(entries: [Entry], positions: [Int], count: Size) -> List<Int> {
  claim are_samples(result, entries, positions, count)

  var labels = List.filled(count, Label { step: -1, machine: 0 })
  for step, at in positions {
    if entries[at].has_condition { tell_apart(edit labels, entries[at].machines, step) }
  }

  var samples = Map<Label, Int>()
  for machine, label in labels { _ = samples.get_or_insert(label, machine) }

  samples.values()
}

// Gives the matching machines new labels, which they share only if they shared their old ones.
fn tell_apart(edit labels: List<Label>, matching: Set<Int>, step: Int) {
  var firsts = Map<Label, Int>()
  for machine in matching {
    first = firsts.get_or_insert(labels[machine], machine)
    labels[machine] = Label { step, machine: first }
  }
}
