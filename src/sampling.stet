// Picks a few machines to stand for all of them, since a test's entries can tell only a few apart.
import bitset { BitSet }
import ./entry { Entry }

// Whether each of the entries at `positions` matches both machines or neither.
pub spec fn are_alike(entries: [Entry], positions: [Int], one: Int, other: Int) -> Bool {
  every at in positions {
    0 <= at < entries.size and entries[at].machines.has(one) == entries[at].machines.has(other)
  }
}

// Whether these are real machines, and every machine is like one of them.
pub spec fn are_samples(samples: [Int], entries: [Entry], positions: [Int], count: Int) -> Bool {
  (every sample in samples { 0 <= sample < count }) and every machine in 0..count {
    any sample in samples { are_alike(entries, positions, machine, sample) }
  }
}

// Machines share a label until an entry tells them apart. It names the step that last did so, and
// one machine that got it then.
data Label { step: Int, machine: Int }

pub fn samples_for(entries: [Entry], positions: [Int], count: Size) -> List<Int> {
  proved require every at in positions { 0 <= at < entries.size and entries[at].fits(count) }
  claim are_samples(result, entries, positions, count)

  var labels = List.filled(count, Label { step: -1, machine: 0 })
  for step, at in positions {
    invariant every one in 0..count {
      every other in 0..count {
        if labels[one] == labels[other] { are_alike(entries, positions[..step], one, other) }
      }
    }

    if entries[at].has_condition { tell_apart(edit labels, entries[at].machines, step) }
  }

  var samples = Map<Label, Int>()
  for machine, label in labels {
    invariant every own, sample in samples { 0 <= sample < count and labels[sample] == own }
    invariant every done in 0..machine { samples.has(labels[done]) }

    _ = samples.get_or_insert(label, machine)
  }

  samples.values()
}

// Gives the matching machines new labels, which they share only if they shared their old ones.
fn tell_apart(edit labels: List<Label>, matching: BitSet, step: Int) {
  proved require every label in labels { label.step < step }
  proved require every machine in matching.list() { 0 <= machine < labels.size }
  claim labels.size == (old labels).size and every label in labels { label.step <= step }
  claim every one in 0..labels.size {
    every other in 0..labels.size {
      if labels[one] == labels[other] {
        (old labels)[one] == (old labels)[other] and matching.has(one) == matching.has(other)
      }
    }
  }

  var firsts = Map<Label, Int>()
  machines = matching.list()
  for done, machine in machines {
    invariant every label, first in firsts {
      0 <= first < labels.size and (old labels)[first] == label
    }

    invariant every at, label in labels {
      if machines[..done].has(at) {
        label.step == step
          and 0 <= label.machine < labels.size
          and (old labels)[label.machine] == (old labels)[at]
      } else {
        label == (old labels)[at]
      }
    }

    first = firsts.get_or_insert(labels[machine], machine)
    labels[machine] = Label { step, machine: first }
  }
}
