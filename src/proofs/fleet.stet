// Why a fleet still has what an earlier line declared, after a later one has added to it, and why a
// condition names each machine that meets it.
part of fleet

proof fn declarations_last(before: Fleet, after: Fleet, line: Str) {
  require every machine in before.machines { after.machines.has(machine) }
  require every name, term in before.terms {
    after.terms.get(name) is some(now) and identical(now, term)
  }

  claim if before.follows(line) { after.follows(line) }

  prove every name: Text {
    if before.terms.has(name) { identical(after.terms.get(name), before.terms.get(name)) }
  }
}

pub proof fn a_condition_names_its_machines(fleet: Fleet, condition: [Str]) {
  claim every at: Int {
    if condition.size > 0 and fleet.knows(condition[0]) and fleet.is_met_by(condition, at) {
      any word in condition { fleet.names(word, at) }
    }
  }
}
