// Why a fleet still has what an earlier line declared, after a later one has added to it.
part of fleet

proof fn declarations_last(before: Fleet, after: Fleet, line: Str) {
  require every machine in before.machines { after.machines.has(machine) }
  require every name, term in before.terms {
    after.terms.get(name) is some(now) and identical(now, term)
  }

  claim if before.follows(line) { after.follows(line) }

  prove every name: Text {
    if before.terms.has(name) { identical(after.terms.get(name), before.terms.get(name)) }
  }
}
