// The build machines, and the tags and groups by which an entry's condition picks some of them.
import ./lines { Invalid, InvalidFile, Mistake }

// `configuration` has one tag of each dimension.
pub data Machine { name: Text, configuration: List<Text> }

// What a word in a condition stands for: one tag, or all the tags of a group.
data Term { dimension: Text, tags: Set<Text> }

pub type Fleet {
  pub readonly machines: List<Machine> = [],
  dimensions: List<Text> = [],
  terms: Map<Text, Term> = Map(),
}

pub fn parse(text: Str) -> Fleet {
  // With no machines, every line would look redundant and every test disabled.
  claim if succeeds { result.machines.size > 0 }

  var fleet = Fleet {}
  _ = lines.parse_each(text, (_, line) => fleet.declare(line))
  if fleet.machines.is_empty() {
    fail InvalidFile { mistakes: [Mistake { line: none, reason: "no machine is declared" }] }
  }

  fleet
}

// Returns the positions of the machines that meet a condition.
pub fn Fleet.matching(self, condition: [Str]) -> Set<Int> {
  terms = condition.map(word => copy @term(word))
  var found = Set<Int>()
  for at, machine in @machines {
    if machine.meets(terms) { found.add(at) }
  }

  found
}

// Terms of one dimension are alternatives, and every dimension that's mentioned has to be met.
fn Machine.meets(self, terms: [Term]) -> Bool {
  terms.all(term => terms.any(other => other.dimension == term.dimension and @has(other)))
}

fn Machine.has(self, term: Term) -> Bool { @configuration.any(tag => term.tags.has(tag)) }

fn Fleet.term(self, word: Str) -> read Term {
  @terms.get(word) else fail Invalid { reason: "unknown tag or group '{word}'" }
}

fn Fleet.declare(edit self, line: Str) {
  (head, tail) = line.cut('=')
  members = (tail else "").words().list()
  match head.words().list() {
    ["dimension", name] if members.size > 0 => @add_dimension(name, members)
    ["group", name] if members.size > 0 => @add_group(name, members)
    ["machine", name] if members.size > 0 => @add_machine(name, members)
    else => fail Invalid { reason: "expected dimension, group or machine, and then NAME = TAG..." }
  }
}

fn Fleet.add_dimension(edit self, name: Str, tags: [Str]) {
  if @machines.size > 0 {
    fail Invalid { reason: "dimensions have to come before machines" }
  }

  if @dimensions.has(name) {
    fail Invalid { reason: "dimension '{name}' is declared twice" }
  }

  @dimensions.push(name)
  for tag in tags {
    @add_term(tag, Term { dimension: name, tags: Set<Text>.of([tag]) })
  }
}

// A group may hold groups that were declared earlier, so there can't be a cycle.
fn Fleet.add_group(edit self, name: Str, members: [Str]) {
  require members.size > 0

  var group = copy @term(members[0])
  for member in members[1..] {
    term = @term(member)
    if term.dimension != group.dimension {
      fail Invalid { reason: "group '{name}' mixes {group.dimension} with {term.dimension}" }
    }

    group.tags.add_all(term.tags)
  }

  @add_term(name, group)
}

fn Fleet.add_term(edit self, name: Str, take term: Term) {
  if name.bytes.any(byte => byte is '[' | ']' | '=' | ',') {
    fail Invalid { reason: "'{name}' can't be a name, since it has one of [ ] = ," }
  }

  if @terms.has(name) {
    fail Invalid { reason: "tag or group '{name}' is declared twice" }
  }

  @terms[name] = term
}

fn Fleet.add_machine(edit self, name: Str, tags: [Str]) {
  if @machines.any(machine => machine.name == name) {
    fail Invalid { reason: "machine '{name}' is declared twice" }
  }

  for tag in tags {
    if not @term(tag).tags.has(tag) { fail Invalid { reason: "'{tag}' is a group, not a tag" } }
  }

  for dimension in @dimensions {
    if tags.count(tag => @term(tag).dimension == dimension) != 1 {
      fail Invalid { reason: "machine '{name}' needs exactly one tag of {dimension}" }
    }
  }

  @machines.push(Machine { name, configuration: tags.map(tag => "{tag}") })
}
