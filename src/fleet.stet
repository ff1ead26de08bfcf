// The build machines, and the tags and groups by which an entry's condition picks some of them.
import bitset { BitSet }
import ./lines { Invalid, InvalidFile, Mistake }

part proofs/fleet

// `configuration` has one tag of each dimension.
pub data Machine { name: Text, configuration: List<Text> }

// What a word in a condition stands for: one tag, or all the tags of a group.
data Term { dimension: Text, tags: Set<Text> }

pub type Fleet {
  pub readonly machines: List<Machine> = [],
  dimensions: List<Text> = [],
  terms: Map<Text, Term> = Map(),
}
  // A name stands only for real tags, all of its own dimension.
  claim every _, term in @terms {
    @dimensions.has(term.dimension)
      and every tag in term.tags { is_tag_of(@terms, tag, term.dimension) }
  }
  claim every machine in @machines { is_configuration(machine.configuration, @terms, @dimensions) }
  // No later declaration changes what a name means.
  claim every method {
    every name, term in old @terms { @terms.get(name) is some(now) and identical(now, term) }
  }

spec fn stands_for(terms: Map<Text, Term>, name: Str, tag: Str) -> Bool {
  terms.get(name) is some(term) and term.tags.has(tag)
}

spec fn is_tag_of(terms: Map<Text, Term>, tag: Str, dimension: Str) -> Bool {
  terms.get(tag) is some(term) and term.dimension == dimension and term.tags.has(tag)
}

// Whether these are one tag of each dimension, and nothing else.
spec fn is_configuration(tags: [Text], terms: Map<Text, Term>, dimensions: [Text]) -> Bool {
  (every tag in tags { stands_for(terms, tag, tag) })
    and (every dimension in dimensions {
      any tag in tags { is_tag_of(terms, tag, dimension) }
    })
    and every tag in tags {
      every other in tags {
        if are_alike(terms, tag, other) { tag == other }
      }
    }
}

spec fn has_one_of(tags: [Str], terms: Map<Text, Term>, dimension: Str) -> Bool {
  (any tag in tags { is_tag_of(terms, tag, dimension) }) and every tag in tags {
    every other in tags {
      if is_tag_of(terms, tag, dimension) and is_tag_of(terms, other, dimension) { tag == other }
    }
  }
}

// Whether two names are of the same dimension.
spec fn are_alike(terms: Map<Text, Term>, name: Str, other: Str) -> Bool {
  terms.get(name) is some(one) and terms.get(other) is some(two) and one.dimension == two.dimension
}

// A machine meets a condition if each of its tags is named there, itself or through a group, or
// else is of a dimension that the condition doesn't mention.
pub spec fn Fleet.is_met_by(self, condition: [Str], at: Int) -> Bool {
  0 <= at < @machines.size and every tag in @machines[at].configuration {
    (any word in condition { stands_for(@terms, word, tag) })
      or every word in condition { not are_alike(@terms, word, tag) }
  }
}

// Whether the word is one of the machine's tags, or a group with one of them.
pub spec fn Fleet.names(self, word: Str, at: Int) -> Bool {
  0 <= at < @machines.size
    and any tag in @machines[at].configuration { stands_for(@terms, word, tag) }
}

pub spec fn Fleet.knows(self, word: Str) -> Bool { @terms.has(word) }

// Whether the line is a declaration, and the fleet has all that it declares.
spec fn Fleet.follows(self, line: Str) -> Bool {
  opaque
  (head, tail) = line.cut('=')
  members = (tail else "").words().list()
  match head.words().list() {
    ["dimension", name] => every tag in members { is_tag_of(@terms, tag, name) }
    ["group", name] => is_group_of(@terms, name, members)
    ["machine", name] => @machines.has(Machine { name, configuration: members.map(tag => "{tag}") })
    else => false
  }
}

spec fn is_group_of(terms: Map<Text, Term>, name: Str, members: [Str]) -> Bool {
  terms.has(name) and (every member in members { terms.has(member) }) and every tag: Text {
    stands_for(terms, name, tag) == any member in members { stands_for(terms, member, tag) }
  }
}

pub fn parse(text: Str) -> Fleet {
  // No line is passed over: each is blank or a comment, or the fleet has what it declares.
  claim if succeeds {
    every line in text.lines() {
      lines.says_nothing(line) or result.follows(lines.content_of(line))
    }
  }

  // With no machines, every line would look redundant and every test disabled.
  claim if succeeds { result.machines.size > 0 }

  var fleet = Fleet {}
  (rows, unread) = lines.try_each(text, (number, content) => (number, "{content}"))
  var mistakes = List<Mistake>()
  for done, (number, content) in rows {
    invariant if mistakes.is_empty() {
      every row in rows[..done] { fleet.follows(row.1) }
    }

    spec before = fleet
    fleet.declare(content) catch e { mistakes.push(Mistake { line: number, reason: e.reason }) }
    prove every row in rows {
      if before.follows(row.1) { fleet.follows(row.1) }
    } by {
      declarations_last(before, fleet, row.1)
    }
  }

  lines.refuse_any(unread + mistakes)
  if fleet.machines.is_empty() {
    fail InvalidFile { mistakes: [Mistake { line: none, reason: "no machine is declared" }] }
  }

  fleet
}

// Returns the positions of the machines that meet a condition.
pub fn Fleet.matching(self, condition: [Str]) -> BitSet {
  claim succeeds == every word in condition { @knows(word) }
  claim if succeeds {
    every at: Int { result.has(at) == @is_met_by(condition, at) }
  }

  terms = condition.map(word => copy @term(word))
  prove terms.size == condition.size and every at, word in condition {
    @terms.get(word) is some(term) and identical(term, terms[at])
  }

  var found = BitSet()
  for at, machine in @machines {
    is_met = machine.meets(terms)
    prove if is_met { @is_met_by(condition, at) }
    prove if @is_met_by(condition, at) {
      every term in terms {
        any other in terms {
          other.dimension == term.dimension
            and any tag in machine.configuration { other.tags.has(tag) }
        }
      }
    }

    if is_met { found.add(at) }
  }

  found
}

// Terms of one dimension are alternatives, and every dimension that's mentioned has to be met.
fn Machine.meets(self, terms: [Term]) -> Bool {
  terms.all(term => terms.any(other => other.dimension == term.dimension and @has(other)))
}

fn Machine.has(self, term: Term) -> Bool { @configuration.any(tag => term.tags.has(tag)) }

fn Fleet.term(self, word: Str) -> read Term {
  @terms.get(word) else fail Invalid { reason: "unknown tag or group '{word}'" }
}

fn Fleet.declare(edit self, line: Str) {
  claim if succeeds { @follows(line) }
  claim every machine in old @machines { @machines.has(machine) }

  (head, tail) = line.cut('=')
  members = (tail else "").words().list()
  match head.words().list() {
    ["dimension", name] if members.size > 0 => @add_dimension(name, members)
    ["group", name] if members.size > 0 => @add_group(name, members)
    ["machine", name] if members.size > 0 => @add_machine(name, members)
    else => fail Invalid { reason: "expected dimension, group or machine, and then NAME = TAG..." }
  }
}

fn Fleet.add_dimension(edit self, name: Str, tags: [Str]) {
  // Each tag is of this dimension, and stands only for itself.
  claim if succeeds {
    every tag in tags {
      is_tag_of(@terms, tag, name)
        and every other: Text { stands_for(@terms, tag, other) == (other == tag) }
    }
  }

  claim every word, _ in @terms { (old @terms).has(word) or tags.has(word) }
  claim @machines == old @machines

  if @machines.size > 0 {
    fail Invalid { reason: "dimensions have to come before machines" }
  }

  if @dimensions.has(name) {
    fail Invalid { reason: "dimension '{name}' is declared twice" }
  }

  @dimensions.push(name)
  for tag in tags {
    add_term(edit @terms, tag, Term { dimension: name, tags: Set<Text>.of([tag]) })
  }
}

// A group may hold groups that were declared earlier, so there can't be a cycle.
fn Fleet.add_group(edit self, name: Str, members: [Str]) {
  require members.size > 0

  // A group stands for exactly the tags that its members do, however deeply they nest.
  claim if succeeds {
    every tag: Text {
      stands_for(@terms, name, tag) == any member in members { stands_for(old @terms, member, tag) }
    }
  }

  claim if succeeds { is_group_of(@terms, name, members) }
  claim if succeeds {
    every member in members { are_alike(@terms, name, member) }
  }

  claim every word, _ in @terms { (old @terms).has(word) or word == name }
  claim @machines == old @machines

  var group = copy @term(members[0])
  for at in 1..members.size {
    invariant every tag: Text {
      group.tags.has(tag) == any member in members[..at] { stands_for(@terms, member, tag) }
    }

    // The members so far are all of the group's dimension.
    invariant every member in members[..at] {
      @terms.get(member) is some(term) and term.dimension == group.dimension
    }

    term = @term(members[at])
    if term.dimension != group.dimension {
      fail Invalid { reason: "group '{name}' mixes {group.dimension} with {term.dimension}" }
    }

    group.tags.add_all(term.tags)
  }

  // The group's tags are real, as its members' are. Without this, the search is near its limit.
  prove every tag in group.tags { is_tag_of(@terms, tag, group.dimension) }
  add_term(edit @terms, name, group)
}

fn add_term(edit terms: Map<Text, Term>, name: Str, take term: Term) {
  if name.bytes.any(byte => byte is '[' | ']' | '=' | ',') {
    fail Invalid { reason: "'{name}' can't be a name, since it has one of [ ] = ," }
  }

  if terms.has(name) {
    fail Invalid { reason: "tag or group '{name}' is declared twice" }
  }

  terms[name] = term
}

fn Fleet.add_machine(edit self, name: Str, tags: [Str]) {
  claim if succeeds {
    @machines == old @machines + [Machine { name, configuration: tags.map(tag => "{tag}") }]
  }

  claim identical(@terms, old @terms)

  if @machines.any(machine => machine.name == name) {
    fail Invalid { reason: "machine '{name}' is declared twice" }
  }

  for tag in tags {
    if not @term(tag).tags.has(tag) { fail Invalid { reason: "'{tag}' is a group, not a tag" } }
  }

  for done, dimension in @dimensions {
    invariant every checked in @dimensions[..done] { has_one_of(tags, @terms, checked) }

    own = tags.filter(tag => @term(tag).dimension == dimension)
    if own.size != 1 {
      fail Invalid { reason: "machine '{name}' needs exactly one tag of {dimension}" }
    }

    prove tags.has(own[0]) and is_tag_of(@terms, own[0], dimension)
    prove every tag in tags {
      if is_tag_of(@terms, tag, dimension) { own.has(tag) }
    }
  }

  @machines.push(Machine { name, configuration: tags.map(tag => "{tag}") })
}
