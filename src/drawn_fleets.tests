// Generated machines files, and a slow model of their conditions. The model is written from
// README.md and calls none of the program's code.

pub type Few = Int where 0 <= it < 3
pub type Pick = u8  // Chooses from a list, by its remainder.
pub type Picks = List<Pick> where it.size <= 3
type Groups = List<(Few, Pick, Picks)> where it.size <= 5
type Machines = List<(Few, Few, Few)> where 1 <= it.size <= 5

// It has one to three dimensions, each with three tags. Two machines may be alike.
pub data DrawnFleet { last_dimension: Few, groups: Groups, machines: Machines }

// A tag, which has no members, or a group.
pub data Name { text: Text, dimension: Int, members: List<Name> }

fn tag(dimension: Int, value: Int) -> Text { "D{dimension}T{value}" }

fn Name.stands_for(self, wanted: Str) -> Bool {
  @text == wanted or @members.any(member => member.stands_for(wanted))
}

fn picked(names: [Name], picks: [Pick]) -> List<Name> {
  picks.map(pick => copy names[Int(pick) % names.size])
}

fn DrawnFleet.names(self) -> List<Name> {
  var names = List<Name>()
  for dimension in 0..=@last_dimension {
    for value in 0..3 {
      names.push(Name { text: tag(dimension, value), dimension, members: [] })
    }
  }

  for at, (wanted, first, others) in @groups {
    dimension = min(wanted, @last_dimension)

    // The latest names come first, so that small picks nest the groups.
    choices = names.filter(name => name.dimension == dimension).reversed()
    names.push(Name { text: "G{at}", dimension, members: picked(choices, others + [first]) })
  }

  names
}

pub fn DrawnFleet.condition(self, picks: [Pick]) -> List<Name> {
  picked(@names().reversed(), picks)
}

fn DrawnFleet.tag_of(self, machine: Int, dimension: Int) -> Text {
  (first, second, third) = @machines[machine]
  tag(dimension, [first, second, third][dimension])
}

// A machine's tags as they're written, which for every other machine is backward.
pub fn DrawnFleet.configuration(self, machine: Int) -> Text {
  tags = List.filled_by(@last_dimension + 1, dimension => @tag_of(machine, dimension))
  if machine % 2 == 0 { tags.join(" ") } else { tags.reversed().join(" ") }
}

pub fn DrawnFleet.text(self) -> Text {
  var text = ""
  for dimension in 0..=@last_dimension {
    tags = [0, 1, 2].map(value => tag(dimension, value))
    text.add("dimension d{dimension} = {tags.join(" ")}\n")
  }

  for group in @names().filter(name => name.members.size > 0) {
    text.add("group {group.text} = {group.members.map(member => member.text).join(" ")}\n")
  }

  for at in 0..@machines.size { text.add("machine m{at} = {@configuration(at)}\n") }

  text
}

pub fn DrawnFleet.matching(self, condition: [Name]) -> List<Int> {
  var found = List.filled_by(@machines.size, at => at)
  for dimension in 0..=@last_dimension {
    choices = condition.filter(name => name.dimension == dimension)
    if choices.is_empty() { continue }
    found.retain(machine => choices.any(name => name.stands_for(@tag_of(machine, dimension))))
  }

  found
}
