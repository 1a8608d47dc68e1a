// Who is in the family, and which of them a name means.
part of family

// A slip's file is named after its giver, with ".txt", and a file's name has at most 255 bytes.
const max_name_bytes = 251

// The people in order, and their positions by `entries.name_key`.
type Roster { names: List<Text> = [], positions: Map<Text, Int> = Map() }
  claim every person, name in @names { @positions.get(entries.name_key(name)) == person }
  claim every name in @names { name.size <= max_name_bytes }
  claim every key, person in @positions {
    0 <= person < @names.size and entries.name_key(@names[person]) == key
  }

fn Roster.of(lines: [Line]) -> Roster {
  claim if succeeds {
    result.names == lines.flat_map(line => listed_in(line.entry))
  }

  var roster = Roster {}
  for line in lines {
    if line.entry is :household(names) | :people(names) {
      for name in names { roster.add(name, line) }
    }
  }

  if roster.names.size < 2 { fail Problem { message: "a draw needs at least two people" } }
  roster
}

fn Roster.of_family(group: Family) -> Roster {
  proved require has_accepted_names(group)
  claim result.names == group.names

  var roster = Roster {}
  for name in group.names { roster.push(name) }
  roster
}

fn Roster.add(edit self, name: Str, line: Line) {
  claim if succeeds { @names == old @names + [name] }

  if name.size > max_name_bytes {
    fail line.problem("a name is too long. It can have at most {max_name_bytes} bytes")
  }

  if @find(name) is not none {
    fail line.problem("{name} is listed twice. If they're two people, give them different names")
  }

  if @names.size == max_people {
    fail line.problem("a draw can have at most {max_people} people")
  }

  @push(name)
}

fn Roster.push(edit self, name: Str) {
  proved require name.size <= max_name_bytes and not is_in_family(@names, name)
  claim @names == old @names + [name]

  @positions[entries.name_key(name)] = @names.size
  @names.push(name)
}

fn Roster.find(self, name: Str) -> Int? {
  claim (result is not none) == is_in_family(@names, name)
  claim if result is some(person) { is_named(@names, person, name) }

  @positions.get(entries.name_key(name))
}

fn Roster.pairing(self, giver: Str, recipient: Str) -> Pairing? {
  Pairing { giver: try @find(giver), recipient: try @find(recipient) }
}

fn Roster.member(self, name: Str, line: Line) -> Int {
  @find(name) else fail line.problem("{name} isn't on any household: or people: line")
}
