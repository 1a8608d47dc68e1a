// What the lines of a family's files mean. The claims on `parse` are stated in these terms.
part of family

spec fn is_described_by(group: Family, lines: [Line]) -> Bool {
  (any line in lines { line.entry == :this_year(group.year) })
    and group.names == lines.flat_map(line => listed_in(line.entry))
    and are_all_different(group.names)
    and are_the_wishes(group.wishes, lines, group.names)
    and are_the_recent_years(group.remembered, lines, group.year)
    and is_the_memory(group.memory, lines)
    and loses_nothing(group.exclusions, lines, group.names, group.remembered)
    and invents_nothing(group.exclusions, lines, group.names, group.remembered)
    and are_the_doubts(group.doubts, lines, group.names, group.remembered, group.year, group.memory)
}

spec fn are_the_recent_years(remembered: [Year], lines: [Line], year: Year) -> Bool {
  every earlier: Year {
    remembered.has(earlier)
      == (has_draw_from(lines, earlier) and reaches_back(lines, year - earlier))
  }
}

spec fn is_the_memory(memory: Int, lines: [Line]) -> Bool {
  every years_ago: Memory { reaches_back(lines, years_ago) == (years_ago <= memory) }
}

// Each line that's in force has its exclusion.
spec fn loses_nothing(list: [Exclusion], lines: [Line], names: [Text], remembered: [Year]) -> Bool {
  opaque

  every line in lines {
    if is_in_force(line.entry, names, remembered) {
      any exclusion in list { stands_for(exclusion, line.entry, names) }
    }
  }
}

// Each exclusion comes from a line that's in force.
spec fn invents_nothing(
  list: [Exclusion],
  lines: [Line],
  names: [Text],
  remembered: [Year],
) -> Bool {
  opaque

  every exclusion in list {
    any line in lines {
      is_in_force(line.entry, names, remembered) and stands_for(exclusion, line.entry, names)
    }
  }
}

spec fn wish_on(line: Line, names: [Text], person: Int) -> Text? {
  if line.entry is :wish(name, wish) and is_named(names, person, name) { wish } else { none }
}

// Every wish is a family member's, and each member has just their own, in the order of the lines.
spec fn are_the_wishes(wishes: [List<Text>], lines: [Line], names: [Text]) -> Bool {
  opaque

  wishes.size == names.size
    and (every line in lines {
      if line.entry is :wish(name, _) { is_in_family(names, name) }
    })
    and every person in 0..names.size {
      wishes[person] == lines.filter_map(line => wish_on(line, names, person))
    }
}

// The people that a line brings into the family.
spec fn listed_in(entry: Entry) -> [Text] {
  if entry is :household(names) | :people(names) { names } else { [] }
}

// `name` is a way to type the name of this person.
spec fn is_named(names: [Text], person: Int, name: Text) -> Bool {
  0 <= person < names.size and entries.name_key(names[person]) == entries.name_key(name)
}

spec fn is_in_family(names: [Text], name: Text) -> Bool {
  any person in 0..names.size { is_named(names, person, name) }
}

// No name could mean two people.
spec fn are_all_different(names: [Text]) -> Bool {
  every person, name in names {
    every other in 0..person { not is_named(names, other, name) }
  }
}

// This holds of any family that `parse` returns.
pub spec fn has_accepted_names(group: Family) -> Bool {
  are_all_different(group.names) and every name in group.names { name.size <= max_name_bytes }
}

spec fn has_draw_from(lines: [Line], year: Int) -> Bool {
  any line in lines { line.entry is :drew(earlier, _, _) and earlier == year }
}

// Last year always counts, and an earlier one does if a remember: line reaches back to it.
spec fn reaches_back(lines: [Line], years_ago: Int) -> Bool {
  years_ago == 1 or any line in lines { line.entry is :remember(years) and years_ago <= years }
}

// The line is a household, a never: or a remembered pairing of two people who are still here.
spec fn is_in_force(entry: Entry, names: [Text], remembered: [Year]) -> Bool {
  match entry {
    :household(_) | :barred(_, _) => true
    :drew(year, giver, recipient) =>
      remembered.has(year) and is_in_family(names, giver) and is_in_family(names, recipient)
    :this_year(_) | :remember(_) | :people(_) | :wish(_, _) => false
  }
}

spec fn is_between(pairing: Pairing, names: [Text], giver: Text, recipient: Text) -> Bool {
  is_named(names, pairing.giver, giver) and is_named(names, pairing.recipient, recipient)
}

// The exclusion is of the same kind as the line, and is about just the people that it names.
spec fn stands_for(exclusion: Exclusion, entry: Entry, names: [Text]) -> Bool {
  match exclusion {
    :household(members) => entry is :household(listed)
      and members.size == listed.size
      and every at, name in listed { is_named(names, members[at], name) }
    :barred(pairing) =>
      entry is :barred(giver, recipient) and is_between(pairing, names, giver, recipient)
    :repeat(year, pairing) => entry is :drew(earlier, giver, recipient)
      and earlier == year
      and is_between(pairing, names, giver, recipient)
  }
}

// The text is understood, and is either blank or among these lines.
spec fn is_read_into(lines: [Line], text: Str) -> Bool {
  entries.parse(text) returns parsed
    and if parsed is some(entry) {
      any line in lines { line.entry == entry }
    } else {
      true
    }
}

spec fn entry_on(text: Str) -> Entry? {
  if entries.parse(text) returns parsed { parsed } else { none }
}

spec fn entries_in(sources: [Source]) -> [Entry] {
  sources.flat_map(source => source.text.lines().filter_map(text => entry_on(text)))
}

spec fn is_written_in(sources: [Source], entry: Entry) -> Bool {
  any source in sources {
    any text in source.text.lines() { entries.parse(text) returns parsed and parsed == entry }
  }
}

// The line forbids this gift, whatever any remember: line says.
spec fn rules_out(entry: Entry, group: Family, giver: Int, recipient: Int) -> Bool {
  names = group.names
  match entry {
    :household(members) => members.any(name => is_named(names, giver, name))
      and members.any(name => is_named(names, recipient, name))
    :barred(from, to) => is_named(names, giver, from) and is_named(names, recipient, to)
    :drew(year, from, to) =>
      year == group.year - 1 and is_named(names, giver, from) and is_named(names, recipient, to)
    :this_year(_) | :remember(_) | :people(_) | :wish(_, _) => false
  }
}

// The people on a line of a draw, by `entries.name_key`.
spec fn giver_key(line: Line) -> Text {
  if line.entry is :drew(_, giver, _) { entries.name_key(giver) } else { "" }
}

spec fn recipient_key(line: Line) -> Text {
  if line.entry is :drew(_, _, recipient) { entries.name_key(recipient) } else { "" }
}
