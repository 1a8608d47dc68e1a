// What the lines of the organizer's files mean. The claims on `parse` are stated in these terms.
part of family

spec fn is_described_by(group: Family, lines: [Line]) -> Bool {
  (any line in lines { line.entry == :this_year(group.year) })
    and group.names == lines.flat_map(line => listed_in(line.entry))
    and are_all_different(group.names)
    and are_the_wishes(group.wishes, lines, group.names)
    and are_the_recent_years(group.remembered, lines, group.year)
    and is_the_memory(group.memory, lines)
    and are_the_missing_years(group.missing_years, group.remembered, group.year, group.memory)
    and loses_nothing(group.exclusions, lines, group.names, group.remembered)
    and invents_nothing(group.exclusions, lines, group.names, group.remembered)
    and notes_strangers(group.strangers, lines, group.names, group.remembered)
    and are_the_missing_gifts(group.missing_gifts, lines, group.names, group.remembered)
    and are_the_double_givers(group.double_givers, lines, group.names, group.remembered)
}

spec fn are_the_recent_years(remembered: [Year], lines: [Line], year: Year) -> Bool {
  every earlier: Year {
    remembered.has(earlier)
      == (has_draw_from(lines, earlier) and reaches_back(lines, year - earlier))
  }
}

spec fn is_the_memory(memory: Int, lines: [Line]) -> Bool {
  every years_ago: Memory { reaches_back(lines, years_ago) == (years_ago <= memory) }
}

// This takes any number, since a memory can reach back past the first year that has four digits.
spec fn is_among(years: [Year], year: Int) -> Bool {
  any each in years { each == year }
}

spec fn missing_count(remembered: [Year], from: Int, to: Int) -> Int {
  range_list(from, to).count(year => not is_among(remembered, year))
}

spec fn are_the_missing_years(
  missing: MissingYears?,
  remembered: [Year],
  year: Year,
  memory: Int,
) -> Bool {
  opaque

  found = missing else return every earlier in year - memory..year { is_among(remembered, earlier) }
  found.count == missing_count(remembered, year - memory, year)
    and year - memory <= found.latest < year
    and not is_among(remembered, found.latest)
    and every later in found.latest + 1..year { is_among(remembered, later) }
}

// Each line that's in force has its exclusion.
spec fn loses_nothing(list: [Exclusion], lines: [Line], names: [Text], remembered: [Year]) -> Bool {
  opaque

  every line in lines {
    if is_in_force(line.entry, names, remembered) {
      any exclusion in list { stands_for(exclusion, line.entry, names) }
    }
  }
}

// Each exclusion comes from a line that's in force.
spec fn invents_nothing(
  list: [Exclusion],
  lines: [Line],
  names: [Text],
  remembered: [Year],
) -> Bool {
  opaque

  every exclusion in list {
    any line in lines {
      is_in_force(line.entry, names, remembered) and stands_for(exclusion, line.entry, names)
    }
  }
}

// A remembered pairing is never dropped unnoticed because a name in it was misspelled.
spec fn notes_strangers(
  strangers: [Text],
  lines: [Line],
  names: [Text],
  remembered: [Year],
) -> Bool {
  opaque

  every line in lines {
    if line.entry is :drew(year, giver, recipient) and remembered.has(year) {
      (is_in_family(names, giver) or strangers.has(giver))
        and (is_in_family(names, recipient) or strangers.has(recipient))
    }
  }
}

// A line of that year has the person on that side, whoever is on the other.
spec fn has_gift(lines: [Line], names: [Text], gift: Gift) -> Bool {
  any line in lines {
    line.entry is :drew(year, giver, recipient)
      and year == gift.year
      and is_named(names, gift.person, if gift.side is :from { giver } else { recipient })
  }
}

// That year has the person only on the other side.
spec fn lacks_gift(lines: [Line], names: [Text], gift: Gift) -> Bool {
  opposite = Gift { ..gift, side: if gift.side is :from { :to } else { :from } }
  has_gift(lines, names, opposite) and not has_gift(lines, names, gift)
}

spec fn are_the_missing_gifts(
  missing: [Gift],
  lines: [Line],
  names: [Text],
  remembered: [Year],
) -> Bool {
  opaque

  every gift: Gift {
    missing.has(gift) == (remembered.has(gift.year) and lacks_gift(lines, names, gift))
  }
}

// Two lines of that year have the person as their giver, and different names as their recipients.
spec fn gives_twice(lines: [Line], names: [Text], year: Int, person: Int) -> Bool {
  any one in lines {
    is_gift_from(one, names, year, person) and any other in lines {
      is_gift_from(other, names, year, person) and recipient_key(one) != recipient_key(other)
    }
  }
}

spec fn is_gift_from(line: Line, names: [Text], year: Int, person: Int) -> Bool {
  line.entry is :drew(drawn_in, giver, _) and drawn_in == year and is_named(names, person, giver)
}

// The list has the remembered years in which someone gives twice, each with just those who do.
spec fn are_the_double_givers(
  list: [DoubleGivers],
  lines: [Line],
  names: [Text],
  remembered: [Year],
) -> Bool {
  opaque

  (every found in list {
    remembered.has(found.year)
      and found.givers.size > 0
      and found.givers
        == range_list(0, names.size).filter(person => gives_twice(lines, names, found.year, person))
  })
    and every year in remembered {
      every person in 0..names.size {
        if gives_twice(lines, names, year, person) {
          any found in list { found.year == year }
        }
      }
    }
}

spec fn wish_on(line: Line, names: [Text], person: Int) -> Text? {
  if line.entry is :wish(name, wish) and is_named(names, person, name) { wish } else { none }
}

// Every wish is a family member's, and each member has just their own, in the order of the lines.
spec fn are_the_wishes(wishes: [List<Text>], lines: [Line], names: [Text]) -> Bool {
  opaque

  wishes.size == names.size
    and (every line in lines {
      if line.entry is :wish(name, _) { is_in_family(names, name) }
    })
    and every person in 0..names.size {
      wishes[person] == lines.filter_map(line => wish_on(line, names, person))
    }
}

// The people that a line brings into the family.
spec fn listed_in(entry: Entry) -> [Text] {
  if entry is :household(names) | :people(names) { names } else { [] }
}

// `name` is a way to type the name of this person.
spec fn is_named(names: [Text], person: Int, name: Text) -> Bool {
  0 <= person < names.size and entries.name_key(names[person]) == entries.name_key(name)
}

spec fn is_in_family(names: [Text], name: Text) -> Bool {
  any person in 0..names.size { is_named(names, person, name) }
}

// No name could mean two people.
spec fn are_all_different(names: [Text]) -> Bool {
  every person, name in names {
    every other in 0..person { not is_named(names, other, name) }
  }
}

spec fn has_draw_from(lines: [Line], year: Int) -> Bool {
  any line in lines { line.entry is :drew(earlier, _, _) and earlier == year }
}

// Last year always counts, and an earlier one does if a remember: line reaches back to it.
spec fn reaches_back(lines: [Line], years_ago: Int) -> Bool {
  years_ago == 1 or any line in lines { line.entry is :remember(years) and years_ago <= years }
}

// The line is a household, a never: or a remembered pairing of two people who are still here.
spec fn is_in_force(entry: Entry, names: [Text], remembered: [Year]) -> Bool {
  match entry {
    :household(_) | :barred(_, _) => true
    :drew(year, giver, recipient) =>
      remembered.has(year) and is_in_family(names, giver) and is_in_family(names, recipient)
    :this_year(_) | :remember(_) | :people(_) | :wish(_, _) => false
  }
}

spec fn is_between(pairing: Pairing, names: [Text], giver: Text, recipient: Text) -> Bool {
  is_named(names, pairing.giver, giver) and is_named(names, pairing.recipient, recipient)
}

// The exclusion is of the same kind as the line, and is about just the people that it names.
spec fn stands_for(exclusion: Exclusion, entry: Entry, names: [Text]) -> Bool {
  match exclusion {
    :household(members) => entry is :household(listed)
      and members.size == listed.size
      and every at, name in listed { is_named(names, members[at], name) }
    :barred(pairing) =>
      entry is :barred(giver, recipient) and is_between(pairing, names, giver, recipient)
    :repeat(year, pairing) => entry is :drew(earlier, giver, recipient)
      and earlier == year
      and is_between(pairing, names, giver, recipient)
  }
}

// The text is understood, and is either blank or among these lines.
spec fn is_read_into(lines: [Line], text: Str) -> Bool {
  entries.parse(text) returns parsed
    and if parsed is some(entry) {
      any line in lines { line.entry == entry }
    } else {
      true
    }
}

spec fn entry_on(text: Str) -> Entry? {
  if entries.parse(text) returns parsed { parsed } else { none }
}

spec fn entries_in(sources: [Source]) -> [Entry] {
  sources.flat_map(source => source.text.lines().filter_map(text => entry_on(text)))
}

spec fn is_written_in(sources: [Source], entry: Entry) -> Bool {
  any source in sources {
    any text in source.text.lines() { entries.parse(text) returns parsed and parsed == entry }
  }
}

// The line forbids this gift, whatever any remember: line says.
spec fn rules_out(entry: Entry, group: Family, giver: Int, recipient: Int) -> Bool {
  names = group.names
  match entry {
    :household(members) => members.any(name => is_named(names, giver, name))
      and members.any(name => is_named(names, recipient, name))
    :barred(from, to) => is_named(names, giver, from) and is_named(names, recipient, to)
    :drew(year, from, to) =>
      year == group.year - 1 and is_named(names, giver, from) and is_named(names, recipient, to)
    :this_year(_) | :remember(_) | :people(_) | :wish(_, _) => false
  }
}

// The people on a line of a draw, by `entries.name_key`.
spec fn giver_key(line: Line) -> Text {
  if line.entry is :drew(_, giver, _) { entries.name_key(giver) } else { "" }
}

spec fn recipient_key(line: Line) -> Text {
  if line.entry is :drew(_, _, recipient) { entries.name_key(recipient) } else { "" }
}

spec fn gives(lines: [Line], key: Text) -> Bool {
  any line in lines { giver_key(line) == key }
}

spec fn receives(lines: [Line], key: Text) -> Bool {
  any line in lines { recipient_key(line) == key }
}

// The lines are all gifts in this year, and nobody gives twice or receives twice.
spec fn are_different_gifts(lines: [Line], year: Year) -> Bool {
  (every line in lines { line.entry is :drew(drawn_in, _, _) and drawn_in == year })
    and every at, line in lines {
      every other in 0..at {
        giver_key(lines[other]) != giver_key(line)
          and recipient_key(lines[other]) != recipient_key(line)
      }
    }
}

spec fn is_whole_draw(lines: [Line], year: Year) -> Bool {
  lines.size > 0 and are_different_gifts(lines, year) and every line in lines {
    receives(lines, giver_key(line)) and gives(lines, recipient_key(line))
  }
}

spec fn is_old_gift(gift: OldGift, name: Text, lines: [Line], names: [Text]) -> Bool {
  if gift is :newcomer { return not gives(lines, entries.name_key(name)) }
  any line in lines {
    giver_key(line) == entries.name_key(name)
      and line.entry is :drew(_, _, recipient)
      and if gift is :to_member(person) {
        is_named(names, person, recipient)
      } else {
        not is_in_family(names, recipient)
      }
  }
}

spec fn leaver_on(line: Line, names: [Text]) -> Text? {
  if line.entry is :drew(_, giver, _) and not is_in_family(names, giver) { giver } else { none }
}

// Who left and who joined go by the lines' givers alone, so they show nothing of who drew whom.
spec fn is_old_draw_in(old_draw: OldDraw, lines: [Line], names: [Text]) -> Bool {
  old_draw.gifts.size == names.size
    and (every person, name in names { is_old_gift(old_draw.gifts[person], name, lines, names) })
    and old_draw.left == lines.filter_map(line => leaver_on(line, names))
    and old_draw.joined == names.filter(name => not gives(lines, entries.name_key(name)))
}
