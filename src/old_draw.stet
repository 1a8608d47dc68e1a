// Reads this year's record for a redraw, and lines it up with the family as it is now.
part of family

pub data OldDraw {
  // One for each family member. These are secret, and the two lists of names aren't.
  gifts: List<OldGift>,
  // As the record spells and orders its givers.
  left: List<Text>,
  joined: List<Text>,
}

pub fn parse_old_draw(source: Source, group: Family) -> OldDraw {
  proved require has_accepted_names(group)

  // A record whose lines are understood is accepted exactly if it's a whole draw.
  claim if parse_lines([source]) returns lines { succeeds == is_whole_draw(lines, group.year) }
  claim if succeeds {
    parse_lines([source]) returns lines and is_old_draw_in(result, lines, group.names)
  }

  claim if succeeds { result.gifts.size == group.size() }

  lines = parse_lines([source])

  // Saying who or which line is at fault could give a gift away.
  if not makes_a_whole_draw(lines, group.year) {
    fail Problem {
      message: "{source.name}: expected a whole draw for {group.year} and nothing else, in which each person gives once and receives once",
    }
  }

  old_draw_in(lines, Roster.of_family(group))
}

// People are compared by `entries.name_key`, since those who left aren't on any roster.
fn makes_a_whole_draw(lines: [Line], year: Year) -> Bool {
  claim result == is_whole_draw(lines, year)

  var givers = Set<Text>(), recipients = Set<Text>()
  for at, line in lines {
    invariant are_different_gifts(lines[..at], year)
    invariant every key: Text { givers.has(key) == gives(lines[..at], key) }
    invariant every key: Text { recipients.has(key) == receives(lines[..at], key) }

    :drew(drawn_in, giver, recipient) = line.entry else return false
    (from, to) = (entries.name_key(giver), entries.name_key(recipient))
    if drawn_in != year or givers.has(from) or recipients.has(to) { return false }
    givers.add(from)
    recipients.add(to)
  }

  prove every line in lines {
    givers.has(giver_key(line)) and recipients.has(recipient_key(line))
  }

  not lines.is_empty() and recipients.has_all(givers) and givers.has_all(recipients)
}

fn old_draw_in(lines: [Line], roster: Roster) -> OldDraw {
  proved require every line in lines { line.entry is :drew(_, _, _) }
  claim is_old_draw_in(result, lines, roster.names)

  var gifts = List.filled(roster.names.size, OldGift.newcomer), left = List<Text>()
  for at, line in lines {
    invariant every person, name in roster.names {
      is_old_gift(gifts[person], name, lines[..at], roster.names)
    }

    invariant left == lines[..at].filter_map(each => leaver_on(each, roster.names))

    :drew(_, giver, recipient) = line.entry else never
    match roster.find(giver) {
      some(person) => gifts[person] = roster.old_gift_to(recipient)
      none => left.push(giver)
    }
  }

  var joined = List<Text>()
  for person, name in roster.names {
    invariant joined
      == roster.names[..person].filter(each => not gives(lines, entries.name_key(each)))

    if gifts[person] is :newcomer { joined.push(name) }
  }

  OldDraw { gifts, left, joined }
}

fn Roster.old_gift_to(self, recipient: Str) -> OldGift {
  :to_member(@find(recipient) else return :to_leaver)
}
