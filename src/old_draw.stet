// Reads this year's record for a redraw, and lines it up with the family as it is now.
part of family

pub data OldDraw {
  // One for each family member. These are secret, and the two lists of names aren't.
  gifts: List<OldGift>,
  // As the record spells and orders its givers.
  left: List<Text>,
  joined: List<Text>,
}

pub fn parse_old_draw(source: Source, group: Family) -> OldDraw {
  // A record whose lines are understood is accepted exactly if it's a whole draw.
  claim if parse_lines([source]) returns lines { succeeds == is_whole_draw(lines, group.year) }
  claim if succeeds {
    parse_lines([source]) returns lines and is_old_draw_in(result, lines, group.names)
  }

  claim if succeeds { result.gifts.size == group.size() }

  lines = parse_lines([source])

  // Saying who or which line is at fault could give a gift away.
  recipients = recipients_in(lines, group.year) else fail Problem {
    message: "{source.name}: expected a whole draw for {group.year} and nothing else, in which each person gives once and receives once",
  }

  keys = group.names.map(name => entries.name_key(name))
  var gifts = List<OldGift>(), joined = List<Text>()
  for person, name in group.names {
    invariant gifts.size == person
    invariant every done in 0..person {
      is_old_gift(gifts[done], group.names[done], lines, group.names)
    }

    invariant joined
      == group.names[..person].filter(each => not gives(lines, entries.name_key(each)))

    gift = old_gift(keys[person], recipients, keys)
    prove is_old_gift(gift, name, lines, group.names)
    if gift is :newcomer { joined.push(name) }
    gifts.push(gift)
  }

  OldDraw { gifts, left: leavers(lines, group.names), joined }
}

// Returns each giver's recipient, both by `entries.name_key`, or none if it isn't a whole draw.
fn recipients_in(lines: [Line], year: Year) -> Map<Text, Text>? {
  claim (result is not none) == is_whole_draw(lines, year)
  claim if result is some(found) { has_the_gifts(found, lines) }

  var recipients = Map<Text, Text>(), drawn = Set<Text>()
  for at, line in lines {
    invariant are_different_gifts(lines[..at], year) and has_the_gifts(recipients, lines[..at])
    invariant every key: Text { drawn.has(key) == receives(lines[..at], key) }

    :drew(drawn_in, giver, recipient) = line.entry else return none
    (from, to) = (entries.name_key(giver), entries.name_key(recipient))
    if drawn_in != year or recipients.has(from) or drawn.has(to) { return none }
    recipients[from] = to
    drawn.add(to)
  }

  if lines.is_empty() or recipients.any((giver, _) => not drawn.has(giver)) { return none }
  if drawn.any(recipient => not recipients.has(recipient)) { return none }
  prove every line in lines { drawn.has(recipient_key(line)) }
  prove every line in lines { recipients.has(recipient_key(line)) }
  prove every line in lines { gives(lines, recipient_key(line)) }
  recipients
}

fn old_gift(giver: Str, recipients: Map<Text, Text>, members: [Text]) -> OldGift {
  recipient = recipients.get(giver) else return :newcomer
  :to_member(members.find(recipient) else return :to_leaver)
}

fn leavers(lines: [Line], names: [Text]) -> List<Text> {
  claim result == lines.filter_map(line => leaver_on(line, names))

  members = names.map(name => entries.name_key(name))
  var left = List<Text>()
  for at, line in lines {
    invariant left == lines[..at].filter_map(each => leaver_on(each, names))

    :drew(_, giver, _) = line.entry else continue
    if not members.has(entries.name_key(giver)) { left.push(giver) }
  }

  left
}
