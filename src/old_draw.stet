// Reads this year's record for a redraw, and lines it up with the family as it is now.
part of family

pub data OldDraw {
  // One for each family member. These are secret, and the two lists of names aren't.
  gifts: List<OldGift>,
  // As the record spells and orders its givers.
  left: List<Text>,
  joined: List<Text>,
}

pub fn parse_old_draw(source: Source, group: Family) -> OldDraw {
  lines = parse_lines([source])

  // Saying who or which line is at fault could give a gift away.
  recipients = recipients_in(lines, group.year) else fail Problem {
    message: "{source.name}: expected a whole draw for {group.year} and nothing else, in which each person gives once and receives once",
  }

  keys = group.names.map(name => entries.name_key(name))
  OldDraw {
    gifts: keys.map(key => old_gift(key, recipients, keys)),
    left: lines.filter_map(line => leaver(line.entry, keys)),
    joined: group.names.filter(name => not recipients.has(entries.name_key(name))),
  }
}

// Returns each giver's recipient, both by `entries.name_key`, or none if it isn't a whole draw.
fn recipients_in(lines: [Line], year: Year) -> Map<Text, Text>? {
  var recipients = Map<Text, Text>(), drawn = Set<Text>()
  for line in lines {
    :drew(drawn_in, giver, recipient) = line.entry else return none
    (from, to) = (entries.name_key(giver), entries.name_key(recipient))
    if drawn_in != year or recipients.has(from) or drawn.has(to) { return none }
    recipients[from] = to
    drawn.add(to)
  }

  if lines.is_empty() or recipients.any((giver, _) => not drawn.has(giver)) { return none }
  recipients
}

fn old_gift(giver: Str, recipients: Map<Text, Text>, members: [Text]) -> OldGift {
  recipient = recipients.get(giver) else return :newcomer
  :to_member(members.find(recipient) else return :to_leaver)
}

fn leaver(entry: Entry, members: [Text]) -> Text? {
  :drew(_, giver, _) = entry else return none
  if members.has(entries.name_key(giver)) { none } else { giver }
}
