// What the lines of this year's record mean. The claims on `parse_old_draw` are stated in these
// terms.
part of family

spec fn gives(lines: [Line], key: Text) -> Bool {
  any line in lines { giver_key(line) == key }
}

spec fn receives(lines: [Line], key: Text) -> Bool {
  any line in lines { recipient_key(line) == key }
}

// The lines are all gifts in this year, and nobody gives twice or receives twice.
spec fn are_different_gifts(lines: [Line], year: Year) -> Bool {
  (every line in lines { line.entry is :drew(drawn_in, _, _) and drawn_in == year })
    and every at, line in lines {
      every other in 0..at {
        giver_key(lines[other]) != giver_key(line)
          and recipient_key(lines[other]) != recipient_key(line)
      }
    }
}

spec fn is_whole_draw(lines: [Line], year: Year) -> Bool {
  lines.size > 0 and are_different_gifts(lines, year) and every line in lines {
    receives(lines, giver_key(line)) and gives(lines, recipient_key(line))
  }
}

spec fn is_old_gift(gift: OldGift, name: Text, lines: [Line], names: [Text]) -> Bool {
  if gift is :newcomer { return not gives(lines, entries.name_key(name)) }
  any line in lines {
    giver_key(line) == entries.name_key(name)
      and line.entry is :drew(_, _, recipient)
      and if gift is :to_member(person) {
        is_named(names, person, recipient)
      } else {
        not is_in_family(names, recipient)
      }
  }
}

spec fn leaver_on(line: Line, names: [Text]) -> Text? {
  if line.entry is :drew(_, giver, _) and not is_in_family(names, giver) { giver } else { none }
}

// Who left and who joined go by the lines' givers alone, so they show nothing of who drew whom.
spec fn is_old_draw_in(old_draw: OldDraw, lines: [Line], names: [Text]) -> Bool {
  old_draw.gifts.size == names.size
    and (every person, name in names { is_old_gift(old_draw.gifts[person], name, lines, names) })
    and old_draw.left == lines.filter_map(line => leaver_on(line, names))
    and old_draw.joined == names.filter(name => not gives(lines, entries.name_key(name)))
}
