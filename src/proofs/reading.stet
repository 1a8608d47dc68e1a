// Why a gift that a line rules out by name is one that the exclusions forbid by position.
part of family

proof fn line_is_enforced(lines: [Line], group: Family, entry: Entry, giver: Int, recipient: Int) {
  require is_described_by(group, lines), any line in lines { line.entry == entry }
  claim if rules_out(entry, group, giver, recipient) {
    group.exclusions.any(exclusion => exclusion.forbids(giver, recipient))
  } by {
    prove if entry is :drew(year, _, _) {
      has_draw_from(lines, year) and group.remembered.has(year)
    }

    prove is_in_force(entry, group.names, group.remembered)
    prove loses_nothing(group.exclusions, lines, group.names, group.remembered)
    prove any exclusion in group.exclusions { stands_for(exclusion, entry, group.names) }
    prove every exclusion in group.exclusions {
      if stands_for(exclusion, entry, group.names) { exclusion.forbids(giver, recipient) }
    }
  }
}

// The map takes each line's giver to its recipient, and has nothing else.
spec fn has_the_gifts(recipients: Map<Text, Text>, lines: [Line]) -> Bool {
  (every line in lines { recipients.get(giver_key(line)) == recipient_key(line) })
    and every giver, _ in recipients { gives(lines, giver) }
}

// The map has each gift from a member that's in the lines, with one of the names that it went to.
spec fn has_first_recipients(recipients: Map<Gift, Text>, lines: [Line], names: [Text]) -> Bool {
  every gift: Gift {
    if recipients.get(gift) is some(key) {
      any line in lines {
        is_gift_from(line, names, gift.year, gift.person) and recipient_key(line) == key
      }
    } else {
      gift.side is :to
        or not any line in lines { is_gift_from(line, names, gift.year, gift.person) }
    }
  }
}

// Each of these years takes up one of the range's.
proof fn the_other_years_are_missing(years: [Year], from: Int, to: Int) {
  require from <= to, years.all_distinct(year => year), every year in years { from <= year < to }
  claim missing_count(years, from, to) == to - from - years.size

  if years.last() is some(last) {
    spec rest = years[..years.size - 1]
    the_other_years_are_missing(rest, from, to)
    count_differs_at(
      range_list(from, to),
      last - from,
      year => not is_among(years, year),
      year => not is_among(rest, year),
    )
  }
}
