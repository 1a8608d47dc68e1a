// Which signs of a mistake the earlier draws have. The claims in ../doubts.stet are stated in these
// terms.
part of family

spec fn are_the_doubts(
  doubts: Doubts,
  lines: [Line],
  names: [Text],
  remembered: [Year],
  year: Year,
  memory: Int,
) -> Bool {
  notes_strangers(doubts.strangers, lines, names, remembered)
    and are_the_missing_gifts(doubts.missing_gifts, lines, names, remembered)
    and are_the_missing_years(doubts.missing_years, remembered, year, memory)
    and are_the_double_givers(doubts.double_givers, lines, names, remembered)
}

// A remembered pairing is never dropped unnoticed because a name in it was misspelled.
spec fn notes_strangers(
  strangers: [Text],
  lines: [Line],
  names: [Text],
  remembered: [Year],
) -> Bool {
  opaque

  every line in lines {
    if line.entry is :drew(year, giver, recipient) and remembered.has(year) {
      (is_in_family(names, giver) or strangers.has(giver))
        and (is_in_family(names, recipient) or strangers.has(recipient))
    }
  }
}

// A line of that year has the person on that side, whoever is on the other.
spec fn has_end(lines: [Line], names: [Text], end: GiftEnd) -> Bool {
  any line in lines {
    line.entry is :drew(year, giver, recipient)
      and year == end.year
      and is_named(names, end.person, if end.side is :from { giver } else { recipient })
  }
}

// That year has the person only on the other side.
spec fn lacks_end(lines: [Line], names: [Text], end: GiftEnd) -> Bool {
  opposite = GiftEnd { ..end, side: if end.side is :from { :to } else { :from } }
  has_end(lines, names, opposite) and not has_end(lines, names, end)
}

spec fn are_the_missing_gifts(
  missing: [GiftEnd],
  lines: [Line],
  names: [Text],
  remembered: [Year],
) -> Bool {
  opaque

  every end: GiftEnd {
    missing.has(end) == (remembered.has(end.year) and lacks_end(lines, names, end))
  }
}

// This takes any number, since a memory can reach back past the first year that has four digits.
spec fn is_among(years: [Year], year: Int) -> Bool {
  any each in years { each == year }
}

spec fn missing_count(remembered: [Year], from: Int, to: Int) -> Int {
  range_list(from, to).count(year => not is_among(remembered, year))
}

spec fn are_the_missing_years(
  missing: MissingYears?,
  remembered: [Year],
  year: Year,
  memory: Int,
) -> Bool {
  opaque

  found = missing else return every earlier in year - memory..year { is_among(remembered, earlier) }
  found.count == missing_count(remembered, year - memory, year)
    and year - memory <= found.latest < year
    and not is_among(remembered, found.latest)
    and every later in found.latest + 1..year { is_among(remembered, later) }
}

// Two lines of that year have the person as their giver, and different names as their recipients.
spec fn gives_twice(lines: [Line], names: [Text], year: Int, person: Int) -> Bool {
  any one in lines {
    is_gift_from(one, names, year, person) and any other in lines {
      is_gift_from(other, names, year, person) and recipient_key(one) != recipient_key(other)
    }
  }
}

spec fn is_gift_from(line: Line, names: [Text], year: Int, person: Int) -> Bool {
  line.entry is :drew(drawn_in, giver, _) and drawn_in == year and is_named(names, person, giver)
}

// The list has the remembered years in which someone gives twice, each with just those who do.
spec fn are_the_double_givers(
  list: [DoubleGivers],
  lines: [Line],
  names: [Text],
  remembered: [Year],
) -> Bool {
  opaque

  (every found in list {
    remembered.has(found.year)
      and found.givers.size > 0
      and found.givers
        == range_list(0, names.size).filter(person => gives_twice(lines, names, found.year, person))
  })
    and every year in remembered {
      every person in 0..names.size {
        if gives_twice(lines, names, year, person) {
          any found in list { found.year == year }
        }
      }
    }
}
