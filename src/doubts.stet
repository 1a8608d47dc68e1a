// Looks through the earlier draws for signs of a mistake. What it finds only gives notes, and never
// changes a draw.
part of family

pub data Doubts {
  // The names in the remembered draws that aren't in the family: they've left or are misspelled.
  strangers: List<Text>,
  // The gifts that a remembered draw lacks, though it has that person on the other side.
  missing_gifts: List<GiftEnd>,
  missing_years: MissingYears?,
  // One for each remembered year that has any, oldest first.
  double_givers: List<DoubleGivers>,
}

// One end of a gift: a family member gives in that year, or receives.
pub data GiftEnd { year: Year, side: Side, person: Int }
pub type Side = from | to

// Of the years that count, how many have no line at all, and the latest of those.
pub data MissingYears { count: Int, latest: Int }

// The members who give to two or more different names in one year, in the family's order.
pub data DoubleGivers { year: Year, givers: List<Int> }

fn doubts_in(
  lines: [Line],
  roster: Roster,
  remembered: [Year],
  year: Year,
  memory: Memory,
) -> Doubts {
  proved require remembered.all_distinct(earlier => earlier)
  proved require every earlier in remembered { year - memory <= earlier < year }
  claim are_the_doubts(result, lines, roster.names, remembered, year, memory)

  Doubts {
    strangers: strangers_in(lines, roster, remembered),
    missing_gifts: gifts_missing_from(lines, roster, remembered),
    missing_years: years_missing_from(remembered, year, memory),
    double_givers: double_givers_in(lines, roster, remembered),
  }
}

fn strangers_in(lines: [Line], roster: Roster, remembered: [Year]) -> List<Text> {
  claim notes_strangers(result, lines, roster.names, remembered)

  var strangers = List<Text>()
  for line in lines {
    :drew(earlier, giver, recipient) = line.entry else continue
    if not remembered.has(earlier) { continue }
    if roster.find(giver) is none { strangers.push_unique(giver) }
    if roster.find(recipient) is none { strangers.push_unique(recipient) }
  }

  strangers
}

fn gift_ends_in(lines: [Line], roster: Roster) -> Set<GiftEnd> {
  claim every end: GiftEnd { result.has(end) == has_end(lines, roster.names, end) }

  var ends = Set<GiftEnd>()
  for at, line in lines {
    invariant every end: GiftEnd { ends.has(end) == has_end(lines[..at], roster.names, end) }

    :drew(year, giver, recipient) = line.entry else continue
    if roster.find(giver) is some(person) { ends.add(GiftEnd { year, side: :from, person }) }
    if roster.find(recipient) is some(person) { ends.add(GiftEnd { year, side: :to, person }) }
  }

  ends
}

fn gifts_missing_from(lines: [Line], roster: Roster, remembered: [Year]) -> List<GiftEnd> {
  claim are_the_missing_gifts(result, lines, roster.names, remembered)

  ends = gift_ends_in(lines, roster)
  var missing = List<GiftEnd>()
  for at, year in remembered {
    for person in 0..roster.names.size {
      invariant every end: GiftEnd {
        missing.has(end)
          == ((remembered[..at].has(end.year) or (end.year == year and end.person < person))
            and lacks_end(lines, roster.names, end))
      }

      given = GiftEnd { year, side: :from, person }
      received = GiftEnd { year, side: :to, person }
      if ends.has(received) and not ends.has(given) { missing.push(given) }
      if ends.has(given) and not ends.has(received) { missing.push(received) }
    }
  }

  missing
}

// A memory may be any number of years, so this doesn't list them.
fn years_missing_from(remembered: [Year], year: Year, memory: Memory) -> MissingYears? {
  proved require remembered.all_distinct(earlier => earlier)
  proved require every earlier in remembered { year - memory <= earlier < year }
  claim are_the_missing_years(result, remembered, year, memory)

  var latest = year - 1
  while remembered.any(earlier => earlier == latest) {
    invariant latest < year and every later in latest + 1..year { is_among(remembered, later) }

    latest -= 1
  }

  if year - latest > memory { return none }
  proof the_other_years_are_missing(remembered, year - memory, year)
  MissingYears { count: memory - remembered.size, latest }
}

data Giver { year: Year, person: Int }

fn givers_to_several(lines: [Line], roster: Roster) -> Set<Giver> {
  claim every giver: Giver {
    result.has(giver) == gives_twice(lines, roster.names, giver.year, giver.person)
  }

  var first_recipients = Map<Giver, Text>(), found = Set<Giver>()
  for at, line in lines {
    invariant has_first_recipients(first_recipients, lines[..at], roster.names)
    invariant every giver: Giver {
      found.has(giver) == gives_twice(lines[..at], roster.names, giver.year, giver.person)
    }

    :drew(year, name, recipient) = line.entry else continue
    person = roster.find(name) else continue
    giver = Giver { year, person }
    key = entries.name_key(recipient)
    if first_recipients.get_or_insert(giver, key) != key { found.add(giver) }
  }

  found
}

fn double_givers_in(lines: [Line], roster: Roster, remembered: [Year]) -> List<DoubleGivers> {
  claim are_the_double_givers(result, lines, roster.names, remembered)

  to_several = givers_to_several(lines, roster)
  var list = List<DoubleGivers>()
  for at, year in remembered {
    invariant are_the_double_givers(list, lines, roster.names, remembered[..at])

    var givers = List<Int>()
    for person in 0..roster.names.size {
      invariant givers
        == range_list(0, person).filter(each => gives_twice(lines, roster.names, year, each))

      if to_several.has(Giver { year, person }) { givers.push(person) }
    }

    if not givers.is_empty() { list.push(DoubleGivers { year, givers }) }
  }

  list
}
