// Looks through the earlier draws for signs of a mistake. What it finds only gives notes, and never
// changes a draw.
part of family

pub data Doubts {
  // The names in the remembered draws that aren't in the family: they've left or are misspelled.
  strangers: List<Text>,
  // The gifts that a remembered draw lacks, though it has that person on the other side.
  missing_gifts: List<Gift>,
  missing_years: MissingYears?,
  // One for each remembered year that has any, oldest first.
  double_givers: List<DoubleGivers>,
}

// A gift from or to one family member, in one year.
pub data Gift { year: Year, side: Side, person: Int }
pub type Side = from | to

// Of the years that count, how many have no line at all, and the latest of those.
pub data MissingYears { count: Int, latest: Int }

// The members who give to two or more different names in one year, in the family's order.
pub data DoubleGivers { year: Year, givers: List<Int> }

fn doubts_in(
  lines: [Line],
  roster: Roster,
  remembered: [Year],
  year: Year,
  memory: Memory,
) -> Doubts {
  proved require remembered.all_distinct(earlier => earlier)
  proved require every earlier in remembered { year - memory <= earlier < year }
  claim are_the_doubts(result, lines, roster.names, remembered, year, memory)

  Doubts {
    strangers: strangers_in(lines, roster, remembered),
    missing_gifts: gifts_missing_from(lines, roster, remembered),
    missing_years: years_missing_from(remembered, year, memory),
    double_givers: double_givers_in(lines, roster, remembered),
  }
}

fn strangers_in(lines: [Line], roster: Roster, remembered: [Year]) -> List<Text> {
  claim notes_strangers(result, lines, roster.names, remembered)

  var strangers = List<Text>()
  for line in lines {
    :drew(earlier, giver, recipient) = line.entry else continue
    if not remembered.has(earlier) { continue }
    if roster.find(giver) is none { strangers.push_unique(giver) }
    if roster.find(recipient) is none { strangers.push_unique(recipient) }
  }

  strangers
}

fn gifts_in(lines: [Line], roster: Roster) -> Set<Gift> {
  claim every gift: Gift { result.has(gift) == has_gift(lines, roster.names, gift) }

  var gifts = Set<Gift>()
  for at, line in lines {
    invariant every gift: Gift { gifts.has(gift) == has_gift(lines[..at], roster.names, gift) }

    :drew(year, giver, recipient) = line.entry else continue
    if roster.find(giver) is some(person) { gifts.add(Gift { year, side: :from, person }) }
    if roster.find(recipient) is some(person) { gifts.add(Gift { year, side: :to, person }) }
  }

  gifts
}

fn gifts_missing_from(lines: [Line], roster: Roster, remembered: [Year]) -> List<Gift> {
  claim are_the_missing_gifts(result, lines, roster.names, remembered)

  gifts = gifts_in(lines, roster)
  var missing = List<Gift>()
  for at, year in remembered {
    for person in 0..roster.names.size {
      invariant every gift: Gift {
        missing.has(gift)
          == ((remembered[..at].has(gift.year) or (gift.year == year and gift.person < person))
            and lacks_gift(lines, roster.names, gift))
      }

      given = Gift { year, side: :from, person }
      received = Gift { year, side: :to, person }
      if gifts.has(received) and not gifts.has(given) { missing.push(given) }
      if gifts.has(given) and not gifts.has(received) { missing.push(received) }
    }
  }

  missing
}

// A memory may be any number of years, so this doesn't list them.
fn years_missing_from(remembered: [Year], year: Year, memory: Memory) -> MissingYears? {
  proved require remembered.all_distinct(earlier => earlier)
  proved require every earlier in remembered { year - memory <= earlier < year }
  claim are_the_missing_years(result, remembered, year, memory)

  var latest = year - 1
  while remembered.any(earlier => earlier == latest) {
    invariant latest < year and every later in latest + 1..year { is_among(remembered, later) }

    latest -= 1
  }

  if year - latest > memory { return none }
  proof the_other_years_are_missing(remembered, year - memory, year)
  MissingYears { count: memory - remembered.size, latest }
}

// Returns the gifts from a member that have more than one recipient.
fn doubled_gifts_in(lines: [Line], roster: Roster) -> Set<Gift> {
  claim every gift: Gift {
    result.has(gift)
      == (gift.side is :from and gives_twice(lines, roster.names, gift.year, gift.person))
  }

  var first_recipients = Map<Gift, Text>(), doubled = Set<Gift>()
  for at, line in lines {
    invariant has_first_recipients(first_recipients, lines[..at], roster.names)
    invariant every gift: Gift {
      doubled.has(gift)
        == (gift.side is :from and gives_twice(lines[..at], roster.names, gift.year, gift.person))
    }

    :drew(year, giver, recipient) = line.entry else continue
    person = roster.find(giver) else continue
    gift = Gift { year, side: :from, person }
    key = entries.name_key(recipient)
    if first_recipients.get_or_insert(gift, key) != key { doubled.add(gift) }
  }

  doubled
}

fn double_givers_in(lines: [Line], roster: Roster, remembered: [Year]) -> List<DoubleGivers> {
  claim are_the_double_givers(result, lines, roster.names, remembered)

  doubled = doubled_gifts_in(lines, roster)
  var list = List<DoubleGivers>()
  for at, year in remembered {
    invariant are_the_double_givers(list, lines, roster.names, remembered[..at])

    var givers = List<Int>()
    for person in 0..roster.names.size {
      invariant givers
        == range_list(0, person).filter(each => gives_twice(lines, roster.names, year, each))

      if doubled.has(Gift { year, side: :from, person }) { givers.push(person) }
    }

    if not givers.is_empty() { list.push(DoubleGivers { year, givers }) }
  }

  list
}
