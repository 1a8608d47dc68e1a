// Turns the organizer's files into a family: its people, their wishes and this year's exclusions.
part doubts, old_draw, roster
part meaning/doubts, meaning/files, meaning/old_draw, proofs/doubts, proofs/reading

import ./entries { Entry, Memory, Year }
import ./exclusions { Exclusion, Headcount, Pairing, Rules, max_people }
import ./keeping { OldGift }

pub data Source { name: Text, text: Text }
pub data Problem { message: Text }

// A line that gives an exclusion. `place` is its file's name and its line number.
pub data Origin { exclusion: Exclusion, place: Text }

pub data Family {
  year: Year,
  memory: Memory,
  names: List<Text>,
  // Each person's wishes, in the order given.
  wishes: List<List<Text>>,
  exclusions: List<Exclusion>,
  // Where the exclusions come from. One that's given on several lines has an origin for each.
  origins: List<Origin>,
  // The years of the earlier draws that may not be repeated, oldest first.
  remembered: List<Year>,
  // The years of the draws that were given, but are too old to count.
  forgotten: List<Year>,
  doubts: Doubts,
} where 2 <= names.size <= max_people and wishes.size == names.size

pub fn Family.size(self) -> Headcount { @names.size }

pub fn Family.has_last_year(self) -> Bool { @remembered.any(earlier => earlier == @year - 1) }

pub fn Family.rules(self) -> Rules { Rules.of(@size(), @exclusions) }

// The rules for a draw among just the members who are listed under these names.
pub fn Family.rules_among(self, names: [Text]) -> Rules {
  @rules()
    .among(List.filled_by(@size(), person => person).filter(person => names.has(@names[person])))
}

// `place` is a file's name and a line number.
type Line { place: Text, entry: Entry }

fn Line.problem(self, message: Str) -> Problem { Problem { message: "{@place}: {message}" } }

// The files are read as if they were one, and only the order of the people and wishes matters.
pub fn parse(sources: [Source]) -> Family {
  claim if succeeds {
    parse_lines(sources) returns lines and is_described_by(result, lines)
  }

  claim if succeeds { has_accepted_names(result) }

  lines = parse_lines(sources)
  year = this_year(lines)
  roster = Roster.of(lines)

  // This goes by the calendar. If it took the latest draws, removing one as the advice says would
  // bring an older one into force.
  memory = years_to_remember(lines)
  history = earlier_years(lines, year)
  remembered = history.filter(earlier => year - earlier <= memory)
  forgotten = history.filter(earlier => not remembered.has(earlier))
  prove are_the_recent_years(remembered, lines, year)  // This spares the prover a long search.

  list = exclusions_in(lines, roster, remembered)
  origins = origins_in(lines, roster, remembered)
  doubts = doubts_in(lines, roster, remembered, year, memory)
  wishes = wishes_in(lines, roster)
  Family {
    year,
    memory,
    names: roster.names,
    wishes,
    exclusions: list,
    origins,
    remembered,
    forgotten,
    doubts,
  }
}

// Going by the names in the files, a legal draw gives nobody a housemate, someone that they may
// never draw, or last year's recipient.
pub proof fn no_line_is_broken(sources: [Source], entry: Entry, draw: [Int]) {
  require is_written_in(sources, entry)
  claim if parse(sources) returns group and exclusions.is_legal(group.rules(), draw) {
    every giver, recipient in draw { not rules_out(entry, group, giver, recipient) }
  }

  if parse(sources) returns group and parse_lines(sources) returns lines {
    prove any line in lines { line.entry == entry }
    prove every giver, recipient in draw {
      if rules_out(entry, group, giver, recipient) {
        group.exclusions.any(exclusion => exclusion.forbids(giver, recipient))
      }
    } by {
      line_is_enforced(lines, group, entry, giver, recipient)
    }
  }
}

fn exclusions_in(lines: [Line], roster: Roster, remembered: [Year]) -> List<Exclusion> {
  claim if succeeds { loses_nothing(result, lines, roster.names, remembered) }
  claim if succeeds { invents_nothing(result, lines, roster.names, remembered) }

  var list = List<Exclusion>()
  for at, line in lines {
    invariant loses_nothing(list, lines[..at], roster.names, remembered)

    if line.exclusion(roster, remembered) is some(exclusion) { list.push_unique(exclusion) }
  }

  list
}

fn origins_in(lines: [Line], roster: Roster, remembered: [Year]) -> List<Origin> {
  lines.filter_map(line => {
    Origin { exclusion: try line.exclusion(roster, remembered), place: line.place }
  })
}

fn Line.exclusion(self, roster: Roster, remembered: [Year]) -> Exclusion? {
  claim if succeeds {
    (result is not none) == is_in_force(@entry, roster.names, remembered)
  }

  claim if succeeds and result is some(exclusion) { stands_for(exclusion, @entry, roster.names) }

  match @entry {
    :household(names) => :household(names.map(name => roster.member(name, self)))
    :barred(giver, recipient) => :barred(Pairing {
      giver: roster.member(giver, self),
      recipient: roster.member(recipient, self),
    })
    :drew(earlier, giver, recipient) => {
      if not remembered.has(earlier) { return none }
      :repeat(earlier, try roster.pairing(giver, recipient))
    }
    :this_year(_) | :remember(_) | :people(_) | :wish(_, _) => none
  }
}

fn wishes_in(lines: [Line], roster: Roster) -> List<List<Text>> {
  claim if succeeds { are_the_wishes(result, lines, roster.names) }

  var wishes = List.filled(roster.names.size, List<Text>())
  for at, line in lines {
    invariant are_the_wishes(wishes, lines[..at], roster.names)

    :wish(name, wish) = line.entry else continue
    wishes[roster.member(name, line)].push(wish)
  }

  wishes
}

fn parse_lines(sources: [Source]) -> List<Line> {
  // Every line of every file is read, and one that can't be understood is never passed over.
  claim if succeeds {
    every source in sources {
      every text in source.text.lines() { is_read_into(result, text) }
    }
  }

  claim if succeeds {
    every line in result { is_written_in(sources, line.entry) }
  }

  // They keep their order, and none is repeated.
  claim if succeeds { result.map(line => line.entry) == entries_in(sources) }

  var lines = List<Line>()
  for at, source in sources {
    // The invariants of these two loops spare the prover a search that may not succeed.
    invariant every done in sources[..at] {
      every text in done.text.lines() { is_read_into(lines, text) }
    }

    invariant lines.map(line => line.entry) == entries_in(sources[..at])

    for index, text in source.text.lines() {
      invariant every done in sources[..at] {
        every each in done.text.lines() { is_read_into(lines, each) }
      }

      invariant every each in source.text.lines()[..index] { is_read_into(lines, each) }
      invariant lines.map(line => line.entry)
        == entries_in(sources[..at])
          + source.text.lines()[..index].filter_map(each => entry_on(each))

      place = "{source.name}:{index + 1}"
      parsed = entries.parse(text) catch mistake {
        fail Problem { message: "{place}: {mistake.message}" }
      }

      if parsed is some(entry) { lines.push(Line { place, entry }) }
    }
  }

  lines
}

fn this_year(lines: [Line]) -> Year {
  claim if succeeds {
    any line in lines { line.entry == :this_year(result) }
  }

  var found: Year? = none
  for line in lines {
    :this_year(year) = line.entry else continue
    if found is not none { fail line.problem("the year is given twice") }
    found = year
  }

  found
    else fail Problem { message: "the year of this draw is missing: add a line such as year: 2027" }
}

fn years_to_remember(lines: [Line]) -> Memory {
  claim if succeeds { is_the_memory(result, lines) }

  var found: Memory? = none
  for line in lines {
    :remember(years) = line.entry else continue
    if found is not none { fail line.problem("remember: is given twice") }
    found = years
  }

  found else 1
}

fn earlier_years(lines: [Line], year: Year) -> List<Year> {
  claim if succeeds {
    every earlier: Year { result.has(earlier) == has_draw_from(lines, earlier) }
  }

  claim if succeeds {
    every earlier in result { earlier < year }
  }

  claim if succeeds { result.all_distinct(earlier => earlier) }

  var years = Set<Year>()
  for at, line in lines {
    invariant every seen: Year { years.has(seen) == has_draw_from(lines[..at], seen) }

    :drew(earlier, _, _) = line.entry else continue
    if earlier >= year {
      fail line.problem("a draw in {earlier} isn't earlier than this one, which is for {year}")
    }

    years.add(earlier)
  }

  years.keys().sorted()
}
