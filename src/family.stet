// Turns the organizer's files into a family: its people, and the exclusions that apply this year.
import unicode
import ./entries { Entry, Year }
import ./exclusions { Exclusion, Headcount, Pairing, Rules, max_people }

pub data Source { name: Text, text: Text }
pub data Problem { message: Text }

pub data Family {
  year: Year,
  names: List<Text>,
  exclusions: List<Exclusion>,
  // The years of the earlier draws that may not be repeated, oldest first.
  remembered: List<Year>,
  // The years of the draws that were given, but are too old to count.
  forgotten: List<Year>,
  // The names in the remembered draws that aren't in the family: they've left or are misspelled.
  strangers: List<Text>,
} where 2 <= names.size <= max_people

pub fn Family.size(self) -> Headcount { @names.size }

pub fn Family.rules(self) -> Rules { Rules.of(@size(), @exclusions) }

// `place` is a file's name and a line number.
type Line { place: Text, entry: Entry }

fn Line.problem(self, message: Str) -> Problem { Problem { message: "{@place}: {message}" } }

// The files are read as if they were one, and only the order of the people matters.
pub fn parse(sources: [Source]) -> Family {
  lines = parse_lines(sources)
  year = this_year(lines)
  roster = Roster.of(lines)

  // This goes by the calendar. If it took the latest draws, removing one as the advice says would
  // bring an older one into force.
  memory = years_to_remember(lines)
  history = earlier_years(lines, year)
  remembered = history.filter(earlier => year - earlier <= memory)
  forgotten = history.filter(earlier => not remembered.has(earlier))

  var list = List<Exclusion>(), strangers = List<Text>()
  for line in lines {
    match line.entry {
      :household(names) => list.push(:household(names.map(name => roster.member(name, line))))
      :barred(giver, recipient) => list.push_unique(:barred(Pairing {
        giver: roster.member(giver, line),
        recipient: roster.member(recipient, line),
      }))
      :drew(earlier, giver, recipient) => {
        if not remembered.has(earlier) { continue }
        if roster.pairing(giver, recipient) is some(pairing) {
          list.push_unique(:repeat(earlier, pairing))
        }

        for name in [giver, recipient] {
          if roster.find(name) is none { strangers.push_unique(name) }
        }
      }
      :this_year(_) | :remember(_) | :people(_) => {}
    }
  }

  Family { year, names: roster.names, exclusions: list, remembered, forgotten, strangers }
}

fn parse_lines(sources: [Source]) -> List<Line> {
  var lines = List<Line>()
  for source in sources {
    for index, text in source.text.lines() {
      place = "{source.name}:{index + 1}"
      parsed = entries.parse(text) catch mistake {
        fail Problem { message: "{place}: {mistake.message}" }
      }

      if parsed is some(entry) { lines.push(Line { place, entry }) }
    }
  }

  lines
}

fn this_year(lines: [Line]) -> Year {
  var found: Year? = none
  for line in lines {
    :this_year(year) = line.entry else continue
    if found is not none { fail line.problem("the year is given twice") }
    found = year
  }

  found
    else fail Problem { message: "the year of this draw is missing: add a line such as year: 2027" }
}

fn years_to_remember(lines: [Line]) -> Int {
  var found: Int? = none
  for line in lines {
    :remember(years) = line.entry else continue
    if found is not none { fail line.problem("remember: is given twice") }
    found = years
  }

  found else 1
}

fn earlier_years(lines: [Line], year: Year) -> List<Year> {
  var years = Set<Year>()
  for line in lines {
    :drew(earlier, _, _) = line.entry else continue
    if earlier >= year {
      fail line.problem("a draw in {earlier} isn't earlier than this one, which is for {year}")
    }

    years.add(earlier)
  }

  years.keys().sorted()
}

// The people in order, and their positions by `unicode.name_key`.
type Roster { names: List<Text> = [], positions: Map<Text, Int> = Map() }

fn Roster.of(lines: [Line]) -> Roster {
  var roster = Roster {}
  for line in lines {
    if line.entry is :household(names) | :people(names) {
      for name in names { roster.add(name, line) }
    }
  }

  if roster.names.size < 2 { fail Problem { message: "a draw needs at least two people" } }
  roster
}

fn Roster.add(edit self, name: Str, line: Line) {
  if @find(name) is not none {
    fail line.problem("{name} is listed twice. If they're two people, give them different names")
  }

  if @names.size == max_people {
    fail line.problem("a draw can have at most {max_people} people")
  }

  @positions[unicode.name_key(name)] = @names.size
  @names.push(name)
}

fn Roster.find(self, name: Str) -> Int? { @positions.get(unicode.name_key(name)) }

fn Roster.pairing(self, giver: Str, recipient: Str) -> Pairing? {
  Pairing { giver: try @find(giver), recipient: try @find(recipient) }
}

fn Roster.member(self, name: Str, line: Line) -> Int {
  @find(name) else fail line.problem("{name} isn't on any household: or people: line")
}
