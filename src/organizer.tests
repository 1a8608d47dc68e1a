// Makes up a family, and types it into files as an untidy organizer might. What the files mean is
// decided first, so none of it comes from the code that reads them.
import random { Rng }
import ./entries { Memory, Year }
import ./exclusions { Exclusion, Pairing }
import ./family { DoubleGivers, Doubts, Family, GiftEnd, MissingYears, Origin, Source }

pub type FamilySize = Int where 2 <= it <= 20

pub data Typed { sources: List<Source>, meant: Family }

// A person's name as it's listed, and another way to type it.
data Name { listed: Text, variant: Text }

// A person past the family's size is a stranger.
type Fact =
  | year(Int)
  | remember(Int)
  | household(List<Int>)
  | people(List<Int>)
  | barred(Pairing)
  | drew(Year, Pairing)
  | wish(Int, Text)

// There are at most `max_pairings` lines that are a never: or from an earlier draw.
pub fn make_up(seed: u32, size: FamilySize, max_pairings: Int) -> Typed {
  var rng = random.new(seed)
  names = cast(edit rng, size)
  year: Year = 2020 + rng.below(20)
  memory = 1 + rng.below(3)

  var facts = homes(edit rng, size), others: List<Fact> = [:year(year)]
  if memory > 1 or rng.below(2) == 0 { others.push(:remember(memory)) }
  for _ in 0..rng.below(max_pairings + 1) {
    others.push(
      if rng.below(3) == 0 {
        :barred(any_pairing(edit rng, size))
      } else {
        :drew(year - 1 - rng.below(memory + 1), any_pairing(edit rng, size + 1))
      }
    )
  }

  // Each wish has a number of its own, so that it's known wherever it turns up.
  for number in 0..rng.below(2 * size) {
    thing = one_of(edit rng, ["tea", "#1 mug # blue", "socks: wool, 7/8", "never: A -> B", "茶壶"])
    others.push(:wish(rng.below(size), "{thing} ({number})"))
  }

  for fact in others { facts.insert(rng.below(facts.size + 1), fact) }

  var sources: List<Source> = [Source { name: "file0", text: "" }]
  var places = List<Text>()
  for fact in facts {
    if rng.below(8) == 0 {
      sources.push(Source { name: "file{sources.size}", text: "" })
    }

    edit source = sources[sources.size - 1]
    places.push("{source.name}:{source.text.count("\n") + 1}")
    source.text.add(line_for(edit rng, fact, names, size))
  }

  Typed { sources, meant: meaning(facts, places, names, size, year, memory) }
}

// Returns the names of the family and of one stranger.
fn cast(edit rng: Rng, size: Int) -> List<Name> {
  var names: List<Name> = [
    Name { listed: "Ann", variant: "ANN" },
    Name { listed: "Anna", variant: "anna" },
    Name { listed: "Zo\u{eb}", variant: "ZOE\u{308}" },
    Name { listed: "Zoe", variant: "zoe" },
    Name { listed: "Mary-Jo O'Neil", variant: "mary-jo o’neil" },
    Name { listed: "李雷", variant: "李雷" },
    Name { listed: "Never-", variant: "never-" },
  ]
  for number in names.size..=size {
    names.push(Name { listed: "P{number}", variant: "p{number}" })
  }

  rng.shuffle(edit names)
  names
}

fn homes(edit rng: Rng, size: Int) -> List<Fact> {
  var facts = List<Fact>(), first = 0
  while first < size {
    members = List.filled_by(min(1 + rng.below(size / 2 + 1), size - first), at => first + at)
    first += members.size
    facts.push(if rng.below(2) == 0 { :household(members) } else { :people(members) })
  }

  facts
}

// Returns a pairing of two different people.
pub fn any_pairing(edit rng: Rng, size: Int) -> Pairing {
  giver = rng.below(size)
  Pairing { giver, recipient: (giver + 1 + rng.below(size - 1)) % size }
}

// Returns an order in which nobody has themselves.
pub fn shuffled(size: Int, seed: u32) -> List<Int> {
  var rng = random.new(seed), order = List.filled_by(size, person => person)
  while any giver, recipient in order { giver == recipient } { rng.shuffle(edit order) }
  order
}

fn one_of(edit rng: Rng, choices: [Text]) -> Text { choices[rng.below(choices.size)] }

fn line_for(edit rng: Rng, fact: Fact, names: [Name], size: Int) -> Text {
  gap = one_of(edit rng, ["", " ", " \t", "\u{a0}"])
  label = match fact {
    :year(_) => one_of(edit rng, ["year", "Year"])
    :remember(_) => one_of(edit rng, ["remember", "Remember"])
    :household(_) => one_of(edit rng, ["household", "HOUSEHOLD"])
    :people(_) => one_of(edit rng, ["people", "People"])
    :barred(_) => one_of(edit rng, ["never", "NEVER"])
    :drew(year, _) => "{year}"
    :wish(_, _) => one_of(edit rng, ["wish", "Wish"])
  }

  value = match fact {
    :year(number) | :remember(number) => "{number}"
    :household(members) | :people(members) =>
      members.map(member => names[member].listed).join("{gap},{gap}")
    :barred(pairing) | :drew(_, pairing) => [pairing.giver, pairing.recipient]
      .map(person => {
        if person < size and rng.below(2) == 0 {
          names[person].variant
        } else {
          names[person].listed
        }
      })
      .join("{gap}->{gap}")
    :wish(person, wish) =>
      "{one_of(edit rng, [names[person].listed, names[person].variant])}{gap}:{gap}{wish}"
  }

  decoy = "# never: {names[0].listed} -> {names[1].listed}"
  comment = if fact is :wish(_, _) { "" } else { decoy }
  ending = one_of(edit rng, ["\n", "\r\n", "\n\n", "{comment}\n", "\n{decoy}\r\n"])
  "{gap}{label}{gap}:{gap}{value}{gap}{ending}"
}

fn meaning(
  facts: [Fact],
  places: [Text],
  names: [Name],
  size: Int,
  year: Year,
  memory: Memory,
) -> Family {
  var origins = List<Origin>(), strangers = List<Text>()
  var remembered = List<Year>(), forgotten = List<Year>()
  for at, fact in facts {
    place = places[at]
    match fact {
      :household(members) => origins.push(Origin { exclusion: :household(members), place })
      :barred(pairing) => origins.push(Origin { exclusion: :barred(pairing), place })
      :drew(earlier, _) if earlier + memory < year => forgotten.push_unique(earlier)
      :drew(earlier, pairing) => {
        remembered.push_unique(earlier)
        if pairing.giver == size or pairing.recipient == size {
          strangers = [names[size].listed]
        } else {
          origins.push(Origin { exclusion: :repeat(earlier, pairing), place })
        }
      }
      :year(_) | :remember(_) | :people(_) | :wish(_, _) => {}
    }
  }

  var list = List<Exclusion>()
  for origin in origins { list.push_unique(origin.exclusion) }

  missing =
    List.filled_by(memory, at => year - 1 - at).filter(earlier => not remembered.has(earlier))

  Family {
    year,
    memory,
    names: names[..size].map(name => name.listed),
    wishes: List.filled_by(size, person => facts.filter_map(fact => {
      if fact is :wish(wisher, wish) and wisher == person { wish } else { none }
    })),
    exclusions: list,
    origins,
    remembered: remembered.sorted(),
    forgotten: forgotten.sorted(),
    doubts: Doubts {
      strangers,
      missing_gifts: remembered.sorted().flat_map(earlier => gifts_missing(facts, size, earlier)),
      missing_years: missing.max().map(latest => MissingYears { count: missing.size, latest }),
      double_givers: remembered.sorted().filter_map(earlier => double_givers(facts, size, earlier)),
    },
  }
}

fn gifts_missing(facts: [Fact], size: Int, year: Year) -> List<GiftEnd> {
  var missing = List<GiftEnd>()
  for person in 0..size {
    gives = facts.any(fact => fact is :drew(y, pairing) and y == year and pairing.giver == person)
    receives =
      facts.any(fact => fact is :drew(y, pairing) and y == year and pairing.recipient == person)
    if gives != receives {
      missing.push(GiftEnd { year, side: if gives { :to } else { :from }, person })
    }
  }

  missing
}

fn double_givers(facts: [Fact], size: Int, year: Year) -> DoubleGivers? {
  givers = List.filled_by(size, person => person).filter(giver => {
    recipients = List.filled_by(size + 1, person => person)
    recipients.count(recipient => facts.has(:drew(year, Pairing { giver, recipient }))) >= 2
  })

  if givers.is_empty() { none } else { DoubleGivers { year, givers } }
}
