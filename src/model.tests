// A slow and obvious version of the draw: try every order of the people, and keep the legal ones.
import ./exclusions { Exclusion, Pairing }

type Person = Int where 0 <= it < 6
type Sketch = household(Person, Person, Person) | barred(Person, Person) | repeat(Person, Person)

// A small family, for tests to generate.
pub data Sample { size: SampleSize, sketches: List<Sketch> }
pub type SampleSize = Int where 2 <= it <= 6

pub fn Sample.exclusions(self) -> List<Exclusion> {
  @sketches.map(sketch => match sketch {
    :household(a, b, c) => Exclusion.household([a % @size, b % @size, c % @size])
    :barred(a, b) => Exclusion.barred(Pairing { giver: a % @size, recipient: b % @size })
    :repeat(a, b) => Exclusion.repeat(2026, Pairing { giver: a % @size, recipient: b % @size })
  })
}

fn orders(size: Int) -> List<List<Int>> {
  var orders: List<List<Int>> = [[]]
  for _ in 0..size {
    var longer = List<List<Int>>()
    for order in orders {
      for person in 0..size {
        if not order.has(person) { longer.push(order + [person]) }
      }
    }

    orders = longer
  }

  orders
}

fn breaks(draw: [Int], exclusion: Exclusion) -> Bool {
  match exclusion {
    :household(members) => members.any(member => members.has(draw[member]))
    :barred(pairing) | :repeat(_, pairing) => draw[pairing.giver] == pairing.recipient
  }
}

pub fn all_draws(size: Int, list: [Exclusion]) -> List<List<Int>> {
  orders(size).filter(draw => {
    (every giver, recipient in draw { giver != recipient })
      and not list.any(exclusion => breaks(draw, exclusion))
  })
}

// The number of givers who have the same recipient in all of these draws.
pub fn forced_count(all: [List<Int>]) -> Int {
  first = all.first() else return 0
  var count = 0
  for giver, recipient in first {
    if all.all(draw => draw[giver] == recipient) { count += 1 }
  }

  count
}

// The people whose gifts this giver could work out, in one of these draws or another.
pub fn revealed_to(all: [List<Int>], giver: Int) -> List<Int> {
  first = all.first() else return []
  List.filled_by(first.size, other => other).filter(other => {
    other != giver
      and all.any(draw => draw[other] != first[other])
      and all
        .group_by(draw => draw[giver])
        .any((_, alike) => alike.all(draw => draw[other] == alike[0][other]))
  })
}

// Those of these draws in which the most givers have the same recipient as before. A giver has none
// if they've joined, or if their recipient has left.
pub fn keeping_most(all: [List<Int>], before: [Int?]) -> List<List<Int>> {
  most = all.map(draw => kept_count(draw, before)).max() else return []
  all.filter(draw => kept_count(draw, before) == most)
}

fn kept_count(draw: [Int], before: [Int?]) -> Int {
  var count = 0
  for giver, recipient in draw {
    if before[giver] == recipient { count += 1 }
  }

  count
}

// Whether these people could draw among themselves, if the rest of the family stayed out of it.
pub fn can_draw_alone(size: Int, list: [Exclusion], people: [Int]) -> Bool {
  orders(people.size).any(order => {
    var draw = List.filled(size, -1)
    for at, giver in people { draw[giver] = people[order[at]] }
    people.all(giver => draw[giver] != giver) and not list.any(exclusion => breaks(draw, exclusion))
  })
}
