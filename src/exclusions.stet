// Who may draw whom, and what makes a whole draw legal. People are known here by their position in
// the family, and a draw is a list that has each giver's recipient.

// 20! fits in an Int, so the draws of this many people can always be counted.
pub const max_people = 20

pub type Headcount = Int where 0 <= it <= max_people

pub data Pairing { giver: Int, recipient: Int }

pub type Exclusion =
  | household(members: List<Int>)
  | barred(pairing: Pairing)
  | repeat(year: Int, pairing: Pairing)

pub fn Exclusion.forbids(self, giver: Int, recipient: Int) -> Bool {
  match self {
    :household(members) => members.has(giver) and members.has(recipient)
    :barred(pairing) | :repeat(_, pairing) =>
      pairing.giver == giver and pairing.recipient == recipient
  }
}

// The exclusions, worked out for every giver and recipient.
pub data Rules { size: Headcount, allowed: [[Bool; max_people]; max_people] }

pub fn Rules.allows(self, giver: Int, recipient: Int) -> Bool {
  0 <= giver < @size and 0 <= recipient < @size and @allowed[giver][recipient]
}

pub fn Rules.of(size: Headcount, exclusions: [Exclusion]) -> Rules {
  // A pairing is allowed exactly when it's of two different people, and nothing excludes it.
  claim result.size == size
  claim every giver in 0..size {
    every recipient in 0..size {
      result.allows(giver, recipient)
        == (giver != recipient and not exclusions.any(each => each.forbids(giver, recipient)))
    }
  }

  var allowed = [[false; max_people]; max_people]
  for giver in 0..size {
    for recipient in 0..size {
      allowed[giver][recipient] =
        giver != recipient and not exclusions.any(each => each.forbids(giver, recipient))
    }
  }

  Rules { size, allowed }
}

// The same rules, except that the giver may not draw this recipient.
pub fn Rules.barring(self, giver: Int, recipient: Int) -> Rules {
  require 0 <= giver < @size, 0 <= recipient < @size

  var allowed = @allowed
  allowed[giver][recipient] = false
  Rules { ..self, allowed }
}

// The same rules, except that the giver may draw nobody but this recipient.
pub fn Rules.fixing(self, giver: Int, recipient: Int) -> Rules {
  require 0 <= giver < @size, 0 <= recipient < @size

  var allowed = @allowed
  allowed[giver] = [false; max_people]
  allowed[giver][recipient] = @allowed[giver][recipient]
  Rules { ..self, allowed }
}

// The rules for a draw among just these people, who are known there by their position in this list.
pub fn Rules.among(self, people: [Int]) -> Rules {
  require people.size <= max_people
  claim result.size == people.size
  claim every giver in 0..people.size {
    every recipient in 0..people.size {
      result.allows(giver, recipient) == @allows(people[giver], people[recipient])
    }
  }

  var allowed = [[false; max_people]; max_people]
  for giver in 0..people.size {
    for recipient in 0..people.size {
      allowed[giver][recipient] = @allows(people[giver], people[recipient])
    }
  }

  Rules { size: people.size, allowed }
}

// The first givers have drawn these recipients, who are all allowed and all different.
pub spec fn is_legal_start(rules: Rules, start: [Int]) -> Bool {
  start.size <= rules.size
    and (every giver in 0..start.size { rules.allows(giver, start[giver]) })
    and (every giver in 0..start.size {
      every other in 0..giver { start[other] != start[giver] }
    })
}

pub spec fn is_legal(rules: Rules, draw: [Int]) -> Bool {
  draw.size == rules.size and is_legal_start(rules, draw)
}

// In a legal draw everyone gives once and receives once.
pub proof fn nobody_is_left_out(rules: Rules, draw: [Int]) {
  require is_legal(rules, draw)
  claim draw.size == rules.size
  claim every person in 0..rules.size { draw.count_of(person) == 1 }

  pigeonhole_in_range(draw, person => person, 0, rules.size)
}

// In a legal draw nobody has themselves, a housemate, someone barred or an earlier recipient.
pub proof fn nobody_gets_a_wrong_name(size: Headcount, exclusions: [Exclusion], draw: [Int]) {
  require is_legal(Rules.of(size, exclusions), draw)
  claim every giver, recipient in draw { recipient != giver }
  claim every giver, recipient in draw {
    every exclusion in exclusions {
      match exclusion {
        :household(members) => not (members.has(giver) and members.has(recipient))
        :barred(pairing) => pairing.giver != giver or pairing.recipient != recipient
        :repeat(_, pairing) => pairing.giver != giver or pairing.recipient != recipient
      }
    }
  }
}
