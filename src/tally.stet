// Counts the legal draws that each pairing is in, all in one more pass over the subsets.
part of draws

type Grid = [[Int; exclusions.max_people]; exclusions.max_people]

// The number of legal draws in which this giver has this recipient.
pub spec fn draws_with(rules: Rules, giver: Int, recipient: Int) -> Int {
  legal_draws(rules).count(draw => draw.get(giver) == recipient)
}

// Returns the number of draws for each giver and recipient.
//
// A draw passes through one subset before each giver's turn. So the draws in which a giver adds a
// recipient to a subset are the ways to reach that subset, times the ways to finish afterward.
pub fn Draws.tally(self) -> Grid {
  claim every giver in 0..@rules.size {
    every recipient in 0..@rules.size {
      result[giver][recipient] == draws_with(@rules, giver, recipient)
    }
  }

  var tally: Grid = [[0; exclusions.max_people]; exclusions.max_people]
  var reaching = List.filled(@ways.size, 0)
  reaching[0] = 1
  proof all_pending_at_first(@rules, reaching)
  for taken in 0..@ways.size {
    invariant every g in 0..@rules.size {
      every r in 0..@rules.size {
        tally[g][r] + pending(@rules, reaching, taken, g, r) == draws_with(@rules, g, r)
      }
    }

    @tally_subset(taken, edit reaching, edit tally)
  }

  tally
}

// Tallies the next giver's choices at one subset, and passes the ways to reach it on to the larger
// subsets that they lead to.
fn Draws.tally_subset(self, taken: Int, edit reaching: List<Int>, edit tally: Grid) {
  proved require 0 <= taken < @ways.size and reaching.size == @ways.size
  claim reaching.size == @ways.size
  claim every g in 0..@rules.size {
    every r in 0..@rules.size {
      tally[g][r] + pending(@rules, reaching, taken + 1, g, r)
        == (old tally)[g][r] + pending(@rules, old reaching, taken, g, r)
    }
  }

  giver = taken.count_ones()
  arrivals = reaching[taken]
  for recipient in 0..@rules.size {
    invariant every g in 0..@rules.size {
      every r in 0..@rules.size {
        tally[g][r]
            + pending(@rules, reaching, taken + 1, g, r)
            + arrivals * ways_with(@rules, giver, taken, recipient, g, r)
          == (old tally)[g][r] + pending(@rules, old reaching, taken, g, r)
      }
    }

    if can_draw(@rules, giver, recipient, taken) {
      next = adding(taken, recipient)
      proof adding_grows(@rules.size, taken, recipient)
      proof choice_moves_pending(@rules, reaching, taken, recipient, arrivals)
      reaching[next] += arrivals
      tally[giver][recipient] += arrivals * @ways[next]
    }
  }
}

// There's a legal draw, and this giver has this recipient in all of them.
pub spec fn is_forced(rules: Rules, giver: Int, recipient: Int) -> Bool {
  legal_draws(rules).size > 0 and every draw in legal_draws(rules) { draw.get(giver) == recipient }
}

// The number of gifts that couldn't be secret.
pub spec fn forced_count(rules: Rules) -> Int {
  range_list(0, rules.size).sum(giver => forced_among(rules, giver, rules.size))
}

// How many of the first few recipients this giver is forced to draw.
spec fn forced_among(rules: Rules, giver: Int, recipients: Int) -> Int {
  range_list(0, recipients).count(recipient => is_forced(rules, giver, recipient))
}

// Returns the pairings that anyone who knows the exclusions could work out.
pub fn Draws.forced(self) -> List<Pairing> {
  claim result.size == forced_count(@rules)
  claim every pairing in result { is_forced(@rules, pairing.giver, pairing.recipient) }
  claim every giver in 0..@rules.size {
    every recipient in 0..@rules.size {
      if is_forced(@rules, giver, recipient) { result.has(Pairing { giver, recipient }) }
    }
  }

  var forced = List<Pairing>()
  if @count() == 0 { return forced }
  tally = @tally()
  for giver in 0..@rules.size {
    invariant forced.size == range_list(0, giver).sum(g => forced_among(@rules, g, @rules.size))

    spec earlier = forced.size
    for recipient in 0..@rules.size {
      invariant forced.size == earlier + forced_among(@rules, giver, recipient)

      prove (tally[giver][recipient] == @count()) == is_forced(@rules, giver, recipient)
      if tally[giver][recipient] == @count() { forced.push(Pairing { giver, recipient }) }
    }
  }

  forced
}
