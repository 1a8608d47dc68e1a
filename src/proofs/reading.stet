// Why a gift that a line rules out by name is one that the exclusions forbid by position.
part of family

proof fn line_is_enforced(lines: [Line], group: Family, entry: Entry, giver: Int, recipient: Int) {
  require is_described_by(group, lines), any line in lines { line.entry == entry }
  claim if rules_out(entry, group, giver, recipient) {
    group.exclusions.any(exclusion => exclusion.forbids(giver, recipient))
  } by {
    prove if entry is :drew(year, _, _) {
      has_draw_from(lines, year) and group.remembered.has(year)
    }

    prove is_in_force(entry, group.names, group.remembered)
    prove loses_nothing(group.exclusions, lines, group.names, group.remembered)
    prove any exclusion in group.exclusions { stands_for(exclusion, entry, group.names) }
    prove every exclusion in group.exclusions {
      if stands_for(exclusion, entry, group.names) { exclusion.forbids(giver, recipient) }
    }
  }
}
