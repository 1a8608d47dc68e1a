// Why there's always a remedy: with no exclusions there's a draw, and dropping more never loses
// one.
part of remedies

// Everyone can give to the next person around a circle.
proof fn no_exclusions_leave_a_draw(size: Headcount) {
  require size >= 2
  claim has_draw(Rules.of(size, []))

  spec circle = range_list(0, size).map(giver => if giver + 1 < size { giver + 1 } else { 0 })
  prove exclusions.is_legal(Rules.of(size, []), circle)
  draws.each_legal_draw_is_listed_once(Rules.of(size, []), circle)
}

proof fn dropping_nothing_is_no_help(size: Headcount, list: [Exclusion]) {
  require not has_draw(Rules.of(size, list))
  claim not has_draw(rules_without(size, list, []))

  draws.looser_rules_keep_a_draw(rules_without(size, list, []), Rules.of(size, list))
}
