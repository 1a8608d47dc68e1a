// Why there's always a remedy: if every exclusion is dropped, there's a draw.
part of remedies

// Everyone can give to the next person around a circle.
proof fn no_exclusions_leave_a_draw(size: Headcount) {
  require size >= 2
  claim has_draw(Rules.of(size, []))

  spec circle = range_list(0, size).map(giver => if giver + 1 < size { giver + 1 } else { 0 })
  draws.each_legal_draw_is_listed_once(Rules.of(size, []), circle)
}
