// Why one recipient for each giver is enough to find those who have two, and why the missing years
// can be counted without listing them.
part of family

// The map has each member who gives in a year, with one of the names that they gave to.
spec fn has_first_recipients(recipients: Map<Giver, Text>, lines: [Line], names: [Text]) -> Bool {
  every giver: Giver {
    if recipients.get(giver) is some(key) {
      any line in lines {
        is_gift_from(line, names, giver.year, giver.person) and recipient_key(line) == key
      }
    } else {
      not any line in lines { is_gift_from(line, names, giver.year, giver.person) }
    }
  }
}

// Each of these years takes up one of the range's.
proof fn the_other_years_are_missing(years: [Year], from: Int, to: Int) {
  require from <= to, years.all_distinct(year => year), every year in years { from <= year < to }
  claim missing_count(years, from, to) == to - from - years.size

  if years.last() is some(last) {
    spec rest = years[..years.size - 1]
    the_other_years_are_missing(rest, from, to)
    count_differs_at(
      range_list(from, to),
      last - from,
      year => not is_among(years, year),
      year => not is_among(rest, year),
    )
  }
}
