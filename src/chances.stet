// Words the table of each pairing's chance.
part of report

// The text is a fraction in lowest terms that equals `part` out of `whole`.
spec fn is_fraction(text: Text, part: Int, whole: Int) -> Bool {
  opaque

  if part == 0 { return text == "0" }
  if part == whole { return text == "1" }
  any top: Int {
    any bottom: Int {
      text == "{top}/{bottom}" and top * whole == part * bottom and is_in_lowest_terms(top, bottom)
    }
  }
}

spec fn is_in_lowest_terms(top: Int, bottom: Int) -> Bool {
  bottom > 0 and every factor in 2..bottom + 1 { top % factor != 0 or bottom % factor != 0 }
}

fn lowest_terms(part: Int, whole: Int) -> (Int, Int) {
  require 0 <= part <= whole, whole > 0
  claim result.0 * whole == part * result.1
  claim is_in_lowest_terms(result.0, result.1)

  common = part.gcd(whole)
  (top, bottom) = (part / common, whole / common)

  // A factor that they still shared would make a common divisor that's greater than the greatest.
  prove every factor in 2..bottom + 1 {
    if top % factor == 0 and bottom % factor == 0 { false }
  } by {
    prove common % (factor * common) == 0
  }

  (top, bottom)
}

// The chance of `part` draws out of `whole`.
fn fraction(part: Int, whole: Int) -> Text {
  require 0 <= part <= whole, whole > 0
  claim is_fraction(result, part, whole)

  if part == 0 { return "0" }
  if part == whole { return "1" }
  (top, bottom) = lowest_terms(part, whole)
  "{top}/{bottom}"
}

// The text is `part` out of `whole` to the nearest tenth of a percent, except that rounding never
// makes a chance look impossible or certain.
spec fn is_percent(text: Text, part: Int, whole: Int) -> Bool {
  opaque

  (text == "<0.1%" and 0 < 1000 * part < whole)
    or (text == ">99.9%" and 999 * whole < 1000 * part < 1000 * whole)
    or any tenths in 0..1001 {
      text == "{tenths / 10}.{tenths % 10}%"
        and -whole <= 2 * (tenths * whole - 1000 * part) <= whole
        and (tenths > 0 or part == 0)
        and (tenths < 1000 or part == whole)
    }
}

fn percent(part: Int, whole: Int) -> Text {
  require 0 <= part <= whole, whole > 0
  claim is_percent(result, part, whole)

  tenths = part.mul_div(1000, whole, :half_even) else never
  if tenths == 0 and part > 0 { return "<0.1%" }
  if tenths == 1000 and part < whole { return ">99.9%" }
  "{tenths / 10}.{tenths % 10}%"
}

// The row has these two names, and then the share of all the legal draws that pair them.
spec fn shows_chance(row: [Text], group: Family, rules: Rules, giver: Int, recipient: Int) -> Bool {
  part = draws.draws_with(rules, giver, recipient)
  whole = draws.legal_draws(rules).size
  row.size >= 4
    and group.names.get(giver) == row[0]
    and group.names.get(recipient) == row[1]
    and is_fraction(row[2], part, whole)
    and is_percent(row[3], part, whole)
}

// A row for each giver and each other person.
fn chance_rows(group: Family, legal: Draws) -> List<List<Text>> {
  proved require legal.rules.size == group.size()
  claim result.size == group.size() * (group.size() - 1)
  claim every giver in 0..group.size() {
    every recipient in 0..group.size() {
      if giver != recipient {
        any row in result { shows_chance(row, group, legal.rules, giver, recipient) }
      }
    }
  }

  tally = legal.tally()
  total = legal.count()
  var rows = List<List<Text>>()
  for giver, giver_name in group.names {
    for recipient, recipient_name in group.names {
      invariant rows.size
        == giver * (group.size() - 1) + recipient - if recipient > giver { 1 } else { 0 }

      if giver == recipient { continue }
      count = tally[giver][recipient]
      var row: List<Text> = [
        giver_name,
        recipient_name,
        fraction(count, total),
        percent(count, total),
      ]
      if not legal.rules.allows(giver, recipient) { row.push("excluded") }
      if count == total { row.push("forced") }
      rows.push(row)
    }
  }

  rows
}

pub fn chances(group: Family, legal: Draws) -> Text {
  proved require legal.rules == group.rules()
  claim any unicode.format_table returned text { result == "\n{text}" }
  claim before unicode.format_table(table, _) {
    any chance_rows(of, from) returned rows {
      of == group and from.rules == legal.rules and table.size > 0 and table[1..] == rows
    }
  }

  heading: List<List<Text>> = [["Giver", "Recipient", "Chance", "About"]]
  "\n" + unicode.format_table(heading + chance_rows(group, legal), [:left, :left, :right, :right])
}
