import ./helpers { family_of }

fn old_draw_of(text: Str) -> OldDraw {
  parse_old_draw(Source { name: "r", text }, family_of(three))
}

fn record_refusal(text: Str) -> Text {
  _ = old_draw_of(text) catch problem { return problem.message }
  "accepted"
}

const not_whole: Str = "r: expected a whole draw for 2027 and nothing else, in which each person gives once and receives once"

test "an old draw is matched by name, and those who left are spelled and ordered as givers" {
  record =
    "\u{feff}# Typed.\r\n\r\n2027: bob -> EVE\n2027: Gus -> ANN\n2027: Eve -> gus\n2027: Ann -> Bob"
  expect old_draw_of(record) == OldDraw {
    gifts: [:to_member(1), :to_leaver, :newcomer],
    left: ["Gus", "Eve"],
    joined: ["Cy"],
  }
}

test "an old draw may have more than twenty people, and none of the family" {
  record = List.filled_by(30, n => "2027: P{n} -> P{(n + 1) % 30}\n").join("")
  expect old_draw_of(record) == OldDraw {
    gifts: [:newcomer, :newcomer, :newcomer],
    left: List.filled_by(30, n => "P{n}"),
    joined: ["Ann", "Bob", "Cy"],
  }
}

test "an old draw has some gifts, all of this year, and no other kind of line" {
  expect record_refusal(each("", "# 2027: Ann -> Bob\n\n")) == not_whole
  extra = each(
    "year: 2027",
    "remember: 1",
    "people: Cy",
    "household: Cy, Dee",
    "never: Ann -> Cy",
    "wish: Ann: a scarf",
    "2026: Cy -> Dee\n2026: Dee -> Cy",
    "2028: Cy -> Dee\n2028: Dee -> Cy",
    "2027: ann -> bob",
  )
  expect record_refusal("2027: Ann -> Bob\n2027: Bob -> Ann\n{extra}") == not_whole
}

test "a line of an old draw that can't be understood gets its usual error" {
  expect record_refusal("year: 2027\n2027: Ann") == "r:2: {entries.Mistake.bad_pairing.message}"
  expect record_refusal("2027: Ann -> ann") == "r:1: {entries.Mistake.same_person.message}"
}

// Ann and Bob are in the family, and the others have left.
test "any four gifts or fewer are accepted just if each person gives once and receives once" {
  names: List<Text> = ["Ann", "Bob", "Gus", "Hal"]
  for size in 1..=4 {
    for code in 0..12.pow(size) {
      digits = List.filled_by(size, at => code / 12.pow(at) % 12)
      if not digits.is_sorted() { continue }
      gifts = digits.map(digit => (digit / 3, (digit / 3 + 1 + digit % 3) % 4))
      is_whole = every person in 0..4 {
        gifts.count(gift => gift.0 == person) == gifts.count(gift => gift.1 == person) <= 1
      }

      record = gifts.map(((from, to)) => "2027: {names[from]} -> {names[to].upper_ascii()}")
      expect record_refusal(record.join("\n")) == if is_whole { "accepted" } else { not_whole }
    }
  }
}

test "a damaged old draw is read or refused, and never crashes" (position: u16, damage: Text) {
  text = "2027: Ann -> Gus\n2027: Gus -> Bob\n2027: Bob -> Ann\n"
  at = Int(position) % text.size
  _ = record_refusal("{text[..at]}{damage}{text[at + 1..]}")
}
