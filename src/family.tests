import unicode
import ./helpers { barred, family_of, repeat }
import ./organizer { FamilySize }

fn refusal(text: Str) -> Text {
  _ = family_of(text) catch problem { return problem.message }
  "accepted"
}

const three: Str = "year: 2027\npeople: Ann, Bob, Cy\n"

test "people are numbered as they're listed, and may be named before that" {
  family = family_of("never: cy -> ANN\nhousehold: Ann, Bob\npeople: Cy\nyear: 2027")
  expect family.year == 2027
  expect family.names == ["Ann", "Bob", "Cy"]
  expect family.exclusions == [barred(2, 0), :household([0, 1])]
}

test "only last year's draw is remembered, wherever it's listed" {
  family = family_of("{three}2024: Ann -> Bob\n2026: Bob -> Cy\n2025: Cy -> Ann")
  expect family.remembered == [2026]
  expect family.forgotten == [2024, 2025]
  expect family.exclusions == [repeat(2026, 1, 2)]
}

test "remember: counts years, even those that had no draw" {
  history = "2019: Ann -> Bob\n2025: Bob -> Cy\n2022: Cy -> Ann\n"
  expect family_of("{three}{history}").remembered.is_empty()
  expect family_of("{three}{history}remember: 4").remembered == [2025]
  expect family_of("{three}{history}remember: 5").exclusions
    == [repeat(2025, 1, 2), repeat(2022, 2, 0)]
  expect family_of("{three}{history}remember: 9223372036854775807").remembered == [2019, 2022, 2025]
}

test "a line that's repeated is one exclusion" {
  expect family_of("{three}2026: Ann -> Bob\n2026: ann -> bob").exclusions == [repeat(2026, 0, 1)]
}

test "an accent matches however it was typed" {
  expect family_of("year: 2027\npeople: Zo\u{eb}, Al\n2026: Zoe\u{308} -> Al").exclusions
    == [repeat(2026, 0, 1)]
}

test "a curly apostrophe doesn't let last year's pairing repeat" {
  expect family_of("{three}people: O'Neil\n2026: Ann -> O’Neil").exclusions == [repeat(2026, 0, 3)]
}

test "a name that was pasted with a no-break or zero-width space is the same person" {
  expect family_of("{three}people: Mary Jo\n2026: Mary\u{a0}Jo -> Ann").exclusions
    == [repeat(2026, 3, 0)]
  expect refusal("{three}people: Ann\u{200b}").contains("is listed twice")
  expect refusal("{three}people: Dee,\u{200b}") == "f:3: a name is missing"
}

// A name may be refused for having a control character, but is never taken for someone else's.
fn expect_is_mary_jo(name: Str) {
  listed = "{three}people: Mary Jo\n"
  if unicode.trim(name).chars.any(char => char.is_unsafe_to_print()) {
    expect refusal("{listed}2026: Ann -> {name}") != "accepted"
    return
  }

  expect family_of("{listed}2026: Ann -> {name}").exclusions == [repeat(2026, 0, 3)]
  expect family_of("{three}people: {name}\n2026: Ann -> Mary Jo").exclusions == [repeat(2026, 0, 3)]
  expect refusal("{listed}people: {name}").contains("is listed twice")
}

test "no spacing or invisible character makes a new person" {
  for code in 0..0xe1000 {
    char = Char.of(u32(code)) else continue
    if char == '\n' or not (char.is_space() or unicode.is_default_ignorable(char)) { continue }
    expect_is_mary_jo("Mary{char} Jo{char}")
    expect_is_mary_jo(if char.is_space() { "Mary{char}Jo" } else { "{char} Ma{char}ry Jo" })
    expect refusal("{three}people: {char}") != "accepted"
  }
}

// Each piece of a name has an apostrophe before it, which the two spellings choose separately.
test "whichever apostrophes a name is typed with, every kind of line means the same person" (
  pieces: List<(u8, Bool, Bool)>,
) {
  var listed = "D", typed = "d"
  for (letter, is_listed_curly, is_typed_curly) in pieces.first_items(8) {
    rest = ["", "Arcy", " ", "\u{e9}"][letter % 4]
    listed.add("{if is_listed_curly { "’" } else { "'" }}{rest}")
    typed.add("{if is_typed_curly { "’" } else { "'" }}{rest}")
  }

  start = "{three}people: {listed}\n"
  family = family_of("{start}2026: Ann -> {typed}\n2026: {typed} -> Bob\nnever: Cy -> {typed}")
  expect family.names[3] == listed.trim()
  expect family.exclusions == [repeat(2026, 0, 3), repeat(2026, 3, 1), barred(2, 3)]
  expect refusal("{start}household: {typed}").contains("is listed twice")
}

test "names that look different are different people, and keep their spelling" {
  names: List<Text> = ["Jo Ann", "Joann", "Jo’ann", "Zoe", "Zo\u{eb}", "علی\u{200c}رضا"]
  expect family_of("year: 2027\npeople: {names.join(", ")}").names == names
}

test "several files are read as one, even from Windows" {
  family = parse([
    Source { name: "a", text: "\u{feff}year: 2027\r\npeople: Ann, Bob\r\n" },
    Source { name: "b", text: "\u{feff}2026: Bob -> Ann" },
  ])
  expect family.exclusions == [repeat(2026, 1, 0)]
}

test "the files are read as just the family that the organizer meant" (
  seed: u32,
  size: FamilySize,
) {
  typed = organizer.make_up(seed, size, max_pairings: 3 * size)
  expect parse(typed.sources) == typed.meant
}

test "wishes keep their order across files, and may come before their person" {
  family = parse([
    Source { name: "a", text: "wish: cy: tea\r\nwish: O’Neil: a mug\r\nwish: CY: a book\r\n" },
    Source { name: "b", text: "{three}people: O'Neil\nwish: Cy: tea" },
  ])
  expect family.wishes == [[], [], ["tea", "a book", "tea"], ["a mug"]]
}

test "a mistake is refused, with its line" {
  expect refusal("{three}\npeople: Dee,") == "f:4: a name is missing"
  expect refusal("{three}never: Ann -> Dee") == "f:3: Dee isn't on any household: or people: line"
  expect refusal("{three}household: ANN")
    == "f:3: ANN is listed twice. If they're two people, give them different names"
  expect refusal("{three}year: 2028") == "f:3: the year is given twice"
  expect refusal("{three}remember: 1\nremember: 2") == "f:4: remember: is given twice"
  expect refusal("{three}2027: Ann -> Bob")
    == "f:3: a draw in 2027 isn't earlier than this one, which is for 2027"
  expect refusal("") == "the year of this draw is missing: add a line such as year: 2027"
}

test "a line with the same person on both sides is refused, whatever its year or spelling" {
  label = each("never", "2026", "1999")
  pairing = each("Ann -> ann", "O'Neil -> O’Neil", "Ann -> A\u{200b}nn", "Stranger -> Stranger")
  expect refusal("{three}people: O'Neil\n{label}: {pairing}")
    == "f:4: the giver and the recipient are the same person"
}

test "a # in a name doesn't leave the rest of the household out" {
  expect refusal("{three}household: Kid #1, Kid #2")
    == "f:3: a name can't have a #. If this one starts a comment, put a space after it"
}

test "a word processor's line or page break doesn't hide an exclusion" {
  expect refusal("{three}# They fell out.{each("\u{b}", "\u{c}")}never: Ann -> Bob")
    == "f:3: there's an unusual line break here. Save the file with Unix or Windows line endings"
}

fn crowd(size: Int) -> Text {
  "year: 2027\n" + List.filled_by(size, n => "people: P{n}\n").join("")
}

test "a family has from two to twenty people" {
  expect refusal(crowd(each(0, 1))) == "a draw needs at least two people"
  expect refusal(crowd(each(2, 20))) == "accepted"
  expect refusal(crowd(21)) == "f:22: a draw can have at most 20 people"
}

test "only a member's name, as it's listed, has to fit in 251 bytes" {
  longest = "O'{"n".repeat(249)}"
  expect family_of("{three}people:  {longest}  # a comment").names[3] == longest
  expect refusal("{three}{each("people", "household")}: Dee, {longest}n")
    == "f:3: a name is too long. It can have at most 251 bytes"

  respelled = longest.replace("'", "’")
  expect family_of("{three}people: {longest}\n2026: Ann -> {respelled}").exclusions
    == [repeat(2026, 0, 3)]
  expect family_of("{three}2026: Ann -> {longest}n").doubts.strangers == ["{longest}n"]
}

test "a damaged file is read or refused, and never crashes" (position: u16, damage: Text) {
  text = "{three}household: Dee, Eve\nremember: 2\nnever: Ann -> Cy\n2026: Ann -> Bob\n"
  at = Int(position) % text.size
  _ = refusal("{text[..at]}{damage}{text[at + 1..]}")
}
