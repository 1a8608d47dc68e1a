import ./family { Source }
import ./model

test "a fraction is in lowest terms" {
  expect fraction(0, 44) == "0"
  expect fraction(11, 44) == "1/4"
  expect fraction(6, 20) == "3/10"
  expect fraction(44, 44) == "1"
}

test "a percentage is 0 or 100 only if that's exact" {
  most = 895_014_631_192_902_121
  expect percent(0, most) == "0.0%"
  expect percent(1, most) == "<0.1%"
  expect percent(2, 3) == "66.7%"
  expect percent(most - 1, most) == ">99.9%"
  expect percent(most, most) == "100.0%"
}

fn family_of(lines: [Text]) -> Family {
  family.parse([Source { name: "f", text: lines.join("\n") }])
}

fn count_for(lines: [Text]) -> Int { Draws.of(family_of(lines).rules()).count() }

// Edits the lines as an organizer would, going only by the words of the advice.
fn following(lines: [Text], option: Str) -> List<Text> {
  var edited = lines.filter(line => not option.contains("remove \"{line}\""))
  for edit line in edited {
    if option.contains("change \"{line}\" to a people: line") {
      line = line.replace("household:", "people:")
    }
  }

  edited
}

fn expect_advice_works(lines: [Text]) {
  group = family_of(lines)
  text = advice(group, remedies.find(group.size(), group.exclusions))
  options = text.split_text("Option ").list()
  expect options.size > 1
  for option in options[1..] {
    expect option.contains(" allows {count_for(following(lines, option)).with_noun("draw")},")
  }
}

test "removing last year's draw doesn't bring an older one into force" {
  expect_advice_works([
    "year: 2027",
    "people: Ann, Bob",
    "2025: Ann -> Bob",
    "2025: Bob -> Ann",
    "2026: Ann -> Bob",
    "2026: Bob -> Ann",
  ])
}

type Few = Int where 1 <= it <= 3

test "following any option allows the draws that it promises" (
  size: model.SampleSize,
  housemates: Few,
  remember: Few,
  pairings: List<(Few?, u8, u8)>,
) {
  names = List.filled_by(size, person => "P{person}")
  var lines: List<Text> = ["year: 2027", "remember: {remember}"]
  lines.push("household: {names.first_items(housemates).join(", ")}")
  for name in names.last_items(max(size - housemates, 0)) { lines.push("people: {name}") }
  for (years_ago, giver, recipient) in pairings {
    label = if years_ago is some(years) { "{2027 - years}" } else { "never" }
    lines.push("{label}: P{Int(giver) % size} -> P{Int(recipient) % size}")
  }

  if count_for(lines) == 0 { expect_advice_works(lines) }
}

test "the summary says when last year is missing, and which draws are too old" {
  group = family_of([
    "year: 2027",
    "remember: 2",
    "people: Ann, Bob, Cy",
    "2025: Ann -> Bob",
    "2024: Ann -> Cy",
  ])
  expect summary(group, 1) == """
    3 people in 2027: Ann, Bob and Cy.
    No draw from last year was given.
    Nobody may repeat a pairing from 2025.
    Pairings from 2024 are old enough to repeat.
    There is 1 legal draw.

    """
}
