import random
import ./family { Source }
import ./helpers { family_of }
import ./model
import ./organizer

test "a fraction is in lowest terms" {
  expect fraction(0, 44) == "0"
  expect fraction(11, 44) == "1/4"
  expect fraction(6, 20) == "3/10"
  expect fraction(44, 44) == "1"
}

test "a percentage is 0 or 100 only if that's exact" {
  most = 895_014_631_192_902_121
  expect percent(0, most) == "0.0%"
  expect percent(1, most) == "<0.1%"
  expect percent(2, 3) == "66.7%"
  expect percent(most - 1, most) == ">99.9%"
  expect percent(most, most) == "100.0%"
}

// Finds the lowest terms by trying each denominator in turn.
fn slow_fraction(part: Int, whole: Int) -> Text {
  var bottom = 1
  while part * bottom % whole != 0 { bottom += 1 }
  if bottom == 1 { "{part / whole}" } else { "{part * bottom / whole}/{bottom}" }
}

// The cells of each row that's printed below the heading.
fn printed_chances(group: Family) -> List<List<Text>> {
  chances(group, Draws.of(group.rules())).lines()[2..].map(line => {
    line.split_text("  ").filter(cell => not cell.is_blank()).map(cell => "{cell.trim()}")
  })
}

test "the printed chances are the model's" (seed: u32, size: model.SampleSize) {
  group = organizer.make_up(seed, size, max_pairings: 2 * size).meant
  all = model.all_draws(size, group.exclusions)
  if all.is_empty() { return }

  var rows = printed_chances(group)
  for giver, giver_name in group.names {
    for recipient, recipient_name in group.names {
      if giver == recipient { continue }
      row = rows.remove(0)
      count = all.count(draw => draw[giver] == recipient)
      expect row[..3] == [giver_name, recipient_name, slow_fraction(count, all.size)]

      tenths = row[3].replace(".", "").trim_suffix("%").to_int() else panic("not a percentage")
      expect 2 * (tenths * all.size - 1000 * count).abs() <= all.size

      is_excluded = group.exclusions.any(exclusion => exclusion.forbids(giver, recipient))
      expect row[4..].join(" ")
        == if is_excluded { "excluded" } else if count == all.size { "forced" } else { "" }
    }
  }

  expect rows.is_empty()
}

// Sixteen are too many for the model.
test "among sixteen, each person's printed chances of giving and of receiving add up to 1" {
  group = organizer.make_up(each(1, 2, 3), 16, max_pairings: 48).meant
  total = Draws.of(group.rules()).count()
  var giving = Map<Text, Int>(), receiving = Map<Text, Int>()
  for row in printed_chances(group) {
    terms = row[2].split('/').filter_map(digits => digits.to_int())
    bottom = terms.get(1) else 1
    expect total % bottom == 0
    giving.get_or_insert(row[0], 0) += total / bottom * terms[0]
    receiving.get_or_insert(row[1], 0) += total / bottom * terms[0]
  }

  for name in group.names {
    expect giving.get(name) == total and receiving.get(name) == total
  }
}

fn count_for(lines: [Text]) -> Int { Draws.of(family_of(lines.join("\n")).rules()).count() }

// Edits the lines as an organizer would, going only by the words of the advice.
fn following(lines: [Text], option: Str) -> List<Text> {
  var edited = lines.filter(line => not option.contains("remove \"{line}\""))
  for edit line in edited {
    if option.contains("change \"{line}\" to a people: line") {
      line = line.replace("household:", "people:")
    }
  }

  edited
}

// Ranks an option by the dearest line that it gives up, going only by its words.
fn loss(option: Str) -> Int {
  if option.contains("\"household:") { return 10_001 }
  if option.contains("\"never:") { return 10_000 }
  option.split_text("remove \"").list()[1..].filter_map(line => line[..4].to_int()).max()
    else panic("an option has to give something up")
}

// Each option leads to the draws and the lost secrets that it says, and the best comes first.
fn expect_advice_works(lines: [Text]) {
  group = family_of(lines.join("\n"))
  text = advice(group, remedies.find(group.size(), group.exclusions))
  options = text.split_text("Option ").list()
  expect options.size > 1
  var ranks = List<(Int, Int)>()
  for index, option in options[1..] {
    all = model.all_draws(group.size(), family_of(following(lines, option).join("\n")).exclusions)
    forced = model.forced_count(all)
    secrecy = match forced {
      0 => "no pairing is forced"
      1 => "1 gift couldn't be secret"
      else => "{forced} gifts couldn't be secret"
    }

    expect all.size > 0
    expect option.starts_with("{index + 1} allows {all.size.with_noun("draw")}, and {secrecy}:\n")
    ranks.push((forced, loss(option)))
  }

  expect ranks.is_sorted()
}

test "removing last year's draw doesn't bring an older one into force" {
  expect_advice_works([
    "year: 2027",
    "people: Ann, Bob",
    "2025: Ann -> Bob",
    "2025: Bob -> Ann",
    "2026: Ann -> Bob",
    "2026: Bob -> Ann",
  ])
}

type Few = Int where 1 <= it <= 3

test "following any option allows the draws that it promises" (
  size: model.SampleSize,
  housemates: Few,
  remember: Few,
  pairings: List<(Few?, u8, u8)>,
) {
  names = List.filled_by(size, person => "P{person}")
  var lines: List<Text> = ["year: 2027", "remember: {remember}"]
  lines.push("household: {names.first_items(housemates).join(", ")}")
  for name in names.last_items(max(size - housemates, 0)) { lines.push("people: {name}") }
  for (years_ago, giver, steps) in pairings {
    label = if years_ago is some(years) { "{2027 - years}" } else { "never" }
    recipient = Int(giver) + 1 + Int(steps) % (size - 1)
    lines.push("{label}: P{Int(giver) % size} -> P{recipient % size}")
  }

  if count_for(lines) == 0 { expect_advice_works(lines) }
}

// A family that has only just run out of draws has the most options to put in order.
test "the advice is right as soon as the last draw is excluded" (
  size: model.SampleSize,
  seed: u32,
) {
  var rng = random.new(seed)
  var lines: List<Text> = ["year: 2027", "remember: 3", "household: P0, P1"]
  for person in 2..size { lines.push("people: P{person}") }
  while count_for(lines) > 0 {
    label = if rng.below(4) == 0 { "never" } else { "{2024 + rng.below(3)}" }
    pairing = organizer.any_pairing(edit rng, size)
    lines.push("{label}: P{pairing.giver} -> P{pairing.recipient}")
  }

  expect_advice_works(lines)
}

// Makes an option's edits at the files and line numbers that it gives, and nowhere else.
fn following_places(sources: [Source], option: Str) -> List<Source> {
  sources.map(source => {
    var text = ""
    for index, line in source.text.lines() {
      step = option.lines().first_where(step => {
        step.words().any(word => word.trim_chars(punctuation) == "{source.name}:{index + 1}")
      })

      match step {
        none => text.add("{line}\n")
        some(words) if words.starts_with("  change ") =>
          text.add("people:{line.cut(':').1 else panic("that's no household")}\n")
        some(_) => {}
      }
    }

    Source { name: source.name, text }
  })
}

const punctuation = ascii_set("(),")

test "editing just the lines that an option points to allows its draws, however untidy the files" (
  seed: u32,
  size: model.SampleSize,
) {
  sources = organizer.make_up(seed, size, max_pairings: 2 * size * size).sources
  group = family.parse(sources)
  if Draws.of(group.rules()).count() > 0 { return }

  options = advice(group, remedies.find(size, group.exclusions)).split_text("Option ").list()
  expect options.size > 1
  for option in options[1..] {
    count = Draws.of(family.parse(following_places(sources, option)).rules()).count()
    expect count > 0 and option.contains(" allows {count.with_noun("draw")},")
  }
}

test "the summary says when last year is missing, and which draws are too old" {
  group =
    family_of("year: 2027\nremember: 2\npeople: Ann, Bob, Cy\n2025: Ann -> Bob\n2024: Ann -> Cy")
  expect summary(group, 1) == """
    3 people in 2027: Ann, Bob and Cy.
    No draw from last year was given.
    Nobody may repeat a pairing from 2025.
    Pairings from 2024 are old enough to repeat.
    There is 1 legal draw.

    """
}
