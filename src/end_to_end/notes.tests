// The notes on names and on earlier draws.
import random
import server/scenarios { CommandResult, run_command, write_file }
import ../helpers { circle }
import ../main { with_tool }
import ../organizer
import ./samples { last_record, six, this_record }
import ./steps { redraw }
import ./wording { double_givers_note, listing, missing_years_note }

test "a couple on one name is one person, and gets a note" with scenarios {
  with_tool(() => {
    write_file("pair", "year: 2027\nhousehold: Ann and Bob\npeople: Sandy, Dee, Eve, Gus\n")
    expect run_command("check pair") == CommandResult {
      stdout: """
        5 people in 2027: Ann and Bob, Sandy, Dee, Eve and Gus.
        No draw from last year was given.
        There are 44 legal draws.

        """,
      stderr: "note: \"Ann and Bob\" counts as one person. Put a comma between names.\n",
    }
  })
}

test "a mistyped earlier draw gets notes, but not for someone who may be new" with scenarios {
  with_tool(() => {
    write_file(
      "typo",
      """
        year: 2027
        people: Ann, Bob, Cy, Dee, Eve, Gus
        2026: Ann -> Bob
        2026: Bob -> Cy
        2026: Bob -> Dee
        2026: Dee -> Eve
        2026: Eve -> Ann
        """,
    )
    expect run_command("check typo") == CommandResult {
      stdout: """
        6 people in 2027: Ann, Bob, Cy, Dee, Eve and Gus.
        Nobody may repeat a pairing from 2026.
        There are 90 legal draws.

        """,
      stderr: """
        note: 2026 has no gift from Cy. If a line is missing, a pairing could repeat.
        {double_givers_note("Bob", 2026)}
        """,
    }
  })
}

test "the years that remember: reaches get a note if they're missing" with scenarios {
  with_tool("year: 2028\nremember: 3\n{six}", () => {
    write_file("2027.txt", this_record)
    expect run_command("check family.txt 2027.txt") == CommandResult {
      stdout: """
        6 people in 2028: Ann, Bob, Cy, Dee, Eve and Gus.
        Nobody may repeat a pairing from 2027.
        There are 80 legal draws.

        """,
      stderr: missing_years_note(2, 3, 2026),
    }
  })
}

test "a year that's too old doesn't make up for a missing one, and the draw goes on"
    with scenarios {
  history = "{last_record}{this_record}{circle(2020, "Ann Dee")}"
  with_tool("year: 2028\nremember: 3\n{six}{history}", () => {
    outcome = run_command("draw family.txt --out new")
    expect outcome.exit_code == 0 and outcome.stderr.starts_with(missing_years_note(1, 3, 2025))
    expect outcome.stdout == """
      6 people in 2028: Ann, Bob, Cy, Dee, Eve and Gus.
      Nobody may repeat a pairing from 2026 and 2027.
      Pairings from 2020 are old enough to repeat.
      There are 18 legal draws.

      Wrote 6 slips in new/slips. Pass each one on unread.
      Keep new/record.txt unread too, and add it to the files next year.

      """
  })
}

type Reach = Int where 1 <= it <= 6

// Runs each command on family.txt, and expects just these notes, of those that have the words.
fn expect_notes(notes: Str, about: Str = "note: ") {
  for command in ["check family.txt", "chances family.txt", "draw family.txt --out fresh", redraw] {
    lines = run_command(command).stderr
      .lines()
      .filter(line => line.contains(about))
      .map(line => "{line}\n")
    expect lines.join("") == notes
  }
}

test "whichever years are given, every command says just how many are missing, and the latest" (
  memory: Reach?,
  is_given: [Bool; 7],
) with scenarios {
  var people = "year: 2027\n{six}", missing = List<Int>()
  if memory is some(years) { people.add("remember: {years}\n") }
  for at, has_draw in is_given {
    year = 2026 - at
    if has_draw { people.add(circle(year, "Ann Bob")) }
    if not has_draw and at < (memory else 1) { missing.push(year) }
  }

  with_tool(people, this_record, () => {
    if memory is some(years) and years >= 2 and missing.max() is some(latest) {
      expect_notes(missing_years_note(missing.size, years, latest))
    } else {
      expect_notes("")
    }
  })
}

test "two draws for one year both count, and get a note" with scenarios {
  with_tool("year: 2027\npeople: Gus, Eve, Dee, Cy, Bob, Ann\n", () => {
    write_file("first.txt", last_record)
    write_file("second.txt", circle(2026, "ANN BOB CY HAL DEE EVE"))
    expect run_command("check family.txt first.txt second.txt") == CommandResult {
      stdout: """
        6 people in 2027: Gus, Eve, Dee, Cy, Bob and Ann.
        Nobody may repeat a pairing from 2026.
        There are 60 legal draws.

        """,
      stderr: """
        note: HAL is in an earlier draw but not in the family. If that's a misspelling, a pairing could repeat.
        {double_givers_note("Eve and Cy", 2026)}
        """,
    }
  })
}

test "a trial that leaves no legal draw gets that note too" with scenarios {
  history = "{circle(2026, "Ann Bob Cy Dee")}{circle(2026, "Ann Cy Bob Dee")}"
  with_tool("year: 2027\npeople: Ann, Bob, Cy, Dee\n{history}", () => {
    outcome = run_command("check family.txt")
    expect outcome.exit_code == 1 and outcome.stderr == double_givers_note("Ann, Bob and Cy", 2026)
  })
}

// The first six are the family, and the others aren't. Each has two spellings.
const spellings: List<[Text; 2]> = [
  ["Gus", "GUS"],
  ["O'Neil", "o’neil"],
  ["Zo\u{eb}", "Zoe\u{308}"],
  ["Mary Jo", "Mary\u{a0}Jo"],
  ["Bob", "B\u{200b}ob"],
  ["Ann", "ann"],
  ["Hal", "HAL"],
  ["D'Arcy", "D’Arcy"],
]

test "whatever the history, each remembered year's note has just those who gave to several" (
  seed: u32,
  count: u8,
) with scenarios {
  var rng = random.new(seed), history = ""
  var recipients = Map<(Int, Int), Set<Int>>()
  for _ in 0..count % 40 {
    (year, pairing) = (2024 + rng.below(3), organizer.any_pairing(edit rng, spellings.size))
    recipients.get_or_insert((year, pairing.giver), Set()).add(pairing.recipient)
    for _ in 0..=rng.below(2) {
      (from, to) = (spellings[pairing.giver], spellings[pairing.recipient])
      history.add("{year}: {from[rng.below(2)]} -> {to[rng.below(2)]}\n")
    }
  }

  names = spellings[..6].map(name => name[0])
  var notes = ""
  for year in [2025, 2026] {
    var givers = List<Text>()
    for giver, name in names {
      if recipients.get((year, giver)) is some(all) and all.size >= 2 { givers.push(name) }
    }

    if not givers.is_empty() { notes.add(double_givers_note(listing(givers), year)) }
  }

  people = "year: 2027\nremember: 2\npeople: {names.join(", ")}\n{history}"
  with_tool(people, this_record, () => expect_notes(notes, about: "gave more than once"))
}

test "each kind of note has its place in the order" with scenarios {
  people = "\u{feff}year: 2027\r\nremember: 3\r\npeople: Ann, Bob, Cy, Dee, Eve\r\npeople: Gus & Hal  # one gift between them\r\n"
  with_tool(people, () => {
    write_file(
      "past.txt",
      "2025: Ann -> Bob\n2025: Ann -> Cy\n2025: Bob -> Ann\n2025: Cy -> Ida\n2025: Dee -> Ann\n",
    )
    expect run_command("check family.txt past.txt") == CommandResult {
      stdout: """
        6 people in 2027: Ann, Bob, Cy, Dee, Eve and Gus & Hal.
        No draw from last year was given.
        Nobody may repeat a pairing from 2025.
        There are 95 legal draws.

        """,
      stderr: """
        note: Ida is in an earlier draw but not in the family. If that's a misspelling, a pairing could repeat.
        note: 2025 has no gift to Dee. If a line is missing, a pairing could repeat.
        note: "Gus & Hal" counts as one person. Put a comma between names.
        {missing_years_note(2, 3, 2026)}{double_givers_note("Ann", 2025)}
        """,
    }
  })
}
