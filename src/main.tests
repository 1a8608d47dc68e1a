// These tests run the real main on a simulated machine.
import random
import server/scenarios {
  CommandResult, check_all_or_nothing, check_concurrent, read_file, run_command, write_file,
}
import ./helpers { circle, record_of }
import ./model { SampleSize }
import ./organizer { Typed, shuffled }

const couples: Str = "year: 2027\nhousehold: Ann, Bob\nhousehold: Cy, Dee\n"

const couples_summary: Str = "4 people in 2027: Ann, Bob, Cy and Dee.\nNo draw from last year was given.\nThere are 4 legal draws.\n"

const couples_warnings: Str = """
  warning: Ann could work out from their own slip who Bob drew.
  warning: Bob could work out from their own slip who Ann drew.
  warning: Cy could work out from their own slip who Dee drew.
  warning: Dee could work out from their own slip who Cy drew.

  """

// Runs a test's commands on a simulated machine that has the real main. It starts with `people` in
// family.txt, and any `record` in old/record.txt.
fn with_tool(people: Str = couples, record: Str? = none, scene: fn()) {
  var files: List<(Str, [u8])> = [("family.txt", people.bytes)]
  if record is some(text) { files.push(("old/record.txt", text.bytes)) }
  scenarios.run(main, autostart: false, files: files, scene)
}

test "check counts the draws" with scenarios {
  with_tool(() => {
    expect run_command("check family.txt")
      == CommandResult { stdout: couples_summary, stderr: couples_warnings }
  })
}

test "check warns of forced pairings, and notes a stranger" with scenarios {
  with_tool(() => {
    write_file("history", "2026: Ann -> Cy\n2026: Cy -> Bobb\n")
    expect run_command("check family.txt history") == CommandResult {
      stdout: """
        4 people in 2027: Ann, Bob, Cy and Dee.
        Nobody may repeat a pairing from 2026.
        There are 2 legal draws.

        """,
      stderr: """
        note: Bobb is in an earlier draw but not in the family. If that's a misspelling, a pairing could repeat.
        note: 2026 has no gift to Ann. If a line is missing, a pairing could repeat.
        warning: the exclusions force Ann to give to Dee, so that gift can't be secret.
        warning: the exclusions force Bob to give to Cy, so that gift can't be secret.
        warning: Cy could work out from their own slip who Dee drew.
        warning: Dee could work out from their own slip who Cy drew.

        """,
    }
  })
}

const two_households: Str = """
  year: 2027
  household: Ann, Bob, Cy
  household: Dee, Eve, Gus
  2026: Ann -> Dee
  2026: Bob -> Eve
  2026: Cy -> Gus
  2026: Dee -> Bob
  2026: Eve -> Cy
  2026: Gus -> Ann
  """

test "every command warns of the gifts that a slip gives away, though none is forced"
    with scenarios {
  with_tool(two_households, () => {
    outcome = run_command("{each("check", "chances", "draw --out xmas")} family.txt")
    expect outcome.exit_code == 0 and outcome.stdout.contains("There are 4 legal draws.")
    expect outcome.stderr == """
      warning: Ann could work out from their own slip who Bob and Cy drew.
      warning: Bob could work out from their own slip who Ann and Cy drew.
      warning: Cy could work out from their own slip who Ann and Bob drew.
      warning: Dee could work out from their own slip who Eve and Gus drew.
      warning: Eve could work out from their own slip who Dee and Gus drew.
      warning: Gus could work out from their own slip who Dee and Eve drew.

      """
  })
}

test "a giver is warned of even if only some of their slips would give a gift away" with scenarios {
  with_tool("year: 2027\npeople: Ann, Bob, Cy, Dee\nnever: Ann -> Bob\n", () => {
    outcome = run_command("check family.txt")
    expect outcome.exit_code == 0 and outcome.stdout.ends_with("There are 6 legal draws.\n")
    expect outcome.stderr.contains(
      "warning: Cy could work out from their own slip who Ann, Bob and Dee drew.\n"
    )
  })
}

test "a mistyped earlier draw gets notes, but not for someone who may be new" with scenarios {
  with_tool(() => {
    write_file(
      "typo",
      """
        year: 2027
        people: Ann, Bob, Cy, Dee, Eve, Gus
        2026: Ann -> Bob
        2026: Bob -> Cy
        2026: Bob -> Dee
        2026: Dee -> Eve
        2026: Eve -> Ann
        """,
    )
    expect run_command("check typo") == CommandResult {
      stdout: """
        6 people in 2027: Ann, Bob, Cy, Dee, Eve and Gus.
        Nobody may repeat a pairing from 2026.
        There are 90 legal draws.

        """,
      stderr: """
        note: 2026 has no gift from Cy. If a line is missing, a pairing could repeat.
        {double_givers_note("Bob", 2026)}
        """,
    }
  })
}

test "last year's draw counts in full, though it has a curly apostrophe" with scenarios {
  with_tool("year: 2027\npeople: Ann, Bob, O'Neil, Dee\n", () => {
    write_file(
      "history",
      "2026: Ann -> O’Neil\n2026: O’Neil -> Bob\n2026: Bob -> Dee\n2026: Dee -> Ann\n",
    )
    outcome = run_command("check family.txt history")
    expect outcome.exit_code == 0 and not outcome.stderr.contains("note:")
    expect outcome.stdout == """
      4 people in 2027: Ann, Bob, O'Neil and Dee.
      Nobody may repeat a pairing from 2026.
      There are 2 legal draws.

      """
  })
}

test "a couple on one name is one person, and gets a note" with scenarios {
  with_tool(() => {
    write_file("pair", "year: 2027\nhousehold: Ann and Bob\npeople: Sandy, Dee, Eve, Gus\n")
    expect run_command("check pair") == CommandResult {
      stdout: """
        5 people in 2027: Ann and Bob, Sandy, Dee, Eve and Gus.
        No draw from last year was given.
        There are 44 legal draws.

        """,
      stderr: "note: \"Ann and Bob\" counts as one person. Put a comma between names.\n",
    }
  })
}

test "check says what to relax when there's no draw" with scenarios {
  with_tool(() => {
    write_file("more", "never: Ann -> Dee\n2026: Ann -> Cy\n")
    expect run_command("check family.txt more") == CommandResult {
      exit_code: 1,
      stdout: """
        4 people in 2027: Ann, Bob, Cy and Dee.
        Nobody may repeat a pairing from 2026.
        There is no legal draw.

        Any one of these options would allow a draw.

        Option 1 allows 2 draws, and 2 gifts couldn't be secret:
          remove "2026: Ann -> Cy" (more:2)

        Option 2 allows 2 draws, and 2 gifts couldn't be secret:
          remove "never: Ann -> Dee" (more:1)

        """,
      stderr: """
        note: 2026 has no gift to Ann. If a line is missing, a pairing could repeat.
        note: 2026 has no gift from Cy. If a line is missing, a pairing could repeat.

        """,
    }
  })
}

test "advice points to every line that gives an exclusion" with scenarios {
  with_tool(() => {
    write_file("more", "never: Ann -> Dee\n2026: ann->cy\n")
    write_file("record", "2026: Ann -> Cy\n")
    advice = run_command("check family.txt more record").stdout
    expect advice.contains("  remove \"2026: Ann -> Cy\" (more:2 and record:1)\n")
  })
}

test "wrong input exits with 2" with scenarios {
  with_tool(() => {
    write_file("typo", "\nnever: Ann -> Di\n")
    expect run_command("check family.txt typo") == CommandResult {
      exit_code: 2,
      stderr: "giftdraw: typo:2: Di isn't on any household: or people: line\n",
    }

    write_file("selfish", "2026: Ann -> ann\n")
    expect run_command("check family.txt selfish") == CommandResult {
      exit_code: 2,
      stderr: "giftdraw: selfish:1: the giver and the recipient are the same person\n",
    }

    expect run_command("check x")
      == CommandResult { exit_code: 2, stderr: "giftdraw: x: no such file or folder\n" }
    expect run_command("check").exit_code == 2
    expect run_command("--help").stdout.contains("usage")
  })
}

test "every command refuses a name that's too long for its slip" with scenarios {
  with_tool(() => {
    write_file("more", "\npeople: {"é".repeat(126)}\n")
    for command in ["check", "chances", "draw --out xmas"] {
      expect run_command("{command} family.txt more") == CommandResult {
        exit_code: 2,
        stderr: "giftdraw: more:2: a name is too long. It can have at most 251 bytes\n",
      }
    }
  })
}

test "chances lists every pairing, even one that's allowed but in no draw" with scenarios {
  with_tool(() => {
    write_file("history", "2026: Ann -> Cy\n")
    outcome = run_command("chances family.txt history")
    expect outcome.exit_code == 0
    expect outcome.stderr.count("warning: the exclusions force") == 2
    expect outcome.stderr.count("warning:") == 4
    expect outcome.stdout == """
      4 people in 2027: Ann, Bob, Cy and Dee.
      Nobody may repeat a pairing from 2026.
      There are 2 legal draws.

      Giver  Recipient  Chance   About
      Ann    Bob             0    0.0%  excluded
      Ann    Cy              0    0.0%  excluded
      Ann    Dee             1  100.0%  forced
      Bob    Ann             0    0.0%  excluded
      Bob    Cy              1  100.0%  forced
      Bob    Dee             0    0.0%
      Cy     Ann           1/2   50.0%
      Cy     Bob           1/2   50.0%
      Cy     Dee             0    0.0%  excluded
      Dee    Ann           1/2   50.0%
      Dee    Bob           1/2   50.0%
      Dee    Cy              0    0.0%  excluded

      """
  })
}

const third_record: Str = """
  # This file gives away the whole draw. Keep it unread, and pass it in next year.
  # Draw number 3 of 4
  2027: Ann -> Dee
  2027: Bob -> Cy
  2027: Cy -> Ann
  2027: Dee -> Bob

  """

test "draw writes the slips and the record, and prints no secret" with scenarios {
  with_tool(() => {
    expect run_command("draw family.txt --out xmas --number 3") == CommandResult {
      stdout: """
        {couples_summary}
        Wrote 4 slips in xmas/slips. Pass each one on unread.
        Keep xmas/record.txt unread too, and add it to the files next year.

        """,
      stderr: couples_warnings,
    }

    expect read_file("xmas/record.txt") == third_record
    for (giver, recipient) in [("Ann", "Dee"), ("Bob", "Cy"), ("Cy", "Ann"), ("Dee", "Bob")] {
      slip = read_slip("xmas", giver)
      expect slip.contains("{giver}, you are giving a present to {recipient}.")
    }
  })
}

test "an escape in a file's or a folder's name doesn't reach the terminal" with scenarios {
  with_tool(() => {
    write_file("a\u{1b}[2J", "never: Ann -> Cy\nnever: Ann -> Dee\n")
    expect run_command("check family.txt 'a\u{1b}[2J'").stdout.contains(`(a\x1b[2J:1)`)
    expect run_command("draw family.txt --out 'b\u{1b}[2J'").stdout.contains(`in b\x1b[2J/slips.`)
  })
}

// Returns all that's printed by runs which have this name in each of their paths.
fn output_naming(name: Str) -> Text {
  write_file("{name}.fine", couples)
  write_file("{name}.stuck", "never: Ann -> Cy\nnever: Ann -> Dee\n")
  var output = ""
  mend = "redraw --from '{name}.out/record.txt' --out '{name}.new'"
  for command in ["check", "chances", "draw --out '{name}.out'", mend] {
    output.add(run_command("{command} '{name}.fine' '{name}.stuck'").stdout)
    output.add(run_command("{command} '{name}.fine'").stdout)
  }

  output
}

test "whatever control characters a path has, every command shows it as an error does"
    with scenarios {
  var name = "a"
  for code in 1..=0xffff {
    if Char.of(u32(code)) is some(char) and char.is_unsafe_to_print() { name.push_char(char) }
  }

  with_tool(() => {
    write_file(name, "nonsense")
    shown = run_command("check '{name}'").stderr.trim_prefix("giftdraw: ").cut_text(":1: ").0
    expect not shown.chars.any(char => char.is_unsafe_to_print() and char != '\t')
    expect output_naming(name) == output_naming("plain").replace("plain", shown)
  })
}

test "a path with no control characters is printed as it is" with scenarios {
  name = each(`"Zoë’s" \ 李`, `{"a"}`)
  with_tool(() => expect output_naming(name) == output_naming("plain").replace("plain", name))
}

test "a random number is one choice among all of them" {
  Random.below.answer_next(0)
  expect choose_number(none, 44) == 1
  Random.below.answer_next(43)
  expect choose_number(none, 44) == 44
  expect Random.below.calls.map(call => call.args.n) == [44, 44]
}

test "next year's draw avoids this year's, and warns of what that forces" with scenarios {
  with_tool(() => {
    expect run_command("draw family.txt --out first --number 3").exit_code == 0
    write_file("family.txt", couples.replace("2027", "2028"))
    outcome = run_command("draw family.txt first/record.txt --out second")
    expect outcome.exit_code == 0
    expect outcome.stderr.count("warning:") == 4
    expect (read_file("second/record.txt") else "").ends_with(
      "2028: Ann -> Cy\n2028: Bob -> Dee\n2028: Cy -> Bob\n2028: Dee -> Ann\n"
    )
  })
}

test "nothing is written for a wrong number, or if there's no draw" with scenarios {
  with_tool(() => {
    for number in [-1, 0, 5] {
      expect run_command("draw family.txt --out xmas --number {number}") == CommandResult {
        exit_code: 2,
        stdout: couples_summary,
        stderr: "{couples_warnings}giftdraw: --number has to be from 1 to 4\n",
      }
    }

    write_file("more", "never: Ann -> Dee\nnever: Ann -> Cy\n")
    expect run_command("draw family.txt more --out xmas").exit_code == 1
    expect read_file("xmas/record.txt") is none
  })
}

test "a draw is never written over" with scenarios {
  with_tool(() => {
    expect run_command("draw family.txt --out xmas --number 3").exit_code == 0
    expect run_command("draw family.txt --out xmas --number 1") == CommandResult {
      exit_code: 3,
      stdout: couples_summary,
      stderr: "{couples_warnings}giftdraw: xmas already exists, and a draw is never written over\n",
    }

    expect read_file("xmas/record.txt") == third_record
  })
}

test "a draw that can't be saved is never reported as written" with scenarios {
  with_tool(() => {
    outcome = run_command("draw family.txt --out missing/xmas")
    expect outcome.exit_code == 3 and outcome.stdout == couples_summary
    expect outcome.stderr.starts_with("{couples_warnings}giftdraw: couldn't save the draw: ")
  })
}

test "two draws at once never mix their slips" with scenarios {
  with_tool(
    () => check_concurrent(
      "draw family.txt --out xmas --number 1",
      "draw family.txt --out xmas --number 3",
    )
  )
}

test "whatever fails, all of the draw is saved or none of it" with scenarios {
  with_tool(() => check_all_or_nothing("draw family.txt --out xmas --number 3"))
}

// Writes a made-up family's files, and returns their names for a command line.
fn write_files(typed: Typed) -> Text {
  for source in typed.sources { write_file(source.name, source.text) }
  typed.sources.map(source => source.name).join(" ")
}

fn read_slip(folder: Str, giver: Str) -> Text {
  read_file("{folder}/slips/{giver}.txt") else panic("{giver} has no slip in {folder}")
}

// Opens everyone's slip, and returns whom each of them was told to give to.
fn open_slips(folder: Str, names: [Text]) -> List<Int> {
  names.map(giver => {
    slip = read_slip(folder, giver)
    names.find_where(name => slip.contains("\n{giver}, you are giving a present to {name}."))
      else panic("{giver}'s slip names nobody")
  })
}

// Each slip has its recipient's wishes directly below its gift, and no other wish anywhere.
fn expect_wishes(folder: Str, group: Family, draw: [Int]) {
  for giver, recipient in draw {
    slip = read_slip(folder, group.names[giver])
    lines = group.wishes[recipient].map(wish => "{group.names[recipient]} would like: {wish}")
    expect slip.split_text("\n\n").list()[1].lines()[1..].join("\n") == lines.join("\n")
    for person, wishes in group.wishes {
      for wish in wishes {
        expect slip.count(wish) == if person == recipient { 1 } else { 0 }
      }
    }
  }
}

fn listing(names: [Text]) -> Text {
  last = names[names.size - 1]
  if names.size == 1 { last } else { "{names[..names.size - 1].join(", ")} and {last}" }
}

fn expected_warnings(names: [Text], all: [List<Int>]) -> List<Text> {
  var warnings = List<Text>()
  for giver, recipient in all[0] {
    if all.all(draw => draw[giver] == recipient) {
      gift = "{names[giver]} to give to {names[recipient]}"
      warnings.push("warning: the exclusions force {gift}, so that gift can't be secret.")
    }
  }

  for giver, name in names {
    others = model.revealed_to(all, giver).map(other => names[other])
    if others.is_empty() { continue }
    warnings.push("warning: {name} could work out from their own slip who {listing(others)} drew.")
  }

  warnings
}

test "any family's slips and record are of one legal draw, and the output doesn't say which" (
  seed: u32,
  size: SampleSize,
  choice: u16,
) with scenarios {
  typed = organizer.make_up(seed, size, max_pairings: 2 * size)
  names = typed.meant.names
  all = model.all_draws(size, typed.meant.exclusions)
  with_tool(() => {
    files = write_files(typed)
    outcome = run_command("draw {files} --out random")
    if all.is_empty() {
      expect outcome.exit_code == 1 and outcome.stdout.contains("\nOption 1 allows ")
      expect read_file("random/record.txt") is none
      return
    }

    expect outcome.exit_code == 0
    expect outcome.stdout.contains(" {all.size.with_noun("legal draw")}.\n")
    expect outcome.stderr.lines().filter(line => not line.starts_with("note: ")).join("\n")
      == expected_warnings(names, all).join("\n")

    draw = open_slips("random", names)
    expect all.has(draw)
    expect_wishes("random", typed.meant, draw)
    record = read_file("random/record.txt") else panic("there's no record")
    expect record.lines()[2..] == record_of(typed.meant.year, names, draw).lines()

    number = Int(choice) % all.size + 1
    numbered = run_command("draw {files} --out chosen --number {number}")
    expect open_slips("chosen", names) == all[number - 1]
    expect numbered
      == CommandResult { ..outcome, stdout: outcome.stdout.replace("random/", "chosen/") }
  })
}

const redraw: Str = "redraw family.txt --from old/record.txt --out new"

const redraw_warning: Str = "warning: a redraw changes few gifts, so someone who left or has a new recipient may work out another's gift.\n"

const redraw_handout: Str = """

  Wrote 5 slips in new/slips. Pass each one on unread.
  Keep new/record.txt unread too, and use it from now on in place of old/record.txt.

  """

const not_whole_error: Str = "giftdraw: old/record.txt: expected a whole draw for 2027 and nothing else, in which each person gives once and receives once\n"

const five: Str = "year: 2027\nhousehold: Ann, Bob\npeople: Cy, Dee, Eve\n"

const five_summary: Str = "5 people in 2027: Ann, Bob, Cy, Dee and Eve.\nNo draw from last year was given.\nThere are 8 legal draws.\n"

const without_gus: Str = "{five}never: Cy -> Bob\nnever: Dee -> Bob\n"

const with_gus: Str = """
  2027: Ann -> Gus
  2027: Bob -> Cy
  2027: Cy -> Ann
  2027: Dee -> Eve
  2027: Eve -> Dee
  2027: Gus -> Bob
  """

// Returns the lines of a slip that come after its gift and wishes, without the padding at its end.
fn end_of_slip(giver: Str) -> Text {
  read_slip("new", giver).split_text("\n\n").list()[2..].join("\n\n").trim_suffix("\n").trim_end()
}

const same_ending: Str = "This is the same as on your last slip.\nKeep it a secret!"
const changed_ending: Str = "This has changed, so throw your last slip away.\nKeep it a secret!"

fn joined_ending(year: Int) -> Text {
  "If you have an earlier slip for {year}, throw it away.\nKeep it a secret!"
}

test "redraw mends the draw when someone leaves, and prints no secret" with scenarios {
  with_tool(without_gus, with_gus, () => {
    expect run_command(redraw) == CommandResult {
      stdout: "{five_summary}Left: Gus.\n{redraw_handout}",
      stderr: "{run_command("check family.txt").stderr}{redraw_warning}{last_year_warning(2026)}",
    }

    expect open_slips("new", ["Ann", "Bob", "Cy", "Dee", "Eve"]) == [3, 2, 0, 4, 1]
    for giver in ["Ann", "Eve"] { expect end_of_slip(giver) == changed_ending }
    for giver in ["Bob", "Cy", "Dee"] { expect end_of_slip(giver) == same_ending }
    expect read_file("new/slips/Gus.txt") is none
    expect read_file("old/record.txt") == with_gus
  })
}

test "a redraw's record counts next year, and can be redrawn in its turn" with scenarios {
  with_tool(without_gus, with_gus, () => {
    expect run_command(redraw).exit_code == 0
    write_file("next.txt", "year: 2028\npeople: Ann, Bob, Cy, Dee, Eve\n")
    chances = run_command("chances next.txt new/record.txt")
    expect chances.exit_code == 0 and chances.stdout.contains("There are 13 legal draws.")
    expect chances.stdout.lines().filter(line => line.ends_with("excluded")).join("\n") == """
      Ann    Dee             0   0.0%  excluded
      Bob    Cy              0   0.0%  excluded
      Cy     Ann             0   0.0%  excluded
      Dee    Eve             0   0.0%  excluded
      Eve    Bob             0   0.0%  excluded
      """

    write_file("later.txt", five.replace("people:", "household: Ida, Hal\npeople:"))
    expect run_command("redraw later.txt --from new/record.txt --out newer/") == CommandResult {
      stdout: """
        7 people in 2027: Ann, Bob, Ida, Hal, Cy, Dee and Eve.
        No draw from last year was given.
        There are 920 legal draws.
        Joined: Ida and Hal.

        Wrote 7 slips in newer/slips. Pass each one on unread.
        Keep newer/record.txt unread too, and use it from now on in place of new/record.txt.

        """,
      stderr: "{redraw_warning}{last_year_warning(2026)}",
    }
  })
}

test "redraw names who left and who joined, from a record that was typed by hand" with scenarios {
  people = """
    year: 2027
    people: Ann, O'Neil, Cy, Dee, Hal
    2026: Ann -> Cy
    2026: Cy -> Dee
    2026: Dee -> O'Neil
    2026: O'Neil -> Ann
    """
  record = """
    # Typed from the hat.

    2027: ann -> Eve
    2027: Gus -> ANN
    2027: O’Neil -> Dee
    2027: Cy -> O’Neil
    2027: Eve -> Cy
    2027: Dee -> Gus
    """
  with_tool(people, record, () => {
    expect run_command(redraw) == CommandResult {
      stdout: """
        5 people in 2027: Ann, O'Neil, Cy, Dee and Hal.
        Nobody may repeat a pairing from 2026.
        There are 16 legal draws.
        Left: Gus and Eve.
        Joined: Hal.
        {redraw_handout}
        """,
      stderr: "{run_command("check family.txt").stderr}{redraw_warning}",
    }

    for giver in ["O'Neil", "Cy"] { expect end_of_slip(giver) == same_ending }
    expect end_of_slip("Hal") == joined_ending(2027)
  })
}

test "a redraw for new exclusions names nobody, and its warnings come last" with scenarios {
  record =
    "2027: Ann -> Cy\n2027: Bob -> Dee\n2027: Cy -> Bob\n2027: Dee -> Eve\n2027: Eve -> Ann\n"
  with_tool("{five}never: Ann -> Cy\nnever: Ann -> Dee\n", record, () => {
    outcome = run_command(redraw)
    expect outcome.exit_code == 0 and outcome.stdout == "{five_summary}{redraw_handout}"
    expect outcome.stderr.starts_with("warning: the exclusions force Ann to give to Eve, so ")
    expect outcome.stderr.ends_with("{redraw_warning}{last_year_warning(2026)}")
  })
}

test "a record that isn't a whole draw gets only an error, whatever the family's files would get"
    with scenarios {
  people = "year: 2027\npeople: Ann, Bob, Cy, Dee\n{each("", "2026: Ann -> Di", "household: A, B, C, D, E")}"
  record = each(
    "2026: Ann -> Bob\n2026: Bob -> Cy\n2026: Cy -> Dee\n2026: Dee -> Ann\n",
    "2027: Ann -> Bob\n2027: Bob -> Cy\n2027: Cy -> Ann\n2027: Dee -> Gus\n",
  )
  with_tool(people, record, () => {
    expect run_command(redraw) == CommandResult { exit_code: 2, stderr: not_whole_error }

    expect read_file("new/record.txt") is none
  })
}

test "redraw needs a record that it can read, and takes no number" with scenarios {
  with_tool(without_gus, with_gus, () => {
    expect run_command("redraw family.txt --from x --out new")
      == CommandResult { exit_code: 2, stderr: "giftdraw: x: no such file or folder\n" }
    expect run_command("redraw family.txt --out new").exit_code == 2
    expect run_command("{redraw} --number 1").exit_code == 2
  })
}

test "with no legal draw, redraw gives the advice and nothing more" with scenarios {
  record = "2027: Ann -> Cy\n2027: Bob -> Dee\n2027: Cy -> Bob\n2027: Dee -> Ann\n"
  with_tool("year: 2027\nhousehold: Ann, Bob\npeople: Cy\n", record, () => {
    expect run_command(redraw) == CommandResult {
      exit_code: 1,
      stdout: """
        3 people in 2027: Ann, Bob and Cy.
        No draw from last year was given.
        There is no legal draw.

        Any one of these options would allow a draw.

        Option 1 allows 2 draws, and no pairing is forced:
          change "household: Ann, Bob" to a people: line (family.txt:2)

        """,
    }

    expect read_file("new/record.txt") is none
  })
}

test "a redraw is one choice among all the draws that keep the most" {
  old_gifts: List<OldGift> = [:to_member(1), :to_member(2), :to_member(0), :to_leaver]
  for at, draw in [[1, 2, 3, 0], [1, 3, 0, 2], [3, 2, 0, 1]] {
    Random.below.answer_next(at)
    expect choose_redraw(Rules.of(4, []), old_gifts) == draw
  }

  expect Random.below.calls.map(call => call.args.n) == [3, 3, 3]
}

test "two who join draw each other, if nothing else changes" {
  Random.below.answer_next(0)
  old_gifts: List<OldGift> = [:to_member(1), :to_member(2), :to_member(0), :newcomer, :newcomer]
  expect choose_redraw(Rules.of(5, []), old_gifts) == [1, 2, 0, 4, 3]
  expect Random.below.calls.map(call => call.args.n) == [1]
}

test "a redraw never writes over the folder that it starts from" with scenarios {
  with_tool(without_gus, with_gus, () => {
    outcome = run_command("redraw family.txt --from old/record.txt --out old")
    expect outcome.exit_code == 3 and outcome.stdout == "{five_summary}Left: Gus.\n"
    expect outcome.stderr.ends_with(
      "giftdraw: old already exists, and a draw is never written over\n"
    )
    expect read_file("old/record.txt") == with_gus
  })
}

// This family has just one best redraw, so every run saves the same files.
test "a redraw and a draw at once never mix their slips" with scenarios {
  with_tool(without_gus, with_gus, () => {
    check_concurrent(redraw, "draw family.txt --out new --number 1")
  })
}

test "whatever fails, all of the redraw is saved or none of it" with scenarios {
  with_tool(without_gus, with_gus, () => check_all_or_nothing(redraw))
}

// Redraws from a shuffle of these givers, and returns each one's old recipient too.
fn redraw_from(
  typed: Typed,
  givers: [Text],
  order: u32,
  out: Str,
) -> (CommandResult, Map<Text, Text>) {
  draw = shuffled(givers.size, order)
  write_file("old", record_of(typed.meant.year, givers, draw))
  var before = Map<Text, Text>()
  for at, recipient in draw { before[givers[at]] = givers[recipient] }
  (run_command("redraw {write_files(typed)} --from old --out {out}"), before)
}

type Few = Int where 0 <= it <= 2

// The people of an old draw: the family but for its first few, in the opposite order, and leavers.
fn old_givers(names: [Text], joiners: Few, leavers: Few) -> List<Text> {
  stayers = names[joiners..].reversed()
  stayers + List.filled_by(max(leavers, 2 - stayers.size), n => "Gone{n}")
}

// The warnings that follow those of `check`, if these were the givers in the old draw.
fn expected_redraw_warnings(group: Family, givers: [Text]) -> Text {
  var warnings = "{redraw_warning}"
  if group.remembered.last() != group.year - 1 { warnings.add(last_year_warning(group.year - 1)) }

  joined = List.filled_by(group.size(), at => at).filter(at => not givers.has(group.names[at]))
  if givers.all(giver => group.names.has(giver))
      and not joined.is_empty()
      and model.can_draw_alone(group.size(), group.exclusions, joined) {
    warnings.add(newcomers_warning(listing(joined.map(person => group.names[person]))))
  }

  warnings
}

test "any family's redraw is one of the model's, and its slips and its number are true" (
  seed: u32,
  size: SampleSize,
  joiners: Few,
  leavers: Few,
  order: u32,
) with scenarios {
  typed = organizer.make_up(seed, size, max_pairings: size)
  names = typed.meant.names
  givers = old_givers(names, joiners, leavers)
  all = model.all_draws(size, typed.meant.exclusions)
  with_tool(() => {
    files = write_files(typed)
    checked = run_command("check {files}")
    (outcome, before) = redraw_from(typed, givers, order, "new")
    if all.is_empty() {
      expect outcome == checked and read_file("new/record.txt") is none
      return
    }

    expect outcome.exit_code == 0 and outcome.stdout.starts_with(checked.stdout)
    expect outcome.stderr == "{checked.stderr}{expected_redraw_warnings(typed.meant, givers)}"

    draw = open_slips("new", names)
    expect_wishes("new", typed.meant, draw)
    expect model.keeping_most(all, names.map(name => names.find(try before.get(name)))).has(draw)
    for giver, name in names {
      expect end_of_slip(name) == match before.get(name) {
        none => joined_ending(typed.meant.year)
        some(last) => if last == names[draw[giver]] { same_ending } else { changed_ending }
      }
    }

    number = (all.find(draw) else panic("the draw isn't legal")) + 1
    expect run_command("draw {files} --out again --number {number}").exit_code == 0
    expect read_file("new/record.txt") == read_file("again/record.txt")
  })
}

test "nothing that the organizer sees of a redraw depends on who drew whom" (
  seed: u32,
  size: SampleSize,
  joiners: Few,
  leavers: Few,
  order: u32,
) with scenarios {
  typed = organizer.make_up(seed, size, max_pairings: size)
  givers = old_givers(typed.meant.names, joiners, leavers)
  paths = typed.meant.names.map(name => "slips/{name}.txt") + ["record.txt"]
  with_tool(() => {
    (one, _) = redraw_from(typed, givers, 0, "one")
    (other, _) = redraw_from(typed, givers, order, "other")
    expect other == CommandResult { ..one, stdout: one.stdout.replace("one/", "other/") }
    for path in paths {
      expect read_file("one/{path}")?.size == read_file("other/{path}")?.size
    }
  })
}

test "check takes wishes from any file, and doesn't print them" with scenarios {
  with_tool("year: 2027\nhousehold: Ann, O'Neil\npeople: Cy, Dee, Eve\n", () => {
    write_file(
      "wishes.txt",
      "# Sent in by the family.\nwish: ann: Dune #2, in paperback\nWish:  ANN :  socks: wool, size 7/8  \nwish: O’Neil: #1 fan mug -> the blue one\n",
    )
    expect run_command("check wishes.txt family.txt") == CommandResult {
      stdout: """
        5 people in 2027: Ann, O'Neil, Cy, Dee and Eve.
        No draw from last year was given.
        There are 24 legal draws.

        """,
      stderr: run_command("check family.txt").stderr,
    }
  })
}

const wishers: Str = "year: 2027\nhousehold: Ann, Bob\npeople: Dee, Eve, Gus\n"

test "every command refuses a wrong wish, with its file and line" with scenarios {
  incomplete = "expected a name and a wish, as in wish: Ann: a warm scarf"
  control = "a wish can't have a control character, such as a tab or an unusual line break"
  with_tool(wishers, with_gus, () => {
    for (line, message) in [
      ("wish: Hal: a radio", "Hal isn't on any household: or people: line"),
      ("wish: Ann a scarf", incomplete),
      ("wish: Ann:   ", incomplete),
      ("wish: Bob: \u{200b}", incomplete),
      ("wish: Bob: \u{200b} \u{2060}", incomplete),
      ("wish: Ann: a \u{1b}[31mred scarf", control),
    ] {
      write_file("family.txt", "{wishers}{line}\n")
      for command in [
        "check family.txt",
        "chances family.txt",
        "draw family.txt --out new",
        redraw,
      ] {
        expect run_command(command)
          == CommandResult { exit_code: 2, stderr: "giftdraw: family.txt:4: {message}\n" }
      }
    }
  })
}

test "the error for an unknown line lists every kind of line" with scenarios {
  with_tool("year: 2027\npeople: Ann, Bob, Cy, Dee\nwishes: Bob: a hat\n", () => {
    expect run_command("check family.txt") == CommandResult {
      exit_code: 2,
      stderr: "giftdraw: family.txt:3: expected a line that starts with year:, household:, people:, never:, remember:, wish: or an earlier year, such as 2026:\n",
    }
  })
}

test "a record that has a wish isn't a whole draw" with scenarios {
  gifts = "2027: Ann -> Dee\n2027: Bob -> Eve\n2027: Dee -> Bob\n2027: Eve -> Ann\n"
  with_tool(wishers, "{gifts}wish: Ann: a scarf\n", () => {
    expect run_command(redraw) == CommandResult { exit_code: 2, stderr: not_whole_error }
  })
}

const their_wishes: Str =
  "wish: Ann: a scarf\nwish: Bob: a novel\nwish: Dee: a plant\nwish: Eve: a kayak\n"

test "a draw and its redraw pass on the wishes, and print none" with scenarios {
  with_tool("{wishers}{their_wishes}wish: Gus: a watch\n", () => {
    write_file("later.txt", "{wishers.replace("Gus", "Hal")}{their_wishes}wish: Hal: a radio\n")
    counted = "No draw from last year was given.\nThere are 24 legal draws."
    expect run_command("draw family.txt --out old --number 1") == CommandResult {
      stdout: """
        5 people in 2027: Ann, Bob, Dee, Eve and Gus.
        {counted}

        Wrote 5 slips in old/slips. Pass each one on unread.
        Keep old/record.txt unread too, and add it to the files next year.

        """,
    }

    expect run_command("redraw later.txt --from old/record.txt --out new") == CommandResult {
      stdout: "5 people in 2027: Ann, Bob, Dee, Eve and Hal.\n{counted}\nLeft: Gus.\nJoined: Hal.\n{redraw_handout}",
      stderr: "{redraw_warning}{last_year_warning(2026)}",
    }

    gift = "Gift exchange 2027\n\nAnn, you are giving a present to Dee."
    expect read_slip("old", "Ann") == "{gift}\nDee would like: a plant\n\nKeep it a secret!\n"
    expect read_slip("new", "Ann") == "{gift}         \nDee would like: a plant\n\n{same_ending}\n"
  })
}

test "a slip whose wishes are new is still the same if its recipient is" with scenarios {
  with_tool("{wishers}{their_wishes}", () => {
    expect run_command("draw family.txt --out old --number 1").exit_code == 0
    write_file("family.txt", "{wishers}wish: Dee: a bicycle\n")
    expect run_command(redraw).exit_code == 0
    for giver in ["Ann", "Bob", "Dee", "Eve", "Gus"] { expect end_of_slip(giver) == same_ending }
    expect read_slip("new", "Ann").contains("\nDee would like: a bicycle\n\n")
  })
}

// Blanks each line that has a wish, so that the others keep their numbers.
fn without_wishes(source: Source) -> Source {
  lines =
    source.text.lines().map(line => if line.lower_ascii().contains("wish") { "" } else { line })
  Source { ..source, text: lines.join("\n") }
}

// Runs every command, and returns all that they print and the record of a numbered draw.
fn all_but_the_slips(typed: Typed, number: Int, out: Str) -> (List<CommandResult>, Text?) {
  files = write_files(typed)
  commands: List<Text> = ["check", "chances", "draw --out {out} --number {number}"]
  outcomes = commands.map(command => run_command("{command} {files}"))
  (redrawn, _) = redraw_from(typed, old_givers(typed.meant.names, 1, 1), 0, "{out}-again")
  (
    (outcomes + [redrawn]).map(outcome => {
      CommandResult { ..outcome, stdout: outcome.stdout.replace(out, "FOLDER") }
    }),
    read_file("{out}/record.txt"),
  )
}

test "any family's wishes change nothing that's printed, and nothing in the record" (
  seed: u32,
  size: SampleSize,
  choice: u16,
) with scenarios {
  typed = organizer.make_up(seed, size, max_pairings: size)
  plain = Typed { ..typed, sources: typed.sources.map(source => without_wishes(source)) }
  expect family.parse(plain.sources).wishes.all(wishes => wishes.is_empty())

  number = Int(choice) % max(model.all_draws(size, typed.meant.exclusions).size, 1) + 1
  with_tool(() => {
    expect all_but_the_slips(typed, number, "wished") == all_but_the_slips(plain, number, "plain")
  })
}

const this_record: Text = circle(2027, "Ann Cy Eve Bob Gus Dee")

fn last_year_warning(year: Int) -> Text {
  "warning: no draw from {year} was given, so this redraw could repeat a pairing. If there was one, name its record too.\n"
}

test "a redraw without last year's record warns that a pairing could repeat" with scenarios {
  with_tool("year: 2027\npeople: Ann, Bob, Cy, Dee, Eve\n", this_record, () => {
    expect run_command(redraw) == CommandResult {
      stdout: """
        5 people in 2027: Ann, Bob, Cy, Dee and Eve.
        No draw from last year was given.
        There are 44 legal draws.
        Left: Gus.
        {redraw_handout}
        """,
      stderr: "{redraw_warning}{last_year_warning(2026)}",
    }
  })
}

const cousins: List<Text> = ["Ann", "Bob", "Cy", "Dee", "Eve", "Gus"]

test "whichever records are named, a redraw avoids last year's pairings or warns that it may not" (
  year: entries.Year,
  memory: Few,
  is_named: [Bool; 2],
  orders: [u32; 3],
) with scenarios {
  // An earlier draw's year needs four digits too.
  if year < 1002 { return }
  history = List.filled_by(3, years_ago => shuffled(6, orders[years_ago]))
  people = "year: {year}\nremember: {memory + 1}\npeople: {cousins[..5].join(", ")}\n"
  with_tool(people, record_of(year, cousins, history[0]), () => {
    var files = ""
    for years_ago in 1..=2 {
      write_file("past{years_ago}", record_of(year - years_ago, cousins, history[years_ago]))
      if is_named[years_ago - 1] { files.add(" past{years_ago}") }
    }

    outcome = run_command("{redraw}{files}")
    expect outcome.exit_code == 0
    ending = outcome.stderr.cut_text(redraw_warning).1
    if is_named[0] {
      expect ending == ""
      for giver, recipient in open_slips("new", cousins[..5]) {
        expect recipient != history[1][giver]
      }
    } else {
      expect ending == last_year_warning(year - 1)
    }
  })
}

const six: Str = "people: Ann, Bob, Cy, Dee, Eve, Gus\n"
const last_record: Text = circle(2026, "Ann Bob Cy Dee Eve Gus")

fn newcomers_warning(names: Str) -> Text {
  "warning: {names} will probably draw only one another, so their gifts are easier to guess. A fresh draw avoids that.\n"
}

test "a redraw warns that those who joined will probably draw one another" with scenarios {
  with_tool("year: 2027\n{six}people: Xi, Yo, Zed\nnever: Xi -> Yo\n", this_record, () => {
    write_file("2026.txt", last_record)
    expect run_command("{redraw} 2026.txt") == CommandResult {
      stdout: """
        9 people in 2027: Ann, Bob, Cy, Dee, Eve, Gus, Xi, Yo and Zed.
        Nobody may repeat a pairing from 2026.
        There are 54,884 legal draws.
        Joined: Xi, Yo and Zed.
        {redraw_handout.replace("5 slips", "9 slips")}
        """,
      stderr: "{redraw_warning}{newcomers_warning("Xi, Yo and Zed")}",
    }
  })
}

test "it warns of them last, even if an old gift has since been excluded" with scenarios {
  people = "year: 2027\npeople: Yo, Ann, Bob, Cy, Dee, Eve, Gus, Xi\nnever: Ann -> Cy\n"
  with_tool(people, this_record, () => {
    expect run_command(redraw) == CommandResult {
      stdout: """
        8 people in 2027: Yo, Ann, Bob, Cy, Dee, Eve, Gus and Xi.
        No draw from last year was given.
        There are 12,714 legal draws.
        Joined: Yo and Xi.
        {redraw_handout.replace("5 slips", "8 slips")}
        """,
      stderr: "{redraw_warning}{last_year_warning(2026)}{newcomers_warning("Yo and Xi")}",
    }
  })
}

test "whoever joins, they're warned of just if nobody left and they could draw alone" (
  seed: u32,
  has_joined: [Bool; 6],
  order: u32,
) with scenarios {
  typed = organizer.make_up(seed, 6, max_pairings: 12)
  names = typed.meant.names
  joined = List.filled_by(6, person => person).filter(person => has_joined[person])
  stayers = names.filter(name => not joined.any(person => names[person] == name))
  if model.all_draws(6, typed.meant.exclusions).is_empty() { return }
  with_tool(() => {
    checked = run_command("check {write_files(typed)}")
    for leavers in max(2 - stayers.size, 0)..=2 {
      givers = stayers + List.filled_by(leavers, n => "Gone{n}")
      (outcome, _) = redraw_from(typed, givers, order, "new{leavers}")
      expect outcome.exit_code == 0
      expect outcome.stderr == "{checked.stderr}{expected_redraw_warnings(typed.meant, givers)}"

      // Going by the slips alone, newcomers never keep to themselves unannounced, if nobody left.
      draw = open_slips("new{leavers}", names)
      if leavers == 0 and not joined.is_empty() and joined.all(giver => joined.has(draw[giver])) {
        expect outcome.stderr.contains(" will probably draw only one another")
      }
    }
  })
}

test "newcomers are warned of even if the others can't draw without them" with scenarios {
  with_tool("year: 2027\nhousehold: Ann, Bob\npeople: Xi, Yo\n", circle(2027, "Ann Bob"), () => {
    outcome = run_command(redraw)
    expect outcome.exit_code == 0 and outcome.stderr.ends_with(newcomers_warning("Xi and Yo"))
  })
}

test "someone who drops out and comes back is told to throw their first slip away" with scenarios {
  with_tool("year: 2027\n{six}", this_record, () => {
    write_file("five.txt", "year: 2027\npeople: Ann, Bob, Cy, Dee, Eve\n")
    expect run_command("redraw five.txt --from old/record.txt --out between").exit_code == 0
    expect run_command("redraw family.txt --from between/record.txt --out new").exit_code == 0
    expect end_of_slip("Gus") == joined_ending(2027)
  })
}

test "whoever comes and goes, those who do as their slips say are left with one recipient" (
  year: entries.Year,
  absences: [[Bool; 4]; 4],
) with scenarios {
  with_tool(() => {
    // The recipients on the slips that each person still holds.
    var held = Map<Text, List<Text>>()
    for round, is_absent in absences {
      names = cousins[..2] + [2, 3, 4, 5].filter(at => not is_absent[at - 2]).map(at => cousins[at])
      write_file("family", "year: {year}\npeople: {names.join(", ")}\n")
      command = if round == 0 { "draw" } else { "redraw --from out{round - 1}/record.txt" }
      expect run_command("{command} family --out out{round}").exit_code == 0
      for giver, recipient in open_slips("out{round}", names) {
        slip = read_slip("out{round}", names[giver])
        edit recipients = held.get_or_insert(names[giver], [])
        if slip.contains("throw your last slip away")
            or slip.contains("If you have an earlier slip for {year}, throw it away.") {
          recipients.clear()
        }

        recipients.push(names[recipient])
        expect recipients.all(name => name == names[recipient])
      }
    }
  })
}

fn missing_years_note(count: Int, memory: Int, latest: Int) -> Text {
  "note: no draw was given for {count} of the last {memory} years (the latest is {latest}), so a pairing could repeat.\n"
}

test "the years that remember: reaches get a note if they're missing" with scenarios {
  with_tool("year: 2028\nremember: 3\n{six}", () => {
    write_file("2027.txt", this_record)
    expect run_command("check family.txt 2027.txt") == CommandResult {
      stdout: """
        6 people in 2028: Ann, Bob, Cy, Dee, Eve and Gus.
        Nobody may repeat a pairing from 2027.
        There are 80 legal draws.

        """,
      stderr: missing_years_note(2, 3, 2026),
    }
  })
}

test "a year that's too old doesn't make up for a missing one, and the draw goes on"
    with scenarios {
  history = "{last_record}{this_record}{circle(2020, "Ann Dee")}"
  with_tool("year: 2028\nremember: 3\n{six}{history}", () => {
    outcome = run_command("draw family.txt --out new")
    expect outcome.exit_code == 0 and outcome.stderr.starts_with(missing_years_note(1, 3, 2025))
    expect outcome.stdout == """
      6 people in 2028: Ann, Bob, Cy, Dee, Eve and Gus.
      Nobody may repeat a pairing from 2026 and 2027.
      Pairings from 2020 are old enough to repeat.
      There are 18 legal draws.

      Wrote 6 slips in new/slips. Pass each one on unread.
      Keep new/record.txt unread too, and add it to the files next year.

      """
  })
}

// Runs each command on family.txt, and expects just these notes, of those that have the words.
fn expect_notes(notes: Str, about: Str = "note: ") {
  for command in ["check family.txt", "chances family.txt", "draw family.txt --out fresh", redraw] {
    lines = run_command(command).stderr
      .lines()
      .filter(line => line.contains(about))
      .map(line => "{line}\n")
    expect lines.join("") == notes
  }
}

type Reach = Int where 1 <= it <= 6

test "whichever years are given, every command says just how many are missing, and the latest" (
  memory: Reach?,
  is_given: [Bool; 7],
) with scenarios {
  var people = "year: 2027\n{six}", missing = List<Int>()
  if memory is some(years) { people.add("remember: {years}\n") }
  for at, has_draw in is_given {
    year = 2026 - at
    if has_draw { people.add(circle(year, "Ann Bob")) }
    if not has_draw and at < (memory else 1) { missing.push(year) }
  }

  with_tool(people, this_record, () => {
    if memory is some(years) and years >= 2 and missing.max() is some(latest) {
      expect_notes(missing_years_note(missing.size, years, latest))
    } else {
      expect_notes("")
    }
  })
}

fn double_givers_note(names: Str, year: Int) -> Text {
  "note: {names} gave more than once in {year}. If that's from a trial or a replaced draw, leave that record out.\n"
}

test "two draws for one year both count, and get a note" with scenarios {
  with_tool("year: 2027\npeople: Gus, Eve, Dee, Cy, Bob, Ann\n", () => {
    write_file("first.txt", last_record)
    write_file("second.txt", circle(2026, "ANN BOB CY HAL DEE EVE"))
    expect run_command("check family.txt first.txt second.txt") == CommandResult {
      stdout: """
        6 people in 2027: Gus, Eve, Dee, Cy, Bob and Ann.
        Nobody may repeat a pairing from 2026.
        There are 60 legal draws.

        """,
      stderr: """
        note: HAL is in an earlier draw but not in the family. If that's a misspelling, a pairing could repeat.
        {double_givers_note("Eve and Cy", 2026)}
        """,
    }
  })
}

test "a trial that leaves no legal draw gets that note too" with scenarios {
  history = "{circle(2026, "Ann Bob Cy Dee")}{circle(2026, "Ann Cy Bob Dee")}"
  with_tool("year: 2027\npeople: Ann, Bob, Cy, Dee\n{history}", () => {
    outcome = run_command("check family.txt")
    expect outcome.exit_code == 1 and outcome.stderr == double_givers_note("Ann, Bob and Cy", 2026)
  })
}

// The first six are the family, and the others aren't. Each has two spellings.
const spellings: List<[Text; 2]> = [
  ["Gus", "GUS"],
  ["O'Neil", "o’neil"],
  ["Zo\u{eb}", "Zoe\u{308}"],
  ["Mary Jo", "Mary\u{a0}Jo"],
  ["Bob", "B\u{200b}ob"],
  ["Ann", "ann"],
  ["Hal", "HAL"],
  ["D'Arcy", "D’Arcy"],
]

test "whatever the history, each remembered year's note has just those who gave to several" (
  seed: u32,
  count: u8,
) with scenarios {
  var rng = random.new(seed), history = ""
  var recipients = Map<(Int, Int), Set<Int>>()
  for _ in 0..count % 40 {
    (year, pairing) = (2024 + rng.below(3), organizer.any_pairing(edit rng, spellings.size))
    recipients.get_or_insert((year, pairing.giver), Set()).add(pairing.recipient)
    for _ in 0..=rng.below(2) {
      (from, to) = (spellings[pairing.giver], spellings[pairing.recipient])
      history.add("{year}: {from[rng.below(2)]} -> {to[rng.below(2)]}\n")
    }
  }

  names = spellings[..6].map(name => name[0])
  var notes = ""
  for year in [2025, 2026] {
    var givers = List<Text>()
    for giver, name in names {
      if recipients.get((year, giver)) is some(all) and all.size >= 2 { givers.push(name) }
    }

    if not givers.is_empty() { notes.add(double_givers_note(listing(givers), year)) }
  }

  people = "year: 2027\nremember: 2\npeople: {names.join(", ")}\n{history}"
  with_tool(people, this_record, () => expect_notes(notes, about: "gave more than once"))
}
