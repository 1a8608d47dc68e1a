// The warnings of forced pairings and of slips, and then those that only a redraw has.
import server/scenarios { CommandResult, read_file, run_command, write_file }
import ../entries { Year }
import ../helpers { circle, record_of }
import ../main { with_tool }
import ../model
import ../organizer { shuffled }
import ./samples { couples, cousins, five, five_apart, five_summary, last_record, six, this_record }
import ./steps { Few, open_slips, redraw, redraw_from, write_files }
import ./wording {
  expected_redraw_warnings, last_year_warning, newcomers_warning, redraw_handout, redraw_warning,
}

test "check warns of forced pairings, and notes a stranger" with scenarios {
  with_tool(() => {
    write_file("history", "2026: Ann -> Cy\n2026: Cy -> Bobb\n")
    expect run_command("check family.txt history") == CommandResult {
      stdout: """
        4 people in 2027: Ann, Bob, Cy and Dee.
        Nobody may repeat a pairing from 2026.
        There are 2 legal draws.

        """,
      stderr: """
        note: Bobb is in an earlier draw but not in the family. If that's a misspelling, a pairing could repeat.
        note: 2026 has no gift to Ann. If a line is missing, a pairing could repeat.
        warning: the exclusions force Ann to give to Dee, so that gift can't be secret.
        warning: the exclusions force Bob to give to Cy, so that gift can't be secret.
        warning: Cy could work out from their own slip who Dee drew.
        warning: Dee could work out from their own slip who Cy drew.

        """,
    }
  })
}

const two_households: Str = """
  year: 2027
  household: Ann, Bob, Cy
  household: Dee, Eve, Gus
  2026: Ann -> Dee
  2026: Bob -> Eve
  2026: Cy -> Gus
  2026: Dee -> Bob
  2026: Eve -> Cy
  2026: Gus -> Ann
  """

test "every command warns of the gifts that a slip gives away, though none is forced"
    with scenarios {
  with_tool(two_households, () => {
    outcome = run_command("{each("check", "chances", "draw --out xmas")} family.txt")
    expect outcome.exit_code == 0 and outcome.stdout.contains("There are 4 legal draws.")
    expect outcome.stderr == """
      warning: Ann could work out from their own slip who Bob and Cy drew.
      warning: Bob could work out from their own slip who Ann and Cy drew.
      warning: Cy could work out from their own slip who Ann and Bob drew.
      warning: Dee could work out from their own slip who Eve and Gus drew.
      warning: Eve could work out from their own slip who Dee and Gus drew.
      warning: Gus could work out from their own slip who Dee and Eve drew.

      """
  })
}

test "a giver is warned of even if only some of their slips would give a gift away" with scenarios {
  with_tool("year: 2027\npeople: Ann, Bob, Cy, Dee\nnever: Ann -> Bob\n", () => {
    outcome = run_command("check family.txt")
    expect outcome.exit_code == 0 and outcome.stdout.ends_with("There are 6 legal draws.\n")
    expect outcome.stderr.contains(
      "warning: Cy could work out from their own slip who Ann, Bob and Dee drew.\n"
    )
  })
}

test "next year's draw avoids this year's, and warns of what that forces" with scenarios {
  with_tool(() => {
    expect run_command("draw family.txt --out first --number 3").exit_code == 0
    write_file("family.txt", couples.replace("2027", "2028"))
    outcome = run_command("draw family.txt first/record.txt --out second")
    expect outcome.exit_code == 0
    expect outcome.stderr.count("warning:") == 4
    expect (read_file("second/record.txt") else "").ends_with(
      "2028: Ann -> Cy\n2028: Bob -> Dee\n2028: Cy -> Bob\n2028: Dee -> Ann\n"
    )
  })
}

test "a redraw for new exclusions names nobody, and its warnings come last" with scenarios {
  record =
    "2027: Ann -> Cy\n2027: Bob -> Dee\n2027: Cy -> Bob\n2027: Dee -> Eve\n2027: Eve -> Ann\n"
  with_tool("{five}never: Ann -> Cy\nnever: Ann -> Dee\n", record, () => {
    outcome = run_command(redraw)
    expect outcome.exit_code == 0 and outcome.stdout == "{five_summary}{redraw_handout}"
    expect outcome.stderr.starts_with("warning: the exclusions force Ann to give to Eve, so ")
    expect outcome.stderr.ends_with("{redraw_warning}{last_year_warning(2026)}")
  })
}

test "a redraw without last year's record warns that a pairing could repeat" with scenarios {
  with_tool(five_apart, this_record, () => {
    expect run_command(redraw) == CommandResult {
      stdout: """
        5 people in 2027: Ann, Bob, Cy, Dee and Eve.
        No draw from last year was given.
        There are 44 legal draws.
        Left: Gus.
        {redraw_handout}
        """,
      stderr: "{redraw_warning}{last_year_warning(2026)}",
    }
  })
}

test "whichever records are named, a redraw avoids last year's pairings or warns that it may not" (
  year: Year,
  memory: Few,
  is_named: [Bool; 2],
  orders: [u32; 3],
) with scenarios {
  // An earlier draw's year needs four digits too.
  if year < 1002 { return }
  history = List.filled_by(3, years_ago => shuffled(6, orders[years_ago]))
  people = "year: {year}\nremember: {memory + 1}\npeople: {cousins[..5].join(", ")}\n"
  with_tool(people, record_of(year, cousins, history[0]), () => {
    var files = ""
    for years_ago in 1..=2 {
      write_file("past{years_ago}", record_of(year - years_ago, cousins, history[years_ago]))
      if is_named[years_ago - 1] { files.add(" past{years_ago}") }
    }

    outcome = run_command("{redraw}{files}")
    expect outcome.exit_code == 0
    ending = outcome.stderr.cut_text(redraw_warning).1
    if is_named[0] {
      expect ending == ""
      for giver, recipient in open_slips("new", cousins[..5]) {
        expect recipient != history[1][giver]
      }
    } else {
      expect ending == last_year_warning(year - 1)
    }
  })
}

test "a redraw warns that those who joined will probably draw one another" with scenarios {
  with_tool("year: 2027\n{six}people: Xi, Yo, Zed\nnever: Xi -> Yo\n", this_record, () => {
    write_file("2026.txt", last_record)
    expect run_command("{redraw} 2026.txt") == CommandResult {
      stdout: """
        9 people in 2027: Ann, Bob, Cy, Dee, Eve, Gus, Xi, Yo and Zed.
        Nobody may repeat a pairing from 2026.
        There are 54,884 legal draws.
        Joined: Xi, Yo and Zed.
        {redraw_handout.replace("5 slips", "9 slips")}
        """,
      stderr: "{redraw_warning}{newcomers_warning("Xi, Yo and Zed")}",
    }
  })
}

test "it warns of them last, even if an old gift has since been excluded" with scenarios {
  people = "year: 2027\npeople: Yo, Ann, Bob, Cy, Dee, Eve, Gus, Xi\nnever: Ann -> Cy\n"
  with_tool(people, this_record, () => {
    expect run_command(redraw) == CommandResult {
      stdout: """
        8 people in 2027: Yo, Ann, Bob, Cy, Dee, Eve, Gus and Xi.
        No draw from last year was given.
        There are 12,714 legal draws.
        Joined: Yo and Xi.
        {redraw_handout.replace("5 slips", "8 slips")}
        """,
      stderr: "{redraw_warning}{last_year_warning(2026)}{newcomers_warning("Yo and Xi")}",
    }
  })
}

test "newcomers are warned of even if the others can't draw without them" with scenarios {
  with_tool("year: 2027\nhousehold: Ann, Bob\npeople: Xi, Yo\n", circle(2027, "Ann Bob"), () => {
    outcome = run_command("{redraw}{each("", "/")}")
    expect outcome.exit_code == 0 and outcome.stderr.ends_with(newcomers_warning("Xi and Yo"))
    expect outcome.stdout == """
      4 people in 2027: Ann, Bob, Xi and Yo.
      No draw from last year was given.
      There are 4 legal draws.
      Joined: Xi and Yo.
      {redraw_handout.replace("5 slips", "4 slips")}
      """
  })
}

test "whoever joins, they're warned of just if nobody left and they could draw alone" (
  seed: u32,
  has_joined: [Bool; 6],
  order: u32,
) with scenarios {
  typed = organizer.make_up(seed, 6, max_pairings: 12)
  names = typed.meant.names
  joined = List.filled_by(6, person => person).filter(person => has_joined[person])
  stayers = names.filter(name => not joined.any(person => names[person] == name))
  if model.all_draws(6, typed.meant.exclusions).is_empty() { return }
  with_tool(() => {
    checked = run_command("check {write_files(typed)}")
    for leavers in max(2 - stayers.size, 0)..=2 {
      givers = stayers + List.filled_by(leavers, n => "Gone{n}")
      (outcome, _) = redraw_from(typed, givers, order, "new{leavers}")
      expect outcome.exit_code == 0
      expect outcome.stderr == "{checked.stderr}{expected_redraw_warnings(typed.meant, givers)}"

      // Going by the slips alone, newcomers never keep to themselves unannounced, if nobody left.
      draw = open_slips("new{leavers}", names)
      if leavers == 0 and not joined.is_empty() and joined.all(giver => joined.has(draw[giver])) {
        expect outcome.stderr.contains(" will probably draw only one another")
      }
    }
  })
}
