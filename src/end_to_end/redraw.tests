// What `redraw` accepts, prints and saves. Its warnings are tested in warnings.tests.
import server/scenarios {
  CommandResult, check_all_or_nothing, check_concurrent, read_file, run_command, write_file,
}
import ../entries { Year }
import ../helpers { circle }
import ../main { with_tool }
import ../model { SampleSize }
import ../organizer { Typed }
import ./samples {
  cousins, five, five_apart, five_apart_summary, five_summary, six, this_record, with_gus,
}
import ./steps {
  Few, end_of_slip, expect_wishes, old_givers, open_slips, read_slip, redraw, redraw_from,
  write_files,
}
import ./wording {
  changed_ending, expected_redraw_warnings, joined_ending, last_year_warning, not_whole_error,
  redraw_handout, redraw_warning, same_ending,
}

const without_gus: Str = "{five}never: Cy -> Bob\nnever: Dee -> Bob\n"

test "redraw mends the draw when someone leaves, and prints no secret" with scenarios {
  with_tool(without_gus, with_gus, () => {
    expect run_command(redraw) == CommandResult {
      stdout: "{five_summary}Left: Gus.\n{redraw_handout}",
      stderr: "{run_command("check family.txt").stderr}{redraw_warning}{last_year_warning(2026)}",
    }

    expect open_slips("new", ["Ann", "Bob", "Cy", "Dee", "Eve"]) == [3, 2, 0, 4, 1]
    for giver in ["Ann", "Eve"] { expect end_of_slip(giver) == changed_ending }
    for giver in ["Bob", "Cy", "Dee"] { expect end_of_slip(giver) == same_ending }
    expect read_file("new/slips/Gus.txt") is none
    expect read_file("old/record.txt") == with_gus
  })
}

test "a redraw's record counts next year, and can be redrawn in its turn" with scenarios {
  with_tool(without_gus, with_gus, () => {
    expect run_command(redraw).exit_code == 0
    write_file("next.txt", "year: 2028\npeople: Ann, Bob, Cy, Dee, Eve\n")
    chances = run_command("chances next.txt new/record.txt")
    expect chances.exit_code == 0 and chances.stdout.contains("There are 13 legal draws.")
    expect chances.stdout.lines().filter(line => line.ends_with("excluded")).join("\n") == """
      Ann    Dee             0   0.0%  excluded
      Bob    Cy              0   0.0%  excluded
      Cy     Ann             0   0.0%  excluded
      Dee    Eve             0   0.0%  excluded
      Eve    Bob             0   0.0%  excluded
      """

    write_file("later.txt", five.replace("people:", "household: Ida, Hal\npeople:"))
    expect run_command("redraw later.txt --from new/record.txt --out newer/") == CommandResult {
      stdout: """
        7 people in 2027: Ann, Bob, Ida, Hal, Cy, Dee and Eve.
        No draw from last year was given.
        There are 920 legal draws.
        Joined: Ida and Hal.

        Wrote 7 slips in newer/slips. Pass each one on unread.
        Keep newer/record.txt unread too, and use it from now on in place of new/record.txt.

        """,
      stderr: "{redraw_warning}{last_year_warning(2026)}",
    }
  })
}

test "redraw names who left and who joined, from a record that was typed by hand" with scenarios {
  people = """
    year: 2027
    people: Ann, O'Neil, Cy, Dee, Hal
    2026: Ann -> Cy
    2026: Cy -> Dee
    2026: Dee -> O'Neil
    2026: O'Neil -> Ann
    """
  record = """
    # Typed from the hat.

    2027: ann -> Eve
    2027: Gus -> ANN
    2027: O’Neil -> Dee
    2027: Cy -> O’Neil
    2027: Eve -> Cy
    2027: Dee -> Gus
    """
  with_tool(people, record, () => {
    expect run_command(redraw) == CommandResult {
      stdout: """
        5 people in 2027: Ann, O'Neil, Cy, Dee and Hal.
        Nobody may repeat a pairing from 2026.
        There are 16 legal draws.
        Left: Gus and Eve.
        Joined: Hal.
        {redraw_handout}
        """,
      stderr: "{run_command("check family.txt").stderr}{redraw_warning}",
    }

    for giver in ["O'Neil", "Cy"] { expect end_of_slip(giver) == same_ending }
    expect end_of_slip("Hal") == joined_ending(2027)
  })
}

test "any family's redraw is one of the model's, and its slips and its number are true" (
  seed: u32,
  size: SampleSize,
  joiners: Few,
  leavers: Few,
  order: u32,
) with scenarios {
  typed = organizer.make_up(seed, size, max_pairings: size)
  names = typed.meant.names
  givers = old_givers(names, joiners, leavers)
  all = model.all_draws(size, typed.meant.exclusions)
  with_tool(() => {
    files = write_files(typed)
    checked = run_command("check {files}")
    (outcome, before) = redraw_from(typed, givers, order, "new")
    if all.is_empty() {
      expect outcome == checked and read_file("new/record.txt") is none
      return
    }

    expect outcome.exit_code == 0 and outcome.stdout.starts_with(checked.stdout)
    expect outcome.stderr == "{checked.stderr}{expected_redraw_warnings(typed.meant, givers)}"

    draw = open_slips("new", names)
    expect_wishes("new", typed.meant, draw)
    expect model.keeping_most(all, names.map(name => names.find(try before.get(name)))).has(draw)
    for giver, name in names {
      expect end_of_slip(name) == match before.get(name) {
        none => joined_ending(typed.meant.year)
        some(last) => if last == names[draw[giver]] { same_ending } else { changed_ending }
      }
    }

    number = (all.find(draw) else panic("the draw isn't legal")) + 1
    expect run_command("draw {files} --out again --number {number}").exit_code == 0
    expect read_file("new/record.txt") == read_file("again/record.txt")
  })
}

test "nothing that the organizer sees of a redraw depends on who drew whom" (
  seed: u32,
  size: SampleSize,
  joiners: Few,
  leavers: Few,
  order: u32,
) with scenarios {
  typed = organizer.make_up(seed, size, max_pairings: size)
  givers = old_givers(typed.meant.names, joiners, leavers)
  paths = typed.meant.names.map(name => "slips/{name}.txt") + ["record.txt"]
  with_tool(() => {
    (one, _) = redraw_from(typed, givers, 0, "one")
    (other, _) = redraw_from(typed, givers, order, "other")
    expect other == CommandResult { ..one, stdout: one.stdout.replace("one/", "other/") }
    for path in paths {
      expect read_file("one/{path}")?.size == read_file("other/{path}")?.size
    }
  })
}

test "someone who drops out and comes back is told to throw their first slip away" with scenarios {
  with_tool("year: 2027\n{six}", this_record, () => {
    write_file("five.txt", five_apart)
    expect run_command("redraw five.txt --from old/record.txt --out between").exit_code == 0
    expect run_command("redraw family.txt --from between/record.txt --out new").exit_code == 0
    expect end_of_slip("Gus") == joined_ending(2027)
  })
}

test "whoever comes and goes, those who do as their slips say are left with one recipient" (
  year: Year,
  absences: [[Bool; 4]; 4],
) with scenarios {
  with_tool(() => {
    // The recipients on the slips that each person still holds.
    var held = Map<Text, List<Text>>()
    for round, is_absent in absences {
      names = cousins[..2] + [2, 3, 4, 5].filter(at => not is_absent[at - 2]).map(at => cousins[at])
      write_file("family", "year: {year}\npeople: {names.join(", ")}\n")
      command = if round == 0 { "draw" } else { "redraw --from out{round - 1}/record.txt" }
      expect run_command("{command} family --out out{round}").exit_code == 0
      for giver, recipient in open_slips("out{round}", names) {
        slip = read_slip("out{round}", names[giver])
        edit recipients = held.get_or_insert(names[giver], [])
        if slip.contains("throw your last slip away")
            or slip.contains("If you have an earlier slip for {year}, throw it away.") {
          recipients.clear()
        }

        recipients.push(names[recipient])
        expect recipients.all(name => name == names[recipient])
      }
    }
  })
}

test "a record that isn't a whole draw gets only an error, whatever the family's files would get"
    with scenarios {
  people = "year: 2027\npeople: Ann, Bob, Cy, Dee\n{each("", "2026: Ann -> Di", "household: A, B, C, D, E")}"
  record = each(
    "2026: Ann -> Bob\n2026: Bob -> Cy\n2026: Cy -> Dee\n2026: Dee -> Ann\n",
    "2027: Ann -> Bob\n2027: Bob -> Cy\n2027: Cy -> Ann\n2027: Dee -> Gus\n",
  )
  with_tool(people, record, () => {
    expect run_command(redraw) == CommandResult { exit_code: 2, stderr: not_whole_error }

    expect read_file("new/record.txt") is none
  })
}

test "redraw needs a record that it can read, and takes no number" with scenarios {
  with_tool(without_gus, with_gus, () => {
    expect run_command("redraw family.txt --from x --out new")
      == CommandResult { exit_code: 2, stderr: "giftdraw: x: no such file or folder\n" }
    expect run_command("redraw family.txt --out new").exit_code == 2
    expect run_command("{redraw} --number 1").exit_code == 2
  })
}

test "with no legal draw, redraw gives the advice and nothing more" with scenarios {
  record = "2027: Ann -> Cy\n2027: Bob -> Dee\n2027: Cy -> Bob\n2027: Dee -> Ann\n"
  with_tool("year: 2027\nhousehold: Ann, Bob\npeople: Cy\n", record, () => {
    expect run_command(redraw) == CommandResult {
      exit_code: 1,
      stdout: """
        3 people in 2027: Ann, Bob and Cy.
        No draw from last year was given.
        There is no legal draw.

        Any one of these options would allow a draw.

        Option 1 allows 2 draws, and no pairing is forced:
          change "household: Ann, Bob" to a people: line (family.txt:2)

        """,
    }

    expect read_file("new/record.txt") is none
  })
}

test "a redraw never writes over the folder that it starts from" with scenarios {
  with_tool(without_gus, with_gus, () => {
    outcome = run_command("redraw family.txt --from old/record.txt --out old")
    expect outcome.exit_code == 3 and outcome.stdout == "{five_summary}Left: Gus.\n"
    expect outcome.stderr.ends_with(
      "giftdraw: old already exists, and a draw is never written over\n"
    )
    expect read_file("old/record.txt") == with_gus
  })
}

test "a redraw names who joined, and gives its warnings, before it finds its folder taken"
    with scenarios {
  with_tool(five_apart, circle(2027, "Ann Bob Cy Dee"), () => {
    expect run_command("redraw family.txt --from old/record.txt --out old") == CommandResult {
      exit_code: 3,
      stdout: "{five_apart_summary}Joined: Eve.\n",
      stderr: "{redraw_warning}{last_year_warning(2026)}giftdraw: old already exists, and a draw is never written over\n",
    }
  })
}

// This family has just one best redraw, so every run saves the same files.
test "a redraw and a draw at once never mix their slips" with scenarios {
  with_tool(without_gus, with_gus, () => {
    check_concurrent(redraw, "draw family.txt --out new --number 1")
  })
}

test "whatever fails, all of the redraw is saved or none of it" with scenarios {
  with_tool(without_gus, with_gus, () => check_all_or_nothing(redraw))
}
