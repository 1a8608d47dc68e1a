// What `draw` prints and saves.
import server/scenarios {
  CommandResult, check_all_or_nothing, check_concurrent, read_file, run_command, write_file,
}
import ../helpers { record_of }
import ../main { with_tool }
import ../model { SampleSize }
import ../organizer
import ./samples { couples_summary, couples_warnings, five_apart, five_apart_summary }
import ./steps { expect_wishes, open_slips, read_slip, write_files }
import ./wording { expected_warnings }

const third_record: Str = """
  # This file gives away the whole draw. Keep it unread, and pass it in next year.
  # Draw number 3 of 4
  2027: Ann -> Dee
  2027: Bob -> Cy
  2027: Cy -> Ann
  2027: Dee -> Bob

  """

test "draw writes the slips and the record, and prints no secret" with scenarios {
  with_tool(() => {
    expect run_command("draw family.txt --out xmas --number 3") == CommandResult {
      stdout: """
        {couples_summary}
        Wrote 4 slips in xmas/slips. Pass each one on unread.
        Keep xmas/record.txt unread too, and add it to the files next year.

        """,
      stderr: couples_warnings,
    }

    expect read_file("xmas/record.txt") == third_record
    for (giver, recipient) in [("Ann", "Dee"), ("Bob", "Cy"), ("Cy", "Ann"), ("Dee", "Bob")] {
      slip = read_slip("xmas", giver)
      expect slip.contains("{giver}, you are giving a present to {recipient}.")
    }
  })
}

test "any family's slips and record are of one legal draw, and the output doesn't say which" (
  seed: u32,
  size: SampleSize,
  choice: u16,
) with scenarios {
  typed = organizer.make_up(seed, size, max_pairings: 2 * size)
  names = typed.meant.names
  all = model.all_draws(size, typed.meant.exclusions)
  with_tool(() => {
    files = write_files(typed)
    outcome = run_command("draw {files} --out random")
    if all.is_empty() {
      expect outcome.exit_code == 1 and outcome.stdout.contains("\nOption 1 allows ")
      expect read_file("random/record.txt") is none
      return
    }

    expect outcome.exit_code == 0
    expect outcome.stdout.contains(" {all.size.with_noun("legal draw")}.\n")
    expect outcome.stderr.lines().filter(line => not line.starts_with("note: ")).join("\n")
      == expected_warnings(names, all).join("\n")

    draw = open_slips("random", names)
    expect all.has(draw)
    expect_wishes("random", typed.meant, draw)
    record = read_file("random/record.txt") else panic("there's no record")
    expect record.lines()[2..] == record_of(typed.meant.year, names, draw).lines()

    number = Int(choice) % all.size + 1
    numbered = run_command("draw {files} --out chosen --number {number}")
    expect open_slips("chosen", names) == all[number - 1]
    expect numbered
      == CommandResult { ..outcome, stdout: outcome.stdout.replace("random/", "chosen/") }
  })
}

test "nothing is written for a wrong number, or if there's no draw" with scenarios {
  with_tool(() => {
    for number in [-1, 0, 5] {
      expect run_command("draw family.txt --out xmas --number {number}") == CommandResult {
        exit_code: 2,
        stdout: couples_summary,
        stderr: "{couples_warnings}giftdraw: --number has to be from 1 to 4\n",
      }
    }

    write_file("more", "never: Ann -> Dee\nnever: Ann -> Cy\n")
    expect run_command("draw family.txt more --out xmas").exit_code == 1
    expect read_file("xmas/record.txt") is none
  })
}

test "a number past the last draw is refused after the count" with scenarios {
  with_tool(five_apart, () => {
    expect run_command("draw family.txt --out new --number 45") == CommandResult {
      exit_code: 2,
      stdout: five_apart_summary,
      stderr: "giftdraw: --number has to be from 1 to 44\n",
    }
  })
}

test "a draw is never written over" with scenarios {
  with_tool(() => {
    expect run_command("draw family.txt --out xmas --number 3").exit_code == 0
    expect run_command("draw family.txt --out xmas --number 1") == CommandResult {
      exit_code: 3,
      stdout: couples_summary,
      stderr: "{couples_warnings}giftdraw: xmas already exists, and a draw is never written over\n",
    }

    expect read_file("xmas/record.txt") == third_record
  })
}

test "a draw that can't be saved is never reported as written" with scenarios {
  with_tool(() => {
    outcome = run_command("draw family.txt --out missing/xmas")
    expect outcome.exit_code == 3 and outcome.stdout == couples_summary
    expect outcome.stderr.starts_with("{couples_warnings}giftdraw: couldn't save the draw: ")
  })
}

test "two draws at once never mix their slips" with scenarios {
  with_tool(
    () => check_concurrent(
      "draw family.txt --out xmas --number 1",
      "draw family.txt --out xmas --number 3",
    )
  )
}

test "whatever fails, all of the draw is saved or none of it" with scenarios {
  with_tool(() => check_all_or_nothing("draw family.txt --out xmas --number 3"))
}
