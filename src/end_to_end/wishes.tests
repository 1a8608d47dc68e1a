// Wishes reach the slips, and nothing else.
import server/scenarios { CommandResult, read_file, run_command, write_file }
import ../family { Source }
import ../main { with_tool }
import ../model { SampleSize }
import ../organizer { Typed }
import ./samples { with_gus }
import ./steps { end_of_slip, old_givers, read_slip, redraw, redraw_from, write_files }
import ./wording { last_year_warning, not_whole_error, redraw_handout, redraw_warning, same_ending }

test "check takes wishes from any file, and doesn't print them" with scenarios {
  with_tool("year: 2027\nhousehold: Ann, O'Neil\npeople: Cy, Dee, Eve\n", () => {
    write_file(
      "wishes.txt",
      "# Sent in by the family.\nwish: ann: Dune #2, in paperback\nWish:  ANN :  socks: wool, size 7/8  \nwish: O’Neil: #1 fan mug -> the blue one\n",
    )
    expect run_command("check wishes.txt family.txt") == CommandResult {
      stdout: """
        5 people in 2027: Ann, O'Neil, Cy, Dee and Eve.
        No draw from last year was given.
        There are 24 legal draws.

        """,
      stderr: run_command("check family.txt").stderr,
    }
  })
}

const wishers: Str = "year: 2027\nhousehold: Ann, Bob\npeople: Dee, Eve, Gus\n"

test "every command refuses a wrong wish, with its file and line" with scenarios {
  incomplete = "expected a name and a wish, as in wish: Ann: a warm scarf"
  control = "a wish can't have a control character, such as a tab or an unusual line break"
  with_tool(wishers, with_gus, () => {
    for (line, message) in [
      ("wish: Hal: a radio", "Hal isn't on any household: or people: line"),
      ("wish: Ann a scarf", incomplete),
      ("wish: Ann:   ", incomplete),
      ("wish: Bob: \u{200b}", incomplete),
      ("wish: Bob: \u{200b} \u{2060}", incomplete),
      ("wish: Ann: a \u{1b}[31mred scarf", control),
      ("wish: Ann a scarf\u{2028}never: Ann -> Bob", control),
    ] {
      write_file("family.txt", "{wishers}{line}\n")
      for command in [
        "check family.txt",
        "chances family.txt",
        "draw family.txt --out new",
        redraw,
      ] {
        expect run_command(command)
          == CommandResult { exit_code: 2, stderr: "giftdraw: family.txt:4: {message}\n" }
      }
    }
  })
}

test "a record that has a wish isn't a whole draw" with scenarios {
  gifts = "2027: Ann -> Dee\n2027: Bob -> Eve\n2027: Dee -> Bob\n2027: Eve -> Ann\n"
  with_tool(wishers, "{gifts}wish: Ann: a scarf\n", () => {
    expect run_command(redraw) == CommandResult { exit_code: 2, stderr: not_whole_error }
  })
}

const their_wishes: Str =
  "wish: Ann: a scarf\nwish: Bob: a novel\nwish: Dee: a plant\nwish: Eve: a kayak\n"

test "a draw and its redraw pass on the wishes, and print none" with scenarios {
  with_tool("{wishers}{their_wishes}wish: Gus: a watch\n", () => {
    write_file("later.txt", "{wishers.replace("Gus", "Hal")}{their_wishes}wish: Hal: a radio\n")
    counted = "No draw from last year was given.\nThere are 24 legal draws."
    expect run_command("draw family.txt --out old --number 1") == CommandResult {
      stdout: """
        5 people in 2027: Ann, Bob, Dee, Eve and Gus.
        {counted}

        Wrote 5 slips in old/slips. Pass each one on unread.
        Keep old/record.txt unread too, and add it to the files next year.

        """,
    }

    expect run_command("redraw later.txt --from old/record.txt --out new") == CommandResult {
      stdout: "5 people in 2027: Ann, Bob, Dee, Eve and Hal.\n{counted}\nLeft: Gus.\nJoined: Hal.\n{redraw_handout}",
      stderr: "{redraw_warning}{last_year_warning(2026)}",
    }

    gift = "Gift exchange 2027\n\nAnn, you are giving a present to Dee."
    expect read_slip("old", "Ann") == "{gift}\nDee would like: a plant\n\nKeep it a secret!\n"
    expect read_slip("new", "Ann") == "{gift}         \nDee would like: a plant\n\n{same_ending}\n"
  })
}

test "a slip whose wishes are new is still the same if its recipient is" with scenarios {
  with_tool("{wishers}{their_wishes}", () => {
    expect run_command("draw family.txt --out old --number 1").exit_code == 0
    write_file("family.txt", "{wishers}wish: Dee: a bicycle\n")
    expect run_command(redraw).exit_code == 0
    for giver in ["Ann", "Bob", "Dee", "Eve", "Gus"] { expect end_of_slip(giver) == same_ending }
    expect read_slip("new", "Ann").contains("\nDee would like: a bicycle\n\n")
  })
}

// Runs every command, and returns all that they print and the record of a numbered draw.
fn all_but_the_slips(typed: Typed, number: Int, out: Str) -> (List<CommandResult>, Text?) {
  files = write_files(typed)
  commands: List<Text> = ["check", "chances", "draw --out {out} --number {number}"]
  outcomes = commands.map(command => run_command("{command} {files}"))
  (redrawn, _) = redraw_from(typed, old_givers(typed.meant.names, 1, 1), 0, "{out}-again")
  (
    (outcomes + [redrawn]).map(outcome => {
      CommandResult { ..outcome, stdout: outcome.stdout.replace(out, "FOLDER") }
    }),
    read_file("{out}/record.txt"),
  )
}

// Blanks each line that has a wish, so that the others keep their numbers.
fn without_wishes(source: Source) -> Source {
  lines =
    source.text.lines().map(line => if line.lower_ascii().contains("wish") { "" } else { line })
  Source { ..source, text: lines.join("\n") }
}

test "any family's wishes change nothing that's printed, and nothing in the record" (
  seed: u32,
  size: SampleSize,
  choice: u16,
) with scenarios {
  typed = organizer.make_up(seed, size, max_pairings: size)
  plain = Typed { ..typed, sources: typed.sources.map(source => without_wishes(source)) }
  expect family.parse(plain.sources).wishes.all(wishes => wishes.is_empty())

  number = Int(choice) % max(model.all_draws(size, typed.meant.exclusions).size, 1) + 1
  with_tool(() => {
    expect all_but_the_slips(typed, number, "wished") == all_but_the_slips(plain, number, "plain")
  })
}
