// The count of the draws, the chances, and the advice when there's no draw.
import server/scenarios { CommandResult, run_command, write_file }
import ../main { with_tool }
import ./samples { couples_summary, couples_warnings }

test "check counts the draws" with scenarios {
  with_tool(() => {
    expect run_command("check family.txt")
      == CommandResult { stdout: couples_summary, stderr: couples_warnings }
  })
}

test "last year's draw counts in full, though it has a curly apostrophe" with scenarios {
  with_tool("year: 2027\npeople: Ann, Bob, O'Neil, Dee\n", () => {
    write_file(
      "history",
      "2026: Ann -> O’Neil\n2026: O’Neil -> Bob\n2026: Bob -> Dee\n2026: Dee -> Ann\n",
    )
    outcome = run_command("check family.txt history")
    expect outcome.exit_code == 0 and not outcome.stderr.contains("note:")
    expect outcome.stdout == """
      4 people in 2027: Ann, Bob, O'Neil and Dee.
      Nobody may repeat a pairing from 2026.
      There are 2 legal draws.

      """
  })
}

test "chances lists every pairing, even one that's allowed but in no draw" with scenarios {
  with_tool(() => {
    write_file("history", "2026: Ann -> Cy\n")
    outcome = run_command("chances family.txt history")
    expect outcome.exit_code == 0
    expect outcome.stderr.count("warning: the exclusions force") == 2
    expect outcome.stderr.count("warning:") == 4
    expect outcome.stdout == """
      4 people in 2027: Ann, Bob, Cy and Dee.
      Nobody may repeat a pairing from 2026.
      There are 2 legal draws.

      Giver  Recipient  Chance   About
      Ann    Bob             0    0.0%  excluded
      Ann    Cy              0    0.0%  excluded
      Ann    Dee             1  100.0%  forced
      Bob    Ann             0    0.0%  excluded
      Bob    Cy              1  100.0%  forced
      Bob    Dee             0    0.0%
      Cy     Ann           1/2   50.0%
      Cy     Bob           1/2   50.0%
      Cy     Dee             0    0.0%  excluded
      Dee    Ann           1/2   50.0%
      Dee    Bob           1/2   50.0%
      Dee    Cy              0    0.0%  excluded

      """
  })
}

test "check says what to relax when there's no draw" with scenarios {
  with_tool(() => {
    write_file("more", "never: Ann -> Dee\n2026: Ann -> Cy\n")
    expect run_command("check family.txt more") == CommandResult {
      exit_code: 1,
      stdout: """
        4 people in 2027: Ann, Bob, Cy and Dee.
        Nobody may repeat a pairing from 2026.
        There is no legal draw.

        Any one of these options would allow a draw.

        Option 1 allows 2 draws, and 2 gifts couldn't be secret:
          remove "2026: Ann -> Cy" (more:2)

        Option 2 allows 2 draws, and 2 gifts couldn't be secret:
          remove "never: Ann -> Dee" (more:1)

        """,
      stderr: """
        note: 2026 has no gift to Ann. If a line is missing, a pairing could repeat.
        note: 2026 has no gift from Cy. If a line is missing, a pairing could repeat.

        """,
    }
  })
}

test "advice points to every line that gives an exclusion" with scenarios {
  with_tool(() => {
    write_file("more", "never: Ann -> Dee\n2026: ann->cy\n")
    write_file("record", "2026: Ann -> Cy\n")
    advice = run_command("check family.txt more record").stdout
    expect advice.contains("  remove \"2026: Ann -> Cy\" (more:2 and record:1)\n")
  })
}
