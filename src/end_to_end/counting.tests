// The count of the draws, the chances, and the advice when there's no draw.
import server/scenarios { CommandResult, run_command, write_file }
import ../main { with_tool }
import ./samples { couples, couples_summary, couples_warnings }

test "check counts the draws" with scenarios {
  with_tool(() => {
    expect run_command("check family.txt")
      == CommandResult { stdout: couples_summary, stderr: couples_warnings }
  })
}

test "last year's draw counts in full, though it has a curly apostrophe" with scenarios {
  with_tool("year: 2027\npeople: Ann, Bob, O'Neil, Dee\n", () => {
    write_file(
      "history",
      "2026: Ann -> O’Neil\n2026: O’Neil -> Bob\n2026: Bob -> Dee\n2026: Dee -> Ann\n",
    )
    outcome = run_command("check family.txt history")
    expect outcome.exit_code == 0 and not outcome.stderr.contains("note:")
    expect outcome.stdout == """
      4 people in 2027: Ann, Bob, O'Neil and Dee.
      Nobody may repeat a pairing from 2026.
      There are 2 legal draws.

      """
  })
}

test "chances lists every pairing, even one that's allowed but in no draw" with scenarios {
  with_tool(() => {
    write_file("history", "2026: Ann -> Cy\n")
    outcome = run_command("chances family.txt history")
    expect outcome.exit_code == 0
    expect outcome.stderr.count("warning: the exclusions force") == 2
    expect outcome.stderr.count("warning:") == 4
    expect outcome.stdout == """
      4 people in 2027: Ann, Bob, Cy and Dee.
      Nobody may repeat a pairing from 2026.
      There are 2 legal draws.

      Giver  Recipient  Chance   About
      Ann    Bob             0    0.0%  excluded
      Ann    Cy              0    0.0%  excluded
      Ann    Dee             1  100.0%  forced
      Bob    Ann             0    0.0%  excluded
      Bob    Cy              1  100.0%  forced
      Bob    Dee             0    0.0%
      Cy     Ann           1/2   50.0%
      Cy     Bob           1/2   50.0%
      Cy     Dee             0    0.0%  excluded
      Dee    Ann           1/2   50.0%
      Dee    Bob           1/2   50.0%
      Dee    Cy              0    0.0%  excluded

      """
  })
}

test "chances marks the pairings that a never: line forces, and warns of them" with scenarios {
  with_tool("{couples}never: Dee -> Ann\n", () => {
    expect run_command("chances family.txt") == CommandResult {
      stdout: """
        4 people in 2027: Ann, Bob, Cy and Dee.
        No draw from last year was given.
        There are 2 legal draws.

        Giver  Recipient  Chance   About
        Ann    Bob             0    0.0%  excluded
        Ann    Cy            1/2   50.0%
        Ann    Dee           1/2   50.0%
        Bob    Ann             0    0.0%  excluded
        Bob    Cy            1/2   50.0%
        Bob    Dee           1/2   50.0%
        Cy     Ann             1  100.0%  forced
        Cy     Bob             0    0.0%
        Cy     Dee             0    0.0%  excluded
        Dee    Ann             0    0.0%  excluded
        Dee    Bob             1  100.0%  forced
        Dee    Cy              0    0.0%  excluded

        """,
      stderr: """
        warning: the exclusions force Cy to give to Ann, so that gift can't be secret.
        warning: the exclusions force Dee to give to Bob, so that gift can't be secret.
        warning: Ann could work out from their own slip who Bob drew.
        warning: Bob could work out from their own slip who Ann drew.

        """,
    }
  })
}

test "check says what to relax when there's no draw" with scenarios {
  with_tool(() => {
    write_file("more", "never: Ann -> Dee\n2026: Ann -> Cy\n")
    expect run_command("check family.txt more") == CommandResult {
      exit_code: 1,
      stdout: """
        4 people in 2027: Ann, Bob, Cy and Dee.
        Nobody may repeat a pairing from 2026.
        There is no legal draw.

        Any one of these options would allow a draw.

        Option 1 allows 2 draws, and 2 gifts couldn't be secret:
          remove "2026: Ann -> Cy" (more:2)

        Option 2 allows 2 draws, and 2 gifts couldn't be secret:
          remove "never: Ann -> Dee" (more:1)

        """,
      stderr: """
        note: 2026 has no gift to Ann. If a line is missing, a pairing could repeat.
        note: 2026 has no gift from Cy. If a line is missing, a pairing could repeat.

        """,
    }
  })
}

test "advice points to every line that gives an exclusion" with scenarios {
  with_tool(() => {
    write_file("more", "never: Ann -> Dee\n2026: ann->cy\n")
    write_file("record", "2026: Ann -> Cy\n")
    advice = run_command("check family.txt more record").stdout
    expect advice.contains("  remove \"2026: Ann -> Cy\" (more:2 and record:1)\n")
  })
}

test "advice offers a whole year, with its lines in every file" with scenarios {
  with_tool("year: 2027\npeople: Ann, Bob, Cy\nnever: Ann -> Cy\n2026: Ann -> Bob\n", () => {
    write_file("2026/record.txt", "2026: ann -> bob\n2026: Bob -> Cy\n2026: Cy -> Ann\n")
    expect run_command("check family.txt 2026/record.txt") == CommandResult {
      exit_code: 1,
      stdout: """
        3 people in 2027: Ann, Bob and Cy.
        Nobody may repeat a pairing from 2026.
        There is no legal draw.

        Any one of these options would allow a draw.

        Option 1 allows 1 draw, and 3 gifts couldn't be secret:
          remove "2026: Ann -> Bob" (family.txt:4 and 2026/record.txt:1)
          remove "2026: Bob -> Cy" (2026/record.txt:2)
          remove "2026: Cy -> Ann" (2026/record.txt:3)

        Option 2 allows 1 draw, and 3 gifts couldn't be secret:
          remove "never: Ann -> Cy" (family.txt:3)

        """,
    }
  })
}
