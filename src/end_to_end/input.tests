// The files and the command line: what is refused, and how a path is shown.
import server/scenarios { CommandResult, run_command, write_file }
import ../main { with_tool }
import ./samples { couples }

test "wrong input exits with 2" with scenarios {
  with_tool(() => {
    write_file("typo", "\nnever: Ann -> Di\n")
    expect run_command("check family.txt typo") == CommandResult {
      exit_code: 2,
      stderr: "giftdraw: typo:2: Di isn't on any household: or people: line\n",
    }

    write_file("selfish", "2026: Ann -> ann\n")
    expect run_command("check family.txt selfish") == CommandResult {
      exit_code: 2,
      stderr: "giftdraw: selfish:1: the giver and the recipient are the same person\n",
    }

    expect run_command("check x")
      == CommandResult { exit_code: 2, stderr: "giftdraw: x: no such file or folder\n" }
    expect run_command("check").exit_code == 2
    expect run_command("--help").stdout.contains("usage")
  })
}

test "the error for an unknown line lists every kind of line" with scenarios {
  with_tool("year: 2027\npeople: Ann, Bob, Cy, Dee\nwishes: Bob: a hat\n", () => {
    expect run_command("check family.txt") == CommandResult {
      exit_code: 2,
      stderr: "giftdraw: family.txt:3: expected a line that starts with year:, household:, people:, never:, remember:, wish: or an earlier year, such as 2026:\n",
    }
  })
}

test "a # is refused in a name, though not in a wish or at the start of a line" with scenarios {
  people = "year: 2027\n#wish: Nobody: a hat\nwish: Ann: Dune #2\nhousehold: Ann, Kid #1, Kid #2\n"
  with_tool(people, () => {
    expect run_command("check family.txt") == CommandResult {
      exit_code: 2,
      stderr: "giftdraw: family.txt:4: a name can't have a #. If this one starts a comment, put a space after it\n",
    }
  })
}

test "every command refuses a name that's too long for its slip" with scenarios {
  with_tool(() => {
    write_file("more", "\npeople: {"é".repeat(126)}\n")
    for command in ["check", "chances", "draw --out xmas"] {
      expect run_command("{command} family.txt more") == CommandResult {
        exit_code: 2,
        stderr: "giftdraw: more:2: a name is too long. It can have at most 251 bytes\n",
      }
    }
  })
}

test "an escape in a file's or a folder's name doesn't reach the terminal" with scenarios {
  with_tool(() => {
    write_file("a\u{1b}[2J", "never: Ann -> Cy\nnever: Ann -> Dee\n")
    expect run_command("check family.txt 'a\u{1b}[2J'").stdout.contains(`(a\x1b[2J:1)`)
    expect run_command("draw family.txt --out 'b\u{1b}[2J'").stdout.contains(`in b\x1b[2J/slips.`)
  })
}

// Returns all that's printed by runs which have this name in each of their paths.
fn output_naming(name: Str) -> Text {
  write_file("{name}.fine", couples)
  write_file("{name}.stuck", "never: Ann -> Cy\nnever: Ann -> Dee\n")
  var output = ""
  mend = "redraw --from '{name}.out/record.txt' --out '{name}.new'"
  for command in ["check", "chances", "draw --out '{name}.out'", mend] {
    output.add(run_command("{command} '{name}.fine' '{name}.stuck'").stdout)
    output.add(run_command("{command} '{name}.fine'").stdout)
  }

  output
}

test "whatever control characters a path has, every command shows it as an error does"
    with scenarios {
  var name = "a"
  for code in 1..=0xffff {
    if Char.of(u32(code)) is some(char) and char.is_unsafe_to_print() { name.push_char(char) }
  }

  with_tool(() => {
    write_file(name, "nonsense")
    shown = run_command("check '{name}'").stderr.trim_prefix("giftdraw: ").cut_text(":1: ").0
    expect not shown.chars.any(char => char.is_unsafe_to_print() and char != '\t')
    expect output_naming(name) == output_naming("plain").replace("plain", shown)
  })
}

test "a path with no control characters is printed as it is" with scenarios {
  name = each(`"Zoë’s" \ 李`, `{"a"}`)
  with_tool(() => expect output_naming(name) == output_naming("plain").replace("plain", name))
}
