// The command itself: it reads the files, and prints or saves what the other modules work out.
import cli
import io
import system
import ./draws { Draws }
import ./exclusions { Pairing }
import ./family { Family, Source }
import ./remedies
import ./report

// Counts the legal draws for a family's gift exchange, and picks one evenly.
type Command =
  | check(files: Files)    // count the legal draws, or say which exclusion to relax
  | chances(files: Files)  // also print each pairing's exact chance

type Files = List<cli.File> where it.size > 0

Command is cli.Cli

// The ways that a run can fail. A text is the message for the user.
type Failure = no_draw | bad_input(Text) | write_failed(Text)

fn read_family(files: Files) -> Family {
  var sources = List<Source>()
  for file in files {
    text = io.read_text(file.path()) catch e { fail Failure.bad_input(e.unquoted()) }
    sources.push(Source { name: file.text(), text })
  }

  group = family.parse(sources) catch problem { fail Failure.bad_input(problem.message) }
  for name in group.strangers { io.print_error(report.stranger_note(name)) }
  group
}

fn print(text: Str) {
  io.with_stdout(add => add(text)) catch e {
    fail Failure.write_failed("the output is incomplete: {e.text()}")
  }
}

fn warn(group: Family, pairing: Pairing) { io.print_error(report.forced_warning(group, pairing)) }

// Every command starts here. It reports the count and any forced pairings, or else it gives advice
// and fails.
fn survey(group: Family) -> Draws {
  claim if succeeds { result.rules == group.rules() and result.count() > 0 }
  claim if fails :no_draw { draws.legal_draws(group.rules()).size == 0 }

  // The organizer is warned of every forced pairing, and of no other.
  claim if succeeds {
    every giver in 0..group.size() {
      every recipient in 0..group.size() {
        if draws.is_forced(group.rules(), giver, recipient) {
          warn(pairing: Pairing { giver, recipient }) called
        }
      }
    }
  }

  claim before warn(_, pairing) {
    draws.is_forced(group.rules(), pairing.giver, pairing.recipient)
  }

  legal = Draws.of(group.rules())
  print(report.summary(group, legal.count()))
  if legal.count() == 0 {
    print(report.advice(group, remedies.find(group.size(), group.exclusions)))
    fail Failure.no_draw
  }

  for pairing in legal.forced() { warn(group, pairing) }
  legal
}

fn run(command: Command) {
  match command {
    :check(files) => _ = survey(read_family(files))
    :chances(files) => {
      group = read_family(files)
      print(report.chances(group, survey(group)))
    }
  }
}

// Prints the message on standard error, with any control characters escaped, and returns the code.
fn report_error(exit_code: u8, message: Str) -> u8 {
  io.report(exit_code, "giftdraw: {system.unquoted_line(message)}")
}

fn main() -> u8 {
  command = cli.read<Command>("giftdraw") catch e { return cli.report(e) }
  run(command) catch failure {
    return match failure {
      :no_draw => 1
      :bad_input(message) => report_error(2, message)
      :write_failed(message) => report_error(3, message)
    }
  }

  0
}
