// The four commands, and how they read, print and save. Their notes and warnings are in
// warnings.stet.
part warnings

import cli
import file_trees
import io
import system
import unix { Stderr }
import ./draws { Draws }
import ./entries
import ./exclusions { Pairing, Rules }
import ./family { DoubleGivers, Family, GiftEnd, MissingYears, OldDraw, Source }
import ./keeping { OldGift }
import ./matching
import ./papers { Paper }
import ./remedies
import ./report { listing }
import ./secrets

// Counts the legal draws for a family's gift exchange, and picks one evenly.
type Command =
  | check(files: Files)                  // count the legal draws, or say which exclusion to relax
  | chances(files: Files)                // also print each pairing's exact chance
  | draw(files: Files, DrawOptions)      // pick a draw, and write a private slip for each giver
  | redraw(files: Files, RedrawOptions)  // mend this year's draw, changing as few gifts as possible

type Files = List<cli.File> where it.size > 0

data DrawOptions {
  out: cli.File,  // a new folder for the slips and the record
  number: Int?,   // write the draw with this number, in place of a random one
}

data RedrawOptions {
  from: cli.File,  // this year's record, which is left as it is
  out: cli.File,   // a new folder for the slips and the record
}

Command is cli.Cli
DrawOptions is cli.Cli { out as "-o --out FOLDER", number as "--number N" }
RedrawOptions is cli.Cli { from as "--from RECORD", out as "-o --out FOLDER" }

// The ways that a run can fail. A text is the message for the user.
type Failure = no_draw | bad_input(Text) | write_failed(Text)

spec fn saves(command: Command) -> Bool { command is :draw(_, _) | :redraw(_, _) }

fn main() -> u8 {
  // A draw or a redraw that exits with 0 has been saved, and there's no other way to write a file.
  claim if result == 0 {
    save returned _ or not (any cli.read<Command> returned command { saves(command) })
  }

  claim never uses files except [files.read, save]
  claim never uses save except [draw_names, redraw_names]

  command = cli.read<Command>("giftdraw") catch e { return cli.report(e) }
  run(command) catch failure {
    return match failure {
      :no_draw => 1
      :bad_input(message) => report_error(2, message)
      :write_failed(message) => report_error(3, message)
    }
  }

  0
}

fn run(command: Command) {
  // Only `draw` and `redraw` save anything, and it's for the family in the files that were named.
  claim before save(_, _) { saves(command) }
  claim before draw_names(group, options) {
    command is :draw(files, asked)
      and identical(options, asked)
      and any read_family(named) returned read { identical(named, files) and read == group }
  }

  claim before redraw_names(group, options) {
    command is :redraw(files, asked)
      and identical(options, asked)
      and any read_family(named) returned read { identical(named, files) and read == group }
  }

  claim if succeeds and saves(command) { save returned _ }
  claim if succeeds and command is :chances(_) {
    any report.chances returned table { print(table) returned _ }
  }

  // Every command gives the count and the warnings for the family that it read.
  claim if succeeds { survey returned _ }
  claim before survey(group) { read_family returned group }

  // If a warning or a note is lost, nothing is saved and the run fails.
  claim before save(_, _) { no_warning_was_lost() }
  claim if succeeds { no_warning_was_lost() }

  // They all come before a draw is picked, so none can depend on it, or follow the save.
  claim before Stderr.write(_) { choose_number never called and save never called }

  match command {
    :check(files) => _ = survey(read_family(files))
    :chances(files) => {
      group = read_family(files)
      print(report.chances(group, survey(group)))
    }
    :draw(files, options) => draw_names(read_family(files), options)
    :redraw(files, options) => redraw_names(read_family(files), options)
  }
}

// Every command starts here, once its input is accepted. After the notes, it reports the count and
// any gifts that might not be secret, or else it gives advice and fails.
fn survey(group: Family) -> Draws {
  claim before report.summary(_, _) { give_notes(group) returned _ }
  claim if succeeds { give_notes(group) returned _ }
  claim if succeeds { result.rules == group.rules() and result.count() > 0 }
  claim if fails :no_draw { draws.legal_draws(group.rules()).size == 0 }
  claim before report.summary(_, count) { count == draws.legal_draws(group.rules()).size }

  // It never gives up without printing the advice.
  claim before remedies.find(size, list) { size == group.size() and list == group.exclusions }
  claim before report.advice(advised, options) {
    advised == group and remedies.find returned options
  }

  claim if fails :no_draw {
    any report.advice returned advice { print(advice) returned _ }
  }

  // If there's a draw, the warnings follow the notes.
  claim if succeeds { warn_of_lost_secrets(group) returned _ }
  claim before warn_of_lost_secrets(warned, _) { warned == group and give_notes(group) returned _ }
  claim give_notes.calls.size <= 1 and warn_of_lost_secrets.calls.size <= 1
  claim never uses notify except [give_notes, warn_of_lost_secrets]
  claim if succeeds { no_warning_was_lost() }

  give_notes(group)
  legal = Draws.of(group.rules())
  print(report.summary(group, legal.count()))
  if legal.count() == 0 {
    print(report.advice(group, remedies.find(group.size(), group.exclusions)))
    fail Failure.no_draw
  }

  warn_of_lost_secrets(group, legal)
  legal
}

fn draw_names(group: Family, options: DrawOptions) {
  // One number is chosen from among all the legal draws, and the slips are for that number's draw.
  spec all = draws.legal_draws(group.rules())
  claim choose_number.calls.size <= 1
  claim before choose_number(asked, count) { asked == options.number and count == all.size }
  claim before papers.for_draw(_, draw, number, _, _) {
    any choose_number(_, _) returned chosen { chosen == number and all.get(chosen - 1) == draw }
  }

  // Slips are made only of a legal draw, and saved only once the warnings have been given.
  claim before papers.for_draw(_, draw, _, _, _) {
    exclusions.is_legal(Rules.of(group.names.size, group.exclusions), draw)
  }

  claim before survey(surveyed) { surveyed == group }
  claim before save(_, files) { survey returned _ and papers.for_draw returned files }

  claim before papers.for_draw(drawn_for, _, _, count, old_gifts) {
    drawn_for == group and count == all.size and old_gifts is none
  }

  // A run that succeeds has saved them, once, where it was asked to. It doesn't say so any sooner.
  claim if succeeds { save returned _ }
  claim save.calls.size <= 1
  claim before save(out, _) { out.path() == options.out.path() }
  claim before report.handout(_, _) { save returned _ }

  legal = survey(group)
  number = choose_number(options.number, legal.count())
  save(options.out, papers.for_draw(group, legal.pick(number), number, legal.count()))
  print(report.handout(group, options.out.text().trim_suffix("/")))
}

fn choose_number(asked: Int?, count: Int) -> Int {
  require count > 0
  claim if succeeds { 1 <= result <= count }
  claim if succeeds and asked is some(number) { result == number }

  // Otherwise it's one even choice among all the numbers.
  claim if asked is none {
    succeeds
      and Random.below.calls.size == 1
      and any Random.below(n) returned r { n == count and result == r + 1 }
  }

  number = asked else return Random.below(count) + 1
  if not 1 <= number <= count {
    fail Failure.bad_input("--number has to be from 1 to {count}")
  }

  number
}

fn redraw_names(group: Family, options: RedrawOptions) {
  proved require family.has_accepted_names(group)

  // Nothing is printed until the record has been accepted.
  claim before read_old_draw(file, now) { identical(file, options.from) and now == group }
  claim before survey(surveyed) { surveyed == group and read_old_draw returned _ }
  claim before read_old_draw(_, _) { print never called and print_warning never called }
  claim before report.comings_and_goings(left, joined) {
    any read_old_draw returned read { left == read.left and joined == read.joined }
  }

  // The redraw's own warnings come after the others, and go by the same comings and goings.
  claim before warn_of_redraw(warned, left, joined) {
    warned == group
      and survey returned _
      and any read_old_draw returned read { left == read.left and joined == read.joined }
  }

  claim before survey(_) { warn_of_redraw never called }

  // They're the last, so nothing else comes between them and the choice of a draw.
  claim warn_of_redraw.calls.size <= 1
  claim after warn_of_redraw returned _ { Stderr.write never called }

  // One draw is chosen, for this family and its old gifts, once every warning has been given.
  claim choose_redraw.calls.size <= 1
  claim before choose_redraw(rules, old_gifts) {
    rules == group.rules()
      and (any read_old_draw returned read { old_gifts == read.gifts })
      and survey returned _
      and warn_of_redraw returned _
  }

  // The slips are of that draw and those old gifts, and the record has the draw's ordinary number.
  spec all = draws.legal_draws(group.rules())
  claim before papers.for_draw(drawn_for, draw, number, count, old_gifts) {
    drawn_for == group
      and choose_redraw returned draw
      and (any read_old_draw returned read { old_gifts is some(gifts) and gifts == read.gifts })
      and count == all.size
      and all.get(number - 1) == draw
  }

  // A run that succeeds has saved them, once, where it was asked to. It doesn't say so any sooner.
  claim before save(out, files) {
    out.path() == options.out.path() and papers.for_draw returned files
  }

  claim if succeeds { save returned _ }
  claim save.calls.size <= 1
  claim before report.redraw_handout(_, _, _) { save returned _ }

  claim before save(_, _) { no_warning_was_lost() }
  claim if succeeds { no_warning_was_lost() }

  old_draw = read_old_draw(options.from, group)
  legal = survey(group)
  print(report.comings_and_goings(old_draw.left, old_draw.joined))
  warn_of_redraw(group, old_draw.left, old_draw.joined)

  draw = choose_redraw(legal.rules, old_draw.gifts)
  number = legal.number_of(draw)
  save(options.out, papers.for_draw(group, draw, number, legal.count(), old_draw.gifts))
  print(report.redraw_handout(group, options.out.text().trim_suffix("/"), options.from.text()))
}

fn choose_redraw(rules: Rules, old_gifts: [OldGift]) -> List<Int> {
  proved require old_gifts.size == rules.size and draws.legal_draws(rules).size > 0
  claim if succeeds {
    exclusions.is_legal(rules, result) and keeping.keeps_most(rules, old_gifts, result)
  }

  // It's one even choice from a list that has each such draw once.
  claim choose_number.calls.size <= 1
  claim if succeeds {
    any keeping.narrow(_, _) returned narrowed {
      keeping.leaves_the_best(narrowed, rules, old_gifts)
        and any choose_number(asked, count) returned chosen {
          asked is none
            and count == draws.legal_draws(narrowed).size
            and draws.legal_draws(narrowed).get(chosen - 1) == result
        }
    }
  }

  best = Draws.of(keeping.narrow(rules, old_gifts))
  proof draws.each_listed_draw_is_legal(rules)
  best.pick(choose_number(none, best.count()))
}

spec fn was_read(file: cli.File, text: Text) -> Bool {
  any io.read_text(path, _) returned contents { path == file.path() and contents == text }
}

fn read_source(file: cli.File) -> Source {
  claim if succeeds { was_read(file, result.text) }

  text = io.read_text(file.path()) catch e { fail Failure.bad_input(e.unquoted()) }
  Source { name: file.text(), text }
}

fn read_family(files: Files) -> Family {
  // The family comes from the text of every file that was named.
  claim if succeeds { family.parse returned result }
  claim before family.parse(sources) {
    sources.size == files.size and every at, source in sources { was_read(files[at], source.text) }
  }

  var sources = List<Source>()
  for file in files { sources.push(read_source(file)) }
  family.parse(sources) catch problem { fail Failure.bad_input(problem.message) }
}

fn read_old_draw(file: cli.File, group: Family) -> OldDraw {
  proved require family.has_accepted_names(group)
  claim if succeeds {
    family.parse_old_draw returned result and result.gifts.size == group.size()
  }

  claim before family.parse_old_draw(source, now) { was_read(file, source.text) and now == group }

  source = read_source(file)
  family.parse_old_draw(source, group) catch problem { fail Failure.bad_input(problem.message) }
}

fn print(text: Str) {
  claim if succeeds { io.printed() == text.bytes }

  io.with_stdout(add => add(text)) catch e {
    fail Failure.write_failed("the output is incomplete: {e.text()}")
  }
}

// Prints the message on standard error, with any control characters escaped, and returns the code.
fn report_error(exit_code: u8, message: Str) -> u8 {
  io.report(exit_code, "giftdraw: {system.unquoted_line(message)}")
}

// The folder is private to the user, appears whole or not at all, and never replaces anything.
fn save(out: cli.File, files: [Paper]) {
  claim before file_trees.save_tree_with(folder, options, _) {
    folder == out.path() and options.mode == 0o600 and not options.replace_target
  }

  claim if succeeds { file_trees.save_tree_with returned _ }
  claim if succeeds {
    every paper in files { file_trees.TreeWriter.add_file(name: paper.path) returned _ }
  }

  options = system.TreeOptions { max_total_bytes: files.sum(paper => paper.text.size), mode: 0o600 }
  file_trees.save_tree_with(out.path(), options, (edit tree) => {
    for paper in files { tree.add_file(paper.path, fill: add => add(paper.text)) }
  }) catch e {
    if e.code == "exists" {
      fail Failure.write_failed("{out.text()} already exists, and a draw is never written over")
    }

    fail Failure.write_failed("couldn't save the draw: {e.operator_message()}")
  }
}
