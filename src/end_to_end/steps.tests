// What an organizer does with the tool, and what a giver does with their slip.
import server/scenarios { CommandResult, read_file, run_command, write_file }
import ../family { Family }
import ../helpers { record_of }
import ../organizer { Typed, shuffled }

pub const redraw: Str = "redraw family.txt --from old/record.txt --out new"

// Writes a made-up family's files, and returns their names for a command line.
pub fn write_files(typed: Typed) -> Text {
  for source in typed.sources { write_file(source.name, source.text) }
  typed.sources.map(source => source.name).join(" ")
}

pub type Few = Int where 0 <= it <= 2

// The people of an old draw: the family but for its first few, in the opposite order, and leavers.
pub fn old_givers(names: [Text], joiners: Few, leavers: Few) -> List<Text> {
  stayers = names[joiners..].reversed()
  stayers + List.filled_by(max(leavers, 2 - stayers.size), n => "Gone{n}")
}

// Redraws from a shuffle of these givers, and returns each one's old recipient too.
pub fn redraw_from(
  typed: Typed,
  givers: [Text],
  order: u32,
  out: Str,
) -> (CommandResult, Map<Text, Text>) {
  draw = shuffled(givers.size, order)
  write_file("old", record_of(typed.meant.year, givers, draw))
  var before = Map<Text, Text>()
  for at, recipient in draw { before[givers[at]] = givers[recipient] }
  (run_command("redraw {write_files(typed)} --from old --out {out}"), before)
}

pub fn read_slip(folder: Str, giver: Str) -> Text {
  read_file("{folder}/slips/{giver}.txt") else panic("{giver} has no slip in {folder}")
}

// Opens everyone's slip, and returns whom each of them was told to give to.
pub fn open_slips(folder: Str, names: [Text]) -> List<Int> {
  names.map(giver => {
    slip = read_slip(folder, giver)
    names.find_where(name => slip.contains("\n{giver}, you are giving a present to {name}."))
      else panic("{giver}'s slip names nobody")
  })
}

// Returns the lines of a slip that come after its gift and wishes, without the padding at its end.
pub fn end_of_slip(giver: Str) -> Text {
  read_slip("new", giver).split_text("\n\n").list()[2..].join("\n\n").trim_suffix("\n").trim_end()
}

// Each slip has its recipient's wishes directly below its gift, and no other wish anywhere.
pub fn expect_wishes(folder: Str, group: Family, draw: [Int]) {
  for giver, recipient in draw {
    slip = read_slip(folder, group.names[giver])
    lines = group.wishes[recipient].map(wish => "{group.names[recipient]} would like: {wish}")
    expect slip.split_text("\n\n").list()[1].lines()[1..].join("\n") == lines.join("\n")
    for person, wishes in group.wishes {
      for wish in wishes {
        expect slip.count(wish) == if person == recipient { 1 } else { 0 }
      }
    }
  }
}
