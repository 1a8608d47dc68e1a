// Words what the organizer is told on standard output.
part chances

import system
import unicode
import ./draws { Draws }
import ./entries { Year }
import ./exclusions { Exclusion, Pairing, Rules }
import ./family { Family }
import ./remedies { Remedy }

// Joins items as in "Ann, Bob and Cy".
pub fn listing(items: [Text]) -> Text {
  if items.size < 2 { return items.join("") }
  "{items[..items.size - 1].join(", ")} and {items[items.size - 1]}"
}

// Escapes the control characters in a file's or a folder's name, as the error messages do. The
// leading space stops `unquoted_line` from also escaping a name that begins like JSON.
fn escaped(path: Str) -> Text { "{system.unquoted_line(" {path}")}".trim_prefix(" ") }

fn years(list: [Year]) -> Text { listing(list.map(year => "{year}")) }

fn history(group: Family) -> Text {
  var text = ""
  if not group.has_last_year() { text.add("No draw from last year was given.\n") }

  if not group.remembered.is_empty() {
    text.add("Nobody may repeat a pairing from {years(group.remembered)}.\n")
  }

  if not group.forgotten.is_empty() {
    text.add("Pairings from {years(group.forgotten)} are old enough to repeat.\n")
  }

  text
}

// Says what was understood, so that a missing person or year gets noticed.
pub fn summary(group: Family, draw_count: Int) -> Text {
  count = match draw_count {
    0 => "There is no legal draw."
    1 => "There is 1 legal draw."
    else => "There are {draw_count.with_commas()} legal draws."
  }

  "{group.size()} people in {group.year}: {listing(group.names)}.\n{history(group)}{count}\n"
}

pub fn comings_and_goings(left: [Text], joined: [Text]) -> Text {
  var text = ""
  if not left.is_empty() { text.add("Left: {listing(left)}.\n") }
  if not joined.is_empty() { text.add("Joined: {listing(joined)}.\n") }
  text
}

fn arrow(group: Family, pairing: Pairing) -> Text {
  "{group.names[pairing.giver]} -> {group.names[pairing.recipient]}"
}

// The edit to the organizer's files that drops this exclusion.
fn edit_for(group: Family, exclusion: Exclusion) -> Text {
  match exclusion {
    :household(members) => "change \"household: {members.map(member => group.names[member]).join(", ")}\" to a people: line"
    :barred(pairing) => "remove \"never: {arrow(group, pairing)}\""
    :repeat(year, pairing) => "remove \"{year}: {arrow(group, pairing)}\""
  }
}

// An exclusion stays in force until it's gone from all of these lines.
fn places(group: Family, exclusion: Exclusion) -> Text {
  origins = group.origins.filter(origin => origin.exclusion == exclusion)
  listing(origins.map(origin => escaped(origin.place)))
}

pub fn advice(group: Family, options: [Remedy]) -> Text {
  var text = "\nAny one of these options would allow a draw.\n"
  for index, remedy in options {
    secrecy = if remedy.forced_count == 0 {
      "no pairing is forced"
    } else {
      "{remedy.forced_count.with_noun("gift")} couldn't be secret"
    }

    text.add("\nOption {index + 1} allows {remedy.draw_count.with_noun("draw")}, and {secrecy}:\n")
    for exclusion in remedy.dropped {
      text.add("  {edit_for(group, exclusion)} ({places(group, exclusion)})\n")
    }
  }

  text
}

pub fn handout(group: Family, folder: Str) -> Text {
  handout_with(group, folder, "add it to the files next year")
}

pub fn redraw_handout(group: Family, folder: Str, old_record: Str) -> Text {
  handout_with(group, folder, "use it from now on in place of {escaped(old_record)}")
}

// This leaves out the draw's number, which would give the whole draw away.
fn handout_with(group: Family, folder: Str, ending: Str) -> Text {
  """

    Wrote {group.size()} slips in {escaped(folder)}/slips. Pass each one on unread.
    Keep {escaped(folder)}/record.txt unread too, and {ending}.

    """
}
