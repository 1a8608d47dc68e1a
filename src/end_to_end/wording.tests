// The tests' own wording of the tool's messages. It shares nothing with the code that it checks.
import ../family { Family }
import ../model

pub fn listing(names: [Text]) -> Text {
  last = names[names.size - 1]
  if names.size == 1 { last } else { "{names[..names.size - 1].join(", ")} and {last}" }
}

pub fn missing_years_note(count: Int, memory: Int, latest: Int) -> Text {
  "note: no draw was given for {count} of the last {memory} years (the latest is {latest}), so a pairing could repeat.\n"
}

pub fn double_givers_note(names: Str, year: Int) -> Text {
  "note: {names} gave more than once in {year}. If that's from a trial or a replaced draw, leave that record out.\n"
}

pub fn expected_warnings(names: [Text], all: [List<Int>]) -> List<Text> {
  var warnings = List<Text>()
  for giver, recipient in all[0] {
    if all.all(draw => draw[giver] == recipient) {
      gift = "{names[giver]} to give to {names[recipient]}"
      warnings.push("warning: the exclusions force {gift}, so that gift can't be secret.")
    }
  }

  for giver, name in names {
    others = model.revealed_to(all, giver).map(other => names[other])
    if others.is_empty() { continue }
    warnings.push("warning: {name} could work out from their own slip who {listing(others)} drew.")
  }

  warnings
}

pub const redraw_warning: Str = "warning: a redraw changes few gifts, so someone who left or has a new recipient may work out another's gift.\n"

pub fn last_year_warning(year: Int) -> Text {
  "warning: no draw from {year} was given, so this redraw could repeat a pairing. If there was one, name its record too.\n"
}

pub fn newcomers_warning(names: Str) -> Text {
  "warning: {names} will probably draw only one another, so their gifts are easier to guess. A fresh draw avoids that.\n"
}

// The warnings that follow those of `check`, if these were the givers in the old draw.
pub fn expected_redraw_warnings(group: Family, givers: [Text]) -> Text {
  var warnings = "{redraw_warning}"
  if group.remembered.last() != group.year - 1 { warnings.add(last_year_warning(group.year - 1)) }

  joined = List.filled_by(group.size(), at => at).filter(at => not givers.has(group.names[at]))
  if givers.all(giver => group.names.has(giver))
      and not joined.is_empty()
      and model.can_draw_alone(group.size(), group.exclusions, joined) {
    warnings.add(newcomers_warning(listing(joined.map(person => group.names[person]))))
  }

  warnings
}

pub const redraw_handout: Str = """

  Wrote 5 slips in new/slips. Pass each one on unread.
  Keep new/record.txt unread too, and use it from now on in place of old/record.txt.

  """

pub const not_whole_error: Str = "giftdraw: old/record.txt: expected a whole draw for 2027 and nothing else, in which each person gives once and receives once\n"

pub const same_ending: Str = "This is the same as on your last slip.\nKeep it a secret!"

pub const changed_ending: Str = "This has changed, so throw your last slip away.\nKeep it a secret!"

pub fn joined_ending(year: Int) -> Text {
  "If you have an earlier slip for {year}, throw it away.\nKeep it a secret!"
}
