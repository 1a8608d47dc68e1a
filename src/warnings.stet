// The notes and warnings: what each one says, when it's given, and how it's printed.
//
// A note doubts something in the files. A warning is of a secret that may not keep, or of a pairing
// that a redraw may repeat.
part of main

// Each note or warning is given as one of these, so that a claim can say which was given without
// reading its words.
type Notice =
  | stranger(name: Text)
  | missing_gift(GiftEnd)
  | one_person(name: Text)
  | missing_years(MissingYears)
  | double_givers(DoubleGivers)
  | forced_pairing(Pairing)
  | revealing_slip(giver: Int, others: List<Int>)
  | less_secret
  | no_last_year
  | newcomers(joined: List<Text>)

fn Notice.line(self, group: Family) -> Text {
  names = group.names
  match self {
    :stranger(name) => "note: {name} is in an earlier draw but not in the family. If that's a misspelling, a pairing could repeat."
    :missing_gift(end) => "note: {end.year} has no gift {end.side.name} {names[end.person]}. If a line is missing, a pairing could repeat."
    :one_person(name) => "note: \"{name}\" counts as one person. Put a comma between names."
    :missing_years(missing) => "note: no draw was given for {missing.count} of the last {group.memory} years (the latest is {missing.latest}), so a pairing could repeat."
    :double_givers(found) => "note: {listing(found.givers.map(giver => names[giver]))} gave more than once in {found.year}. If that's from a trial or a replaced draw, leave that record out."
    :forced_pairing(pairing) => "warning: the exclusions force {names[pairing.giver]} to give to {names[pairing.recipient]}, so that gift can't be secret."

    // This names no recipient, so it tells the organizer nothing about who drew whom.
    :revealing_slip(giver, others) => "warning: {names[giver]} could work out from their own slip who {listing(others.map(other => names[other]))} drew."

    // Saying who could work out what would tell the organizer whose gift changed.
    :less_secret => "warning: a redraw changes few gifts, so someone who left or has a new recipient may work out another's gift."
    :no_last_year => "warning: no draw from {group.year - 1} was given, so this redraw could repeat a pairing. If there was one, name its record too."
    :newcomers(joined) => "warning: {listing(joined)} will probably draw only one another, so their gifts are easier to guess. A fresh draw avoids that."
  }
}

spec fn no_warning_was_lost() -> Bool {
  every Stderr.write(_) returned outcome { outcome is :done }
}

// `io.print_error` would ignore a write that fails. Names are safe to print, so nothing is escaped.
fn print_warning(text: Str) {
  claim if succeeds {
    any Stderr.write(bytes) returned outcome { bytes == "{text}\n".bytes and outcome is :done }
  }

  claim if succeeds { no_warning_was_lost() }

  if Stderr.write("{text}\n") is :failed(_) {
    fail Failure.write_failed("couldn't print a warning")
  }
}

fn notify(group: Family, notice: Notice) {
  claim if succeeds {
    any print_warning(text) returned _ { text == notice.line(group) }
  }

  claim print_warning.calls.size <= 1

  print_warning(notice.line(group))
}

fn give_notes(group: Family) {
  // Each name that may be a misspelling gets a note.
  claim if succeeds {
    every name in group.doubts.strangers { notify(notice: :stranger(name)) returned _ }
  }

  // So does each gift that an earlier draw lacks.
  claim if succeeds {
    every end in group.doubts.missing_gifts { notify(notice: :missing_gift(end)) returned _ }
  }

  // And so does each member whose name looks like several.
  claim if succeeds {
    every name in group.names {
      if entries.looks_like_several(name) { notify(notice: :one_person(name)) returned _ }
    }
  }

  // Missing years get one note, unless only last year counts, which the summary speaks for.
  claim if succeeds and group.memory >= 2 and group.doubts.missing_years is some(missing) {
    notify(notice: :missing_years(missing)) returned _
  }

  // Each year in which someone gave more than once gets a note.
  claim if succeeds {
    every found in group.doubts.double_givers { notify(notice: :double_givers(found)) returned _ }
  }

  // Nothing else does, and the missing years get no second one.
  claim before notify(noted, notice) {
    noted == group and match notice {
      :stranger(name) => group.doubts.strangers.has(name)
      :missing_gift(end) => group.doubts.missing_gifts.has(end)
      :one_person(name) => group.names.has(name) and entries.looks_like_several(name)
      :missing_years(missing) => group.memory >= 2
        and group.doubts.missing_years == missing
        and every notify(_, earlier) returned _ { earlier is not :missing_years(_) }
      :double_givers(found) => group.doubts.double_givers.has(found)
      else => false
    }
  }

  claim if succeeds { no_warning_was_lost() }

  for name in group.doubts.strangers { notify(group, :stranger(name)) }
  for end in group.doubts.missing_gifts { notify(group, :missing_gift(end)) }
  for name in group.names {
    if entries.looks_like_several(name) { notify(group, :one_person(name)) }
  }

  if group.memory >= 2 and group.doubts.missing_years is some(missing) {
    notify(group, :missing_years(missing))
  }

  for found in group.doubts.double_givers { notify(group, :double_givers(found)) }
}

spec fn was_warned_of_slip(group: Family, giver: Int) -> Bool {
  every other in 0..group.size() {
    if secrets.could_work_out(group.rules(), giver, other) {
      any notify(_, notice) returned _ {
        notice is :revealing_slip(warned, others) and warned == giver and others.has(other)
      }
    }
  }
}

// Warns of the gifts that even a fresh draw might not keep secret.
fn warn_of_lost_secrets(group: Family, legal: Draws) {
  proved require legal.rules == group.rules() and legal.count() > 0

  // The organizer is warned of every forced pairing.
  claim if succeeds {
    every giver in 0..group.size() {
      every recipient in 0..group.size() {
        if draws.is_forced(group.rules(), giver, recipient) {
          notify(notice: :forced_pairing(Pairing { giver, recipient })) returned _
        }
      }
    }
  }

  // Then they're warned of every gift that another giver could work out.
  claim if succeeds {
    every giver in 0..group.size() { was_warned_of_slip(group, giver) }
  }

  claim before notify(_, notice) {
    notice is :revealing_slip(_, _)
      or every notify(_, earlier) returned _ { earlier is :forced_pairing(_) }
  }

  // They're warned of nothing else.
  claim before notify(warned, notice) {
    warned == group and match notice {
      :forced_pairing(pairing) => draws.is_forced(group.rules(), pairing.giver, pairing.recipient)
      :revealing_slip(giver, others) => others.size > 0
        and every other in others { secrets.could_work_out(group.rules(), giver, other) }
      else => false
    }
  }

  claim if succeeds { no_warning_was_lost() }

  forced = legal.forced()
  for pairing in forced { notify(group, :forced_pairing(pairing)) }
  prove every pairing in forced { notify(notice: :forced_pairing(pairing)) returned _ }

  for giver in 0..group.size() {
    invariant every earlier in 0..giver { was_warned_of_slip(group, earlier) }

    others = secrets.revealed_to(legal.rules, giver)
    if not others.is_empty() { notify(group, :revealing_slip(giver, others)) }
  }
}

// Gives the warnings that a redraw has, beyond those of a fresh draw. It isn't given the old gifts,
// so no warning can depend on them.
fn warn_of_redraw(group: Family, left: List<Text>, joined: List<Text>) {
  claim if succeeds { notify(notice: :less_secret) returned _ }

  // That one is directly followed by another, exactly if last year's pairings aren't excluded.
  spec lacks_last_year = every year in group.remembered { year != group.year - 1 }
  claim if succeeds {
    (notify(notice: :no_last_year) returned _) == lacks_last_year
  }

  claim before notify(warned, notice) {
    warned == group and match notice {
      :less_secret => print_warning never called
      :no_last_year =>
        last print_warning(text) returned _ and text == Notice.less_secret.line(group)
      :newcomers(named) => named == joined
      else => false
    }
  }

  // They end with the newcomers', exactly if nobody left and those could draw among themselves.
  spec could_draw_alone =
    left.size == 0 and joined.size > 0 and draws.legal_draws(group.rules_among(joined)).size > 0
  claim if succeeds {
    (notify(notice: :newcomers(joined)) returned _) == could_draw_alone
  }

  claim after notify(_, notice) returned _ {
    notice is not :newcomers(_) or print_warning never called
  }

  // Nothing else is printed on standard error.
  claim if succeeds {
    Stderr.write.calls.size
      == 1 + (if lacks_last_year { 1 } else { 0 }) + (if could_draw_alone { 1 } else { 0 })
  }

  claim if succeeds { no_warning_was_lost() }

  notify(group, :less_secret)
  if not group.has_last_year() { notify(group, :no_last_year) }
  if left.is_empty()
      and not joined.is_empty()
      and matching.any_draw(group.rules_among(joined)) is not none {
    notify(group, :newcomers(joined))
  }
}
