# Notes

## Open questions
- **Is `Kid # 1, Kid # 2` worth a note?** It reads as Kid and a comment, which can't be told from a
  real comment. Only the summary's count and list of people show it.
- **Should other signs that look like an apostrophe match too?** Only ' and ’ do. `O‘Neil` or `OʼNeil`
  in an earlier draw is an unknown name, and gets a note. In some languages such signs are letters.
- **Should advice count the gifts that a slip would give away?** It counts only forced pairings, so an
  option where "no pairing is forced" can lead to warnings about slips once it's followed.

## Rules that must always hold
1. Everyone gives once and receives once.
2. Nobody draws themselves, a housemate, last year's recipient or anyone else who's excluded.
3. Each legal draw has exactly one number, and each number is as likely as any other.
4. The count of draws and each pairing's chance are exact.
5. The organizer is warned of every pairing that the exclusions force.
6. "No draw exists" is said only when it's true, and relaxing what's suggested does allow a draw.
7. A slip tells only its own giver's secret, and a draw that's been written is never replaced or left
   half written.
8. The organizer is warned of every gift that another giver could work out from their own slip, and
   those warnings name no other.
9. No warning or note depends on which draw was picked.
10. Every warning and note is printed before anything is saved, and if one can't be, nothing is.

## Other rules that a user would notice
- Two people may draw each other.
- A warning never stops the draw.
- Ann could work out Bob's gift if it isn't forced, and there's someone she can draw such that Bob has
  the same recipient in every legal draw where she draws them. Each such giver gets one warning, after
  those of forced pairings. It names no recipient. The warnings, and the names in each, are in the
  order that people are listed.
- Earlier years' pairings aren't secret from the organizer, since those presents have been opened.
- Last year goes by the calendar. If the family skipped a year, an older draw may repeat unless
  `remember:` reaches back to it, and the summary says so.
- Twenty people is the most, and with a legal draw they take under two seconds.
- Draws are numbered from 1, in dictionary order of their recipients, with people in the order that
  they're listed. So reordering the people renumbers the draws.
- A person is listed once, so that two people who share a name aren't taken for one. Someone who has
  two homes needs `never:` lines for the second.
- A name can't start with a dot, or have a control character or any of `# , : / \ < >`. A family
  member's has at most 251 bytes as it's listed, so that it can name their slip's file.
- A line ends with LF or CR LF. Any other line or page break in the middle of one is refused, so that
  a comment can't hide the exclusion that seems to be on the next line.
- An unknown name in a `never:` line is an error. In a remembered draw it only gets a note, since that
  person may have left.
- A `never:` line or an earlier draw of any year is refused if it has the same person on both sides.
- In each remembered year, a family member who receives but doesn't give gets a note, and so does one
  who gives but doesn't receive. A line counts even if the name at its other end is unknown.
- A name with the word `and` between spaces, or any of `& ; ， 、`, is one person, since a couple may
  take part as one. A family member who has such a name gets a note.
- A year has four digits, and a draw that's supplied has to be from before this one's.
- Advice offers each exclusion that's enough alone, and each remembered year that's enough as a whole.
  If no one exclusion is enough, it also offers a set. It would rather give up older draws than newer
  ones, then `never:` lines, and households last.
- `draw` refuses a folder that exists, even an empty one, and doesn't make the folders above it. It
  never prints the draw's number.
- Control characters in a file's or a folder's name are printed as escapes, such as `\x1b`. A tab is
  left as it is, as in an error about a line.
- A percentage is shown as 0.0% or 100.0% only if that's exact.
