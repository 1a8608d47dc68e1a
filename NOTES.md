# Notes

## Open questions
- **Should newcomers be warned of when the others can't draw without them?** If Ann and Bob become a
  household as Xi and Yo join, Xi and Yo could draw each other, but no whole draw has that. They get the
  warning, which asks only about those who joined, and is printed even if an old gift is now excluded.

## Rules that must always hold
1. Everyone gives once and receives once.
2. Nobody draws themselves, a housemate, last year's recipient or anyone else who's excluded.
3. Each legal draw has exactly one number, and in a fresh draw each number is as likely as any other.
4. The count of draws and each pairing's chance are exact.
5. The organizer is warned of every pairing that the exclusions force.
6. "No draw exists" is said only when it's true, and relaxing what's suggested does allow a draw.
7. A slip tells only its own giver's secret, and a draw that's been written is never replaced or left
   half written.
8. The organizer is warned of every gift that another giver could work out from their own slip, and
   those warnings name no other. A redraw can give away more, and always has a warning that says so.
9. No warning or note depends on which draw was picked.
10. Every warning and note is printed before anything is saved, and if one can't be, nothing is.
11. A redraw is legal, no legal draw keeps more of the old gifts, and all that keep as many are
    equally likely.
12. Nothing that the organizer sees of a redraw without opening a file (what's printed, the exit code,
    the files' names and sizes) depends on who drew whom, before or after, or on whose gift changed.
13. Each slip of a redraw says truly whether its giver's recipient has changed, and never names the
    old one. The slip of someone who joined says instead to throw away any earlier one for this year.
14. The record that a redraw starts from is never altered.
15. A slip has all of its recipient's wishes, in the order given, and nobody else's. Its size doesn't
    show whose they are, in a draw or a redraw.
16. Wishes never change the count, a chance, a warning or a draw's number. They aren't printed, and
    aren't in the record.
17. A redraw that was given no draw from last year warns that a pairing could repeat, directly after
    the warning that every redraw has.
18. A redraw's last warning names those who joined, exactly if nobody left and they could legally draw
    among themselves. It goes by the names and the exclusions, and never by the old gifts.
19. If `remember:` is 2 or more, and a year that it reaches has no line at all, one note says how many
    such years there are, and gives the latest.
20. Each remembered year in which a family member gives to two or more different names gets one note,
    with just those givers, in the family's order. All of its lines still count.

## Other rules that a user would notice
- Two people may draw each other.
- A warning never stops the draw.
- Ann could work out Bob's gift if it isn't forced, and there's someone she can draw such that Bob has
  the same recipient in every legal draw where she draws them. Each such giver gets one warning, after
  those of forced pairings. It names no recipient. The warnings, and the names in each, are in the
  order that people are listed.
- Earlier years' pairings aren't secret from the organizer, since those presents have been opened.
- Last year goes by the calendar. If the family skipped a year, an older draw may repeat unless
  `remember:` reaches back to it, and the summary says so.
- Twenty people is the most, and with a legal draw they take under two seconds.
- Draws are numbered from 1, in dictionary order of their recipients, with people in the order that
  they're listed. So reordering the people renumbers the draws.
- A person is listed once, so that two people who share a name aren't taken for one. Someone who has
  two homes needs `never:` lines for the second.
- A name can't start with a dot, or have a control character or any of `# , : / \ < >`. A family
  member's has at most 251 bytes as it's listed, so that it can name their slip's file.
- `Kid # 1` is Kid and a comment, and gets no note.
- Of the signs that look like an apostrophe, only ' and ’ match.
- A line ends with LF or CR LF. Any other line or page break in the middle of one is refused, so that
  a comment can't hide the exclusion that seems to be on the next line.
- An unknown name in a `never:` line is an error. In a remembered draw it only gets a note, since that
  person may have left.
- A `never:` line or an earlier draw of any year is refused if it has the same person on both sides.
- In each remembered year, a family member who receives but doesn't give gets a note, and so does one
  who gives but doesn't receive. A line counts even if the name at its other end is unknown.
- A year that the family skipped, or that came before its first draw, counts as missing too. A year
  with any line doesn't, even if neither of its names is in the family.
- The note of missing years follows the notes of names and missing gifts. Those of givers who gave more
  than once come last, with the oldest year first.
- A name with the word `and` between spaces, or any of `& ; ， 、`, is one person, since a couple may
  take part as one. A family member who has such a name gets a note.
- A wish's control characters are the same as a name's, so they include a tab and the marks that change
  the direction of text. An unusual line break in the middle of a `wish:` line gets that error too.
  Tabs around a wish count as spaces. A wish of only spaces and invisible characters is refused as
  empty, even if some of them are tabs or those marks.
- A wish whose name is missing or has a forbidden sign gets the same error as a `never:` line. A `#` in
  that name starts no comment, so the error is that the name isn't in the family.
- A wish that's given twice is on the slip twice.
- The spaces that hide the length of the wishes go at the end of a slip's last line, where they can't
  push anything out of sight.
- A year has four digits, and a draw that's supplied has to be from before this one's.
- Advice offers each exclusion that's enough alone, and each remembered year that's enough as a whole.
  If no one exclusion is enough, it also offers a set. It would rather give up older draws than newer
  ones, then `never:` lines, and households last.
- Advice counts only forced pairings as lost secrets, and not the gifts that a slip would give away.
- `draw` refuses a folder that exists, even an empty one, and doesn't make the folders above it. It
  never prints the draw's number.
- `redraw` treats its folder as `draw` does, and has no `--number`.
- A redraw's old record is checked after the family's files, and before any note or advice. If it
  isn't a whole draw, the error is the same whatever is wrong, and gives no line, since that could
  point to a person. A gift that's typed twice counts as giving twice. A line that can't be understood
  is reported first.
- The old record may have any number of people, even if none of them is still in the family.
- Those who left are printed in the order of the record's givers, and aren't sorted.
- With no legal draw, `redraw` gives the notes and the advice, and none of its warnings, since
  nothing is redrawn.
- The redraw's usual warning speaks only of those who left or have a new recipient. README.md
  explains what others may work out.
- Someone whose recipient left is told that theirs changed.
- Control characters in a file's or a folder's name are printed as escapes, such as `\x1b`. A tab is
  left as it is, as in an error about a line.
- A percentage is shown as 0.0% or 100.0% only if that's exact.
