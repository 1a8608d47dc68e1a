# Notes

## Rules that must always hold
1. Everyone gives once and receives once, and nobody draws themselves, a housemate, last year's
   recipient or anyone else who's excluded.
2. Each legal draw has exactly one number, and in a fresh draw each number is as likely as any other.
3. The count of draws and each pairing's chance are exact.
4. "No draw exists" is said only when it's true, and relaxing what's suggested does allow a draw.
5. A redraw is legal, no legal draw keeps more of the old gifts, and all that keep as many are
   equally likely.
6. A slip tells only its own giver's secret. It has all of its recipient's wishes, in the order given,
   and nobody else's.
7. Each slip of a redraw says truly whether its giver's recipient has changed, and never names the
   old one. The slip of someone who joined says instead to throw away any earlier one for this year.
8. Nothing that the organizer sees without opening a file (what's printed, the exit code, the files'
   names and sizes) depends on who drew whom, in this draw or the one that it mends, or on whose gift
   changed.
9. Wishes never change the count, a chance, a warning or a draw's number. They aren't printed, and
   aren't in the record.
10. A draw is never left half written, and once written it's never replaced or altered, even by a
    redraw that starts from it.
11. The organizer is warned of every pairing that the exclusions force, and of every gift that another
    giver could work out from their own slip. Those warnings name no other.
12. A redraw always warns that it can give away more. Directly after that, it warns that a pairing
    could repeat if it was given no draw from last year. Its last warning names those who joined,
    exactly if nobody left and they could legally draw among themselves.
13. If `remember:` is 2 or more, and a year that it reaches has no line at all, one note says how many
    such years there are, and gives the latest.
14. Each remembered year in which a family member gives to two or more different names gets one note,
    with just those givers, in the family's order. All of its lines still count.
15. Every warning and note is printed before anything is saved, and if one can't be, nothing is.

## Other rules that a user would notice

### Lines and names
- A file is UTF-8, and a line ends with LF or CR LF. Any other line or page break in the middle of one
  is refused, so that a comment can't hide the exclusion that seems to be on the next line.
- After other text, a `#` needs a space next, so that a name such as `Kid #1` is refused and not cut
  short. `Kid # 1` is Kid and a comment.
- A year has four digits, and a draw that's supplied has to be from before this one's.
- A person is listed once, so that two people who share a name aren't taken for one. Someone who has
  two homes needs `never:` lines for the second.
- A name can't start with a dot, or have a control character or any of `# , : / \ < >`. A family
  member's has at most 251 bytes as it's listed, so that it can name their slip's file.
- Names match whatever their case, except that Turkish İ and ı don't match i and I. Invisible
  characters and extra spaces don't make a different name. Of the apostrophes, only ' and ’ match.
- A member's name that has the word `and` between spaces, in any case, or any of `& ; ， 、`, is one
  person, since a couple may take part as one, and gets a note. `Ann + Bob` and `Ann und Bob` get none.
- An unknown name in a `never:` or `wish:` line is an error. So is the same person on both sides of a
  `->`, in any year.
- Files that are refused get only the error, and no notes.

### Wishes
- A wish's name ends at the second colon, and the wish is all the rest of the line. The name follows the
  same rules as a `never:` line's, except that a `#` in it starts no comment.
- A wish can't have a control character. As in a name, those include a tab, an unusual line break and
  the marks that change the direction of text. Tabs around a wish count as spaces, and a wish of only
  spaces and invisible characters is refused as empty, even if some of them are tabs or those marks.
- A wish that's given twice is on the slip twice.
- The spaces that hide the length of the wishes go at the end of a slip's last line, where they can't
  push anything out of sight.

### History and its notes
- Last year goes by the calendar. If the family skipped a year, an older draw may repeat unless
  `remember:` reaches back to it, and the summary says so.
- A year that the family skipped, or that came before its first draw, counts as missing. A year with
  any line doesn't, even if neither of its names is in the family.
- A line counts as a member's giving or receiving even if the name at its other end is unknown. A line
  that was removed on purpose, as advice may suggest, gets a note like any other that's missing.
- The same gift on two lines, in any spelling that matches, isn't giving twice.
- Earlier years' pairings aren't secret from the organizer. `chances` and advice show them, and a
  warning can let them be worked out.
- The note of missing years follows the notes of names and missing gifts. Those of givers who gave more
  than once come last, with the oldest year first.

### Draws, warnings and advice
- Two people may draw each other.
- Draws are numbered from 1, in dictionary order of their recipients, with people in the order that
  they're listed. So reordering the people renumbers the draws.
- Twenty people who have a legal draw take under two seconds. Advice on hundreds of exclusions takes a
  second or two for sixteen, and about half a minute for twenty.
- Ann could work out Bob's gift if it isn't forced, and there's someone she can draw such that Bob has
  the same recipient in every legal draw where she draws them. Each such giver gets one warning, which
  names no recipient. The warnings, and the names in each, are in the order that people are listed.
- Advice offers each exclusion that's enough alone, and each remembered year that's enough as a whole.
  If no one exclusion is enough, it also offers a set. It would rather give up older draws than newer
  ones, then `never:` lines, and households last.
- Each edit in the advice has the file and line of every copy that has to go. Its count of lost secrets
  has only forced pairings, and not the gifts that a slip would give away.
- `--out` is refused if the folder exists, even empty, and the folders above it aren't made. The draw's
  number is never printed.

### Redraws
- The old record is checked after the family's files, and before any note or advice. It may have only
  this year's gifts, comments and blank lines. A line that can't be understood is reported first. A gift
  that's typed twice counts as giving twice.
- The old record may have any number of people, even if none of them is still in the family.
- With no legal draw, `redraw` gives the notes and the advice, and none of its warnings, since
  nothing is redrawn.
- The newcomers' warning asks only whether they could draw among themselves, so it's given even when
  the others can't draw without them, or an old gift has since been excluded.
- `redraw` has no `--number`. Its record has an ordinary one, so `draw --number N` gives the same gifts.
- Someone whose recipient left is told that theirs changed.

### What's printed
- Control characters in a file's or a folder's name are printed as escapes, such as `\x1b`. A tab is
  left as it is, as in an error about a line.
- A chance is a fraction in lowest terms, and a percentage to the nearest tenth. That's `<0.1%` or
  `>99.9%` where 0.0% or 100.0% wouldn't be exact.
- Notes and warnings go to standard error. A closed pipe, as with `| head`, ends the command with 141.
  If `draw` or `redraw` loses only its last lines of output, the draw has been saved.
