# Notes

## Open questions
- **Should a forced pairing stop the draw?** The spec asks for a warning, so `draw` warns and goes on.
- **Is a secret given away if someone can work it out from their own slip?** With three people, each
  slip settles the whole draw, and with two couples it settles the partner's gift. The spec speaks
  only of pairings that the exclusions force, so only those get a warning.
- **Are earlier draws still secret from the organizer?** `chances` marks their pairings as excluded,
  and advice quotes them. Hiding them would mean leaving out chances and advice that the spec asks for.
- **Should a doubtful earlier draw stop this one?** An unknown name, even `O’Neil` for `O'Neil`, gets a
  note, and its pairing may repeat. A year that leaves out a giver, or has `Ann -> Ann`, gets no note.
  Refusing them would catch slips of the hand, but people do join and leave.
- **Should a name that looks like several be refused?** Only `,` separates names, so `Ann and Bob` and
  `李雷，韩梅梅` are each one person. So is `Kid # 1, Kid # 2`, which reads as Kid and a comment. Only
  the summary's count and list of people show it.
- **What is "last year" if the family skipped a year?** It goes by the calendar, so an older draw
  may repeat unless `remember:` reaches back to it. The summary says so whenever that happens.
- **How many is "about sixteen"?** Up to 20 are accepted. That's the most whose draws can always be
  numbered in 64 bits.

## Rules that must always hold
1. Everyone gives once and receives once.
2. Nobody draws themselves, a housemate, last year's recipient or anyone else who's excluded.
3. Each legal draw has exactly one number, and each number is as likely as any other.
4. The count of draws and each pairing's chance are exact.
5. The organizer is warned of every pairing that the exclusions force.
6. "No draw exists" is said only when it's true, and relaxing what's suggested does allow a draw.
7. A slip tells only its own giver's secret, and a draw that's been written is never replaced or left
   half written.

## Other rules that a user would notice
- Two people may draw each other.
- Draws are numbered from 1, in dictionary order of their recipients, with people in the order that
  they're listed. So reordering the people renumbers the draws.
- A person is listed once, so that two people who share a name aren't taken for one. Someone who has
  two homes needs `never:` lines for the second.
- A name can't start with a dot, or have a control character or any of `# , : / \ < >`. One that's too
  long for a file's name passes `check`, and `draw` then fails and saves nothing.
- A line ends with LF or CR LF. Any other line or page break in the middle of one is refused, so that
  a comment can't hide the exclusion that seems to be on the next line.
- An unknown name in a `never:` line is an error. In a remembered draw it only gets a note, since that
  person may have left.
- A year has four digits, and a draw that's supplied has to be from before this one's.
- Advice offers each exclusion that's enough alone, and each remembered year that's enough as a whole.
  If no one exclusion is enough, it also offers a set. It would rather give up older draws than newer
  ones, then `never:` lines, and households last.
- `draw` refuses a folder that exists, even an empty one, and doesn't make the folders above it. It
  never prints the draw's number.
- A percentage is shown as 0.0% or 100.0% only if that's exact.
