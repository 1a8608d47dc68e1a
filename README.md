# giftdraw

Draws names for a family's gift exchange, for 2 to 20 people. It counts every legal draw, picks one
evenly, and writes a private slip for each giver, with their recipient's wishes. It warns when the
exclusions force a pairing, or could let a giver work out another's gift from their own slip. It says
which exclusion to relax if there's no draw at all. If someone drops out or joins later, it mends the
draw and changes as few gifts as it can.

## Running it

Build it with `stet build`, which writes tmp/main. Then try it on the family in examples/:

    tmp/main check examples/family.txt
    tmp/main chances examples/family.txt
    tmp/main draw examples/family.txt --out tmp/2027

- `check` counts the legal draws. If there are none, it lists edits that would allow one, with those
  that give away the fewest secrets first. Each edit has the file and line of every copy that has to
  go. The other commands begin by doing the same.
- `chances` prints each pairing's chance, as an exact fraction.
- `draw` makes a new folder that only you can open. Pass on each file in its slips/ unread. Its
  record.txt has the whole draw and its number, and `--number N` writes that same draw again from the
  same files.
- `redraw` mends a draw whose slips are out, as described below.

Each command takes several files, and reads them as one. So next year, change the `year:` line and
name record.txt after the family's file. The organizer needn't open it, but `chances` and advice show
earlier pairings, and a warning can let them be worked out.

The exit code is 0 for success, even with warnings, 1 if there's no legal draw, 2 for wrong input, and
3 if something couldn't be written. Warnings go to standard error, and if they can't, nothing is drawn.
A closed pipe, as with `| head`, ends the command with 141. If `draw` or `redraw` loses only its last
lines of output, the draw has been saved, so look for the folder before you draw again.

## Wishes

Put each gift idea on a line of its own, in any of the family's files:

    wish: Ann: a warm scarf
    wish: Ann: Dune #2, in paperback

In a draw or a redraw, whoever draws Ann gets her wishes in that order:

    Bob, you are giving a present to Ann.
    Ann would like: a warm scarf
    Ann would like: Dune #2, in paperback

The name ends at the second colon, and the wish is all the rest of the line, which has no comment. A
wish is refused if it has nothing but spaces and invisible characters, has a control character or is for
someone who isn't in the family. So when someone drops out, remove their wishes too.

Wishes aren't printed, aren't in the record, and have no effect on the draw. Slips are padded with
spaces to fit the longest list, so their sizes don't show who has it. A redraw's "same" or "changed"
goes by the recipient alone, even if the wishes are new.

## When someone drops out or joins

Edit the family's file to say who's in it now, and what's excluded. Then name all the files that you
drew with, including last year's record, and give this year's record to `--from`:

    tmp/main redraw family.txt 2026/record.txt --from 2027/record.txt --out 2027-again

This year's record doesn't say what was excluded, so without last year's a redraw could repeat a
pairing. It warns you if it was given no draw from last year.

Of all the legal draws, `redraw` takes those in which the most givers keep their recipient, and picks
one evenly. It prints who left and who joined. Check those names before you pass anything on, since a
misspelled one shows up as both.

Everyone gets a new slip, or you could tell whose gift changed. Those who were in the old record are
told whether theirs is the same or has changed. Those who joined are told to throw away any earlier slip
for this year, since they may have dropped out and come back. From then on, use the new record in place
of the old one, which is left as it was. Its number is an ordinary one, so `draw --number N` gives the
same gifts.

The old record can come from `draw` or `redraw`, or be typed by hand in lines such as
`2027: Ann -> Cy`. It has to be a whole draw: only this year's gifts, comments and blank lines, with
everyone in it giving once and receiving once. If it isn't, the error doesn't say who or which line,
since that could give a gift away. Those who left are printed in the order of its lines, so if someone
types it for you, have them go down the list of people, and not from each giver to their recipient.

**A redraw is less secret than a fresh draw,** and always warns of that. If Ann had Gus, Gus had Bob,
and Gus leaves, then Ann most likely gets Bob. So Gus can guess that whoever had him now has Bob, and
Ann that Gus had Bob. Likewise, if Ann's new recipient is Hal, who has just joined, she can guess that
Hal has her old one. Where the exclusions are tight, anyone who knows them may work out more, including
you and those whose slips are the same. The warnings of forced pairings and of slips count only what a
fresh draw would give away.

If several people join and nothing else changes, they draw only one another unless that's excluded, and
anyone can work that out. So if nobody left, and those who joined could legally draw among themselves,
the last warning names them. You get it even if an old gift has since been excluded, so that it says
nothing of the old draw. **It isn't printed if anyone left,** though those who joined may still draw only
one another.

A fresh `draw` avoids all this, since it owes nothing to the old one, but changes most gifts.

## The family's file

| Line | Meaning |
|-|-|
| `year: 2027` | The year of this draw. It's required. |
| `household: Ann, Bob` | People who may not draw one another. |
| `people: Gus, Hal` | People who have no housemate in the draw. |
| `never: Gus -> Ann` | Gus may not draw Ann, though she may draw him. |
| `2026: Ann -> Cy` | Ann gave to Cy in 2026. |
| `remember: 2` | No pairing from the last 2 years may repeat. The default is 1. |
| `wish: Ann: a warm scarf` | Whoever draws Ann is told that she'd like a warm scarf. |

The file is UTF-8, and `#` starts a comment, except on a `wish:` line. After other text it needs a
space next, so that a name such as `Kid #1` is refused and not cut short. Names match whatever their
case, except that Turkish İ and ı don't match i and I. Invisible characters and extra spaces don't make
a different name, and the apostrophes ' and ’ match. A pairing with the same person on both sides of
its `->` is refused.

Some slips of the hand get a note on standard error, and the command goes on:

- A name in a remembered draw isn't in the family.
- In a remembered year, a family member receives but doesn't give, or gives but doesn't receive. A
  line with an unknown name at its other end still counts. Someone in none of that year's lines gets
  no note, since they may be new. So nothing shows that both lines are missing for two people who drew
  each other, or all those of a longer circle. Nor does anything show that two recipients were
  swapped, or a mistake in a year that's too old to count. A line that you removed on purpose, as the
  advice may suggest, gets these notes too.
- A family member's name has the word `and` between spaces, in any case, or any of `& ; ， 、`. It
  counts as one person, since a couple may take part as one, and gets the note even if you meant that.
  Names that are joined in another way, as in `Ann + Bob`, `Ann und Bob` or `Ann Bob`, get none.
- `remember:` is 2 or more, and a year that it reaches has no line at all. One note says how many such
  years there are, and gives the latest. A record has just one year, so name each year's record.
- In a remembered year, a family member gives to two or more different names, in the family or not.
  That happens if `*/record.txt` takes in a trial or a replaced draw. Every line still counts, so leave
  that record out. The same gift twice gets no note, in any spelling that matches.

Files that are refused get only the error, and no notes.

Sixteen people take under a second to count or draw, and a second or two to get advice on hundreds of
exclusions. Each further person doubles that: twenty take about half a second to check, draw or
redraw, and about half a minute for such advice.

## What's proved

These hold for any files that are accepted, in a run that doesn't crash. The proofs share four gaps:

- Splitting one line into its keyword, names or wish is only tested. So are which spellings match, and
  that correct files are accepted.
- The words of the summary, warnings, notes and advice are only tested, including the names and numbers
  in them.
- The text of the slips and the record is proved. That the saved files hold that text is only tested.
- That a random choice is even is up to the system's random source.

Within those limits:

- **The files.** Every line of every file is read. Each household, `never:` line and remembered
  pairing of two family members becomes an exclusion for just the people that it names, and nothing
  else does. The years that count are last year and those that `remember:` reaches. No name can mean
  two people.
- **The wishes.** Every wish belongs to a family member, who has just those that name them, in the
  order of the files and their lines. A wish adds no person and no exclusion.
- **The draw.** Slips are made only from a draw in which everyone gives once and receives once,
  nobody has themselves, and no exclusion is broken.
- **The numbers.** Each legal draw has exactly one number, and each number has a legal draw. A random
  draw makes one choice among all those numbers.
- **The chances.** The count of legal draws is exact. The table has a row for each pairing, with its
  two names, its exact chance in lowest terms, and that as a percentage to the nearest tenth, or
  `<0.1%` or `>99.9%`. The layout and the marks "excluded" and "forced" are only tested.
- **The warnings.** You're warned of just the pairings that the exclusions force, and then of just the
  gifts that another giver could work out from their own slip in a fresh draw. Neither covers what a
  redraw gives away by keeping the old gifts. That each such giver gets one line, in order, is only
  tested.
- **The notes.** Each unknown name in a remembered draw gets a note. A missing gift gets one exactly
  when a family member only gives or only receives in a remembered year, so a whole circle of gifts
  can be missing without one. Each name that was found to look like several gets a note. Finding those
  is only tested.
- **The notes on history.** The note of missing years is given once, exactly when `remember:` is 2 or
  more and reaches a year with no line. Its count and its latest year are exact. A remembered year gets
  the note of giving more than once exactly when a family member gives to two different names in it, and
  that note has just those givers, in order. That each year gets only one is only tested.
- **A redraw's warnings.** A redraw that goes ahead warns that a pairing could repeat exactly when it
  was given no line from last year, directly after the warning that it's less secret. It ends with the
  warning about those who joined exactly when nobody left and they could legally draw among themselves.
  Picking them out of the family by their names, to ask that, is only tested.
- **No warning is lost.** Every warning and note goes to standard error before a draw is picked or a
  command succeeds. If one can't be written, the run fails and saves nothing.
- **The advice.** A family with no draw always gets at least one option, including every exclusion
  that would be enough to drop alone. Each option leaves a draw, and its counts of draws and of forced
  pairings are exact. Gifts that a slip would give away aren't counted. Options that force the fewest
  pairings come first, and then those that give up the least important exclusions. Turning an option
  into edits, with their line numbers, is only tested.
- **The slips and the record.** Each slip is filed under its giver's name, and names their recipient.
  Directly below, it has all of that person's wishes in order, and nobody else's. It names no third
  person, unless a wish does. Its file's name fits in 255 bytes, and neither that name nor its size
  depends on the recipient, whatever their wishes. The record has the draw's number and a line for each
  gift, under this year, and no wish. That those lines read back as next year's exclusions is only
  tested.
- **The old record.** If its lines are understood, it's accepted exactly when it's a whole draw for
  this year. Each family member's old gift is the one on their line. Who left and who joined go by its
  givers alone.
- **The redraw.** It's legal, and no legal draw keeps more of the old gifts. It's one choice among all
  the draws that keep as many, each counted once, and the search for those always ends. The warning
  that a redraw is less secret, and any after it, come before that choice. The new record has the
  draw's ordinary number.
- **A redraw's slips.** Each says truly whether its giver's recipient differs from the one in the
  record given to `--from`, and a newcomer's says to throw away any earlier slip for this year. That
  record has to be the latest, and nothing checks that it is. A slip has just the new recipient's
  wishes, and outside them it names only the giver and that recipient. Neither its file's name nor its
  size depends on the old recipient, the new one, or whether they differ.
- **The save.** A `draw` or `redraw` that exits with 0 has saved one folder, at `--out`, with a file
  for each slip and for the record. It doesn't say so any sooner, and no other command writes a file.
  The proof trusts the file library's report that the save worked.

## What's only tested

Generated families cover the parts named above. Files and records are read for up to 20 people. Whole
draws, redraws, warnings, printed chances and followed advice are compared with a model that tries
every order, for up to 6. Fixed cases go up to 20. These are only tested too:

- That wrong files are refused, the wording of the errors, and which exit code each failure gets.
- That control characters in a file's or a folder's name are escaped.
- That wishes aren't printed, and that taking them out of the files changes nothing that's printed,
  and nothing in the record of a numbered draw.
- That advice offers whole years, and that exclusions which are dropped together as a last resort are
  all needed. A smaller set may exist.
- That neither what `draw` prints nor the record's size depends on which draw was picked.
- That what `redraw` prints, its exit code and its record's size don't depend on who drew whom, before
  or after, and that the old record is left as it was.
- That whoever comes and goes, someone who does as their slips say is left with one recipient, so
  long as each redraw starts from the latest record.
- That the folder is private, is saved whole or not at all, and never replaces another.

Overflow and indexes are checked as the program runs, wherever they aren't proved safe.
