# giftdraw

Draws names for a family's gift exchange, for 2 to 20 people. It counts every legal draw, picks one
evenly, and writes a private slip for each giver. It warns when the exclusions force a pairing, since
that gift couldn't be secret, and says which exclusion to relax if there's no draw at all.

## Running it

Build it with `stet build`, which writes tmp/main. Then try it on the family in examples/:

    tmp/main check examples/family.txt
    tmp/main chances examples/family.txt
    tmp/main draw examples/family.txt --out tmp/2027

- `check` counts the legal draws. If there are none, it lists edits that would allow one, with those
  that give away the fewest secrets first. The other two commands begin by doing the same.
- `chances` prints each pairing's chance, as an exact fraction.
- `draw` makes a new folder that only you can open. Pass on each file in its slips/ unread. Its
  record.txt has the whole draw and its number, and `--number N` writes that same draw again from the
  same files.

Each command takes several files, and reads them as one. So next year, change the `year:` line and
name record.txt after the family's file. The organizer never has to see who drew whom.

The exit code is 0 for success, even with warnings, 1 if there's no legal draw, 2 for wrong input, and
3 if something couldn't be written. Warnings go to standard error.

## The family's file

| Line | Meaning |
|-|-|
| `year: 2027` | The year of this draw. It's required. |
| `household: Ann, Bob` | People who may not draw one another. |
| `people: Gus, Hal` | People who have no housemate in the draw. |
| `never: Gus -> Ann` | Gus may not draw Ann, though she may draw him. |
| `2026: Ann -> Cy` | Ann gave to Cy in 2026. |
| `remember: 2` | No pairing from the last 2 years may repeat. The default is 1. |

The file is UTF-8, and `#` starts a comment. Names match whatever their case.

Sixteen people take under a second. Each further person doubles that: twenty take a quarter of a
second to count, and up to half a minute to get advice on hundreds of exclusions.

## What's proved

These hold for any list of exclusions, in a run that doesn't crash.

- Slips are made only from a draw in which everyone gives once and receives once, nobody has
  themselves, and no exclusion is broken.
- Each legal draw has exactly one number, and each number has a legal draw. A random draw makes one
  choice among all those numbers. That the choice is even is up to the system's random source.
- The count of legal draws is exact, and so is the count of those that each pairing is in. Turning
  them into fractions and percentages is only tested.
- Before any slip is saved, a warning is given for each forced pairing, and for no other.
- The search for advice finds every exclusion that would be enough to drop alone. Dropping what it
  suggests always leaves a draw, and just as many as it says.

## What's only tested

- Reading the files into people and exclusions, including which years count.
- The wording of the reports, the warnings, the slips and the record.
- That there's always some advice, and that exclusions which are dropped together as a last resort are
  all needed. A smaller set may exist.
- That the folder is private, is saved whole or not at all, and never replaces another, and that its
  files' sizes give nothing away.

Overflow and indexes are checked as the program runs, wherever they aren't proved safe.
