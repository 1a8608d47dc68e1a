# giftdraw

giftdraw draws names for a family's gift exchange of 2 to 20 people. Nobody draws a housemate or last
year's recipient, and every legal draw is equally likely. Each giver gets a private slip, so the
organizer can take part too. It warns you when the rules give a secret away, and if they leave no draw,
it says which one to relax.

## Drawing names

Build the program with `stet build`, which writes tmp/main. Then describe the family in a file, and draw:

```console
$ cat examples/family.txt
year: 2027

household: Ann, Bob, Cy, Dee
household: Eve, Gus, Hal, Ida

wish: Ann: a warm scarf
wish: Ann: Dune #2, in paperback
$ tmp/main draw examples/family.txt --out tmp/2027
8 people in 2027: Ann, Bob, Cy, Dee, Eve, Gus, Hal and Ida.
No draw from last year was given.
There are 576 legal draws.

Wrote 8 slips in tmp/2027/slips. Pass each one on unread.
Keep tmp/2027/record.txt unread too, and add it to the files next year.
```

The folder has to be new, and only you can open it. If Ida drew Ann, her slip says this:

    Gift exchange 2027

    Ida, you are giving a present to Ann.
    Ann would like: a warm scarf
    Ann would like: Dune #2, in paperback

    Keep it a secret!

A family's file can have these lines. A `#` followed by a space starts a comment, except in a wish.

| Line | Meaning |
|-|-|
| `year: 2027` | This is the year of the draw. It's required. |
| `household: Ann, Bob` | These people may not draw one another. |
| `people: Gus, Hal` | These people have no housemate in the draw. |
| `never: Gus -> Ann` | Gus may not draw Ann, though she may draw him. |
| `2026: Ann -> Cy` | Ann gave to Cy in 2026. |
| `remember: 2` | No pairing from the last 2 years may repeat. The default is 1. |
| `wish: Ann: a warm scarf` | Whoever draws Ann is told that she'd like a warm scarf. |

To look before you draw, `check` counts the legal draws, and `chances` prints each pairing's exact
chance. Every command takes several files and reads them as one. The exit code is 0 for success, even
with warnings, 1 if there's no legal draw, 2 for wrong input, and 3 if something couldn't be written.

The record has the draw's number, so `draw --number N` can make a lost slip again. **That gives the same
draw only from the same files in the same order.**

## The next year

Change the `year:` line, and name the record after the family's file. **Last year's wishes stay on the
slips until you remove them.** examples/next-year.txt has both edits.

```console
$ tmp/main draw examples/next-year.txt tmp/2027/record.txt --out tmp/2028
8 people in 2028: Ann, Bob, Cy, Dee, Eve, Gus, Hal and Ida.
Nobody may repeat a pairing from 2027.
There are 81 legal draws.

Wrote 8 slips in tmp/2028/slips. Pass each one on unread.
Keep tmp/2028/record.txt unread too, and add it to the files next year.
```

A pairing can repeat if it's missing from the files, and a record has just one year, so name each year's
record that `remember:` reaches. Leave out trials and replaced draws, since every line counts. You get a
note if a remembered draw has an unknown name, or a member who only gives, only receives, or gives to
two people. With `remember: 2` or more, you also get one if a whole year is missing.

Someone who is in none of a year's lines may be new, and gets no note. So nothing shows that both lines
are missing for two people who drew each other, or all those of a longer circle. Nor does anything show
that two recipients were swapped, or a mistake in a year that's too old to count.

## When someone drops out or joins

Once the slips are out, `redraw` mends the draw and changes as few gifts as it can. Edit the family's
file to say who's in it now, and remove the wishes of anyone who left. Name all the files that you drew
with, and give this year's record to `--from`:

```console
$ cat examples/changed.txt
year: 2028

household: Ann, Bob, Cy, Dee
household: Eve, Gus, Hal  # Ida has dropped out.
people: Jo
$ tmp/main redraw examples/changed.txt tmp/2027/record.txt --from tmp/2028/record.txt --out tmp/2028-again
note: Ida is in an earlier draw but not in the family. If that's a misspelling, a pairing could repeat.
8 people in 2028: Ann, Bob, Cy, Dee, Eve, Gus, Hal and Jo.
Nobody may repeat a pairing from 2027.
There are 121 legal draws.
Left: Ida.
Joined: Jo.
warning: a redraw changes few gifts, so someone who left or has a new recipient may work out another's gift.

Wrote 8 slips in tmp/2028-again/slips. Pass each one on unread.
Keep tmp/2028-again/record.txt unread too, and use it from now on in place of tmp/2028/record.txt.
```

Check who left and who joined, since a misspelled name shows up as both. Then give everyone their new
slip, which says whether it has changed. A redraw has these limits:

- **It's less secret than a fresh draw.** If Ann had Gus, Gus had Bob, and Gus leaves, then Ann most
  likely gets Bob, and she and Gus can each guess another's gift. If Ann's new recipient has just joined,
  she can guess that they have her old one. Where the exclusions are tight, anyone who knows them may work
  out more, including you. The other warnings count only what a fresh draw would give away.
- **Several who join may draw only one another.** You're warned if nobody left and they could legally
  draw among themselves. If anyone left, it can still happen, and there's no warning.
- **It needs last year's record too,** since this year's doesn't say what was excluded. Without it, a
  pairing could repeat, and you're warned of that.
- **`--from` has to be the latest record, and nothing checks that it is.** With an older one, a slip can
  wrongly say that it's the same. "Same" goes by the recipient alone, even if the wishes are new.
- **A record that's typed by hand has to be a whole draw,** in lines such as `2028: Ann -> Eve`. If it
  isn't, the error doesn't say where, since that could give a gift away. Those who left are printed in
  the order of its lines, so have the typist go down the list of people, and not from giver to recipient.

A fresh `draw` gives away nothing of the old one, but it changes most gifts.

## What's proved

These hold for any files that are accepted, in a run that doesn't crash.

- **The files.** Every line is read. The exclusions are just those of the households, the `never:` lines
  and the remembered pairings of two members. No name can mean two people.
- **The draw.** Everyone gives once and receives once, nobody has themselves, and no exclusion is broken.
- **The numbers.** Each legal draw has exactly one number, and a random draw is one choice among them all.
  The count and each pairing's chance are exact.
- **The warnings.** You're warned of just the forced pairings, and then of just the gifts that another
  giver could work out from their own slip in a fresh draw.
- **The notes.** Each unknown name in a remembered draw gets a note. Those of a missing gift, of giving to
  two people and of missing years are given exactly when they apply, for the right people and years.
- **No warning is lost.** Every note and warning is printed before a draw is picked. If one can't be, the
  run fails and saves nothing.
- **The advice.** A family with no draw always gets an option, including every exclusion that's enough to
  drop alone. Each leaves a draw and has exact counts, and those that force the fewest pairings come first.
- **The slips.** Each names its giver's recipient, has just that person's wishes in order, and names nobody
  else unless a wish does. Neither its file's name nor its size depends on who drew whom.
- **The record.** It has the draw's number and each gift, and no wish.
- **The redraw.** It starts only from a whole draw for this year. It's one choice among all the legal
  draws that keep the most old gifts, and the search for those always ends. Each slip says truly whether
  its recipient differs from the one in `--from`, or tells a newcomer to throw away any earlier slip.
- **A redraw's warnings.** A redraw that goes ahead warns that it's less secret. It then warns of a missing
  last year, and then of the newcomers, exactly when the limits above say. No other warning follows.
- **The save.** A `draw` or `redraw` that exits with 0 has saved one folder, with a file for each slip and
  for the record, and nothing else writes a file.

The proofs trust the system's random source to be even, and the file library's report that a save worked.

## What's only tested

Draws, redraws, warnings, chances and advice are compared with a model that tries every order, for
generated families of up to 6. Files and records are generated for up to 20. Only tests cover these:

- How a line is split into its keyword, names or wish, which spellings match, and which names look like
  several people.
- That correct files are accepted and wrong ones refused, and which exit code each failure gets.
- The wording and layout of what's printed, including the names and numbers in the summary, notes,
  warnings and advice, and that a year's or a giver's message isn't repeated.
- Picking out the newcomers by name, to ask whether they could draw among themselves.
- That advice offers whole years and points to the right lines, and that the exclusions which it drops
  together as a last resort are all needed. A smaller set may exist.
- That the saved files hold the proved text, and that a record reads back as next year's exclusions.
- That what's printed, the exit code and the record's size don't depend on who drew whom, or on the wishes.
- That through any series of redraws, someone who does as their slips say is left with one recipient.
- That the folder is private, is saved whole or not at all, and never replaces or alters another.

`stet prove` runs the proofs, and `stet test --scripts` runs the tests, including the examples above.
NOTES.md has the finer rules.
