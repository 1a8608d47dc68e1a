# Reviews

## 2027-01-07, after wishes were added

**No bug was found.** All of this was tried on the built program.

- 2,000 random families of 2 to 7, against a separate model that tries every order: counts, chances,
  warnings, numbered draws, redraws, wishes, the slips' text and sizes, and following each option of the
  advice. The choices in 600 redraws of one family were even.
- Odd wishes (emoji, links, invisible and control characters, text that looks like another kind of
  line), and odd names through a draw, a redraw and the next year.
- Byte-order marks, other encodings, a file given twice, a record cut short, `--out` through a link,
  closed or full output, a failed write, eight draws at once, and kills at 41 different moments. Each
  draw was saved whole or not at all.
- Advice for a family with 30 or 40 remembered years took 1 s for sixteen people, and up to 36 s for
  twenty, much as README.md says.

### For the owner to decide

These are within the rules as they're written, but could hurt someone. The worst are first.

1. **Should a redraw say so when newcomers have to draw among themselves?** README.md gives the case of
   two, but three are no safer. Add `people: Xi, Yo, Zed` and change nothing else: they always draw one
   another, so each can work out the other two's gifts. Add `never: Xi -> Yo` too, and all 30 redraws
   gave Xi -> Zed, Zed -> Yo and Yo -> Xi, which anyone can work out. There's only the warning that
   every redraw has.
2. **Should a record show which draw it replaces?** After one redraw, a second from the *first* record
   is accepted. Its slips say "the same as on your last slip" by that first record, so someone whom the
   first redraw changed can be told that wrongly. Next year, the replaced record is accepted too, with
   no note, and a gift that the redraw made can repeat.
3. **Should a record with a whole circle missing be noticed?** Among six people, leave out
   `2027: Ann -> Bob` and `2027: Bob -> Ann`. In 2028 there's no note, and Ann has Bob again 3 times in
   19. In a redraw, those who are missing count as having joined, so they may get a new recipient on a
   slip that doesn't say to throw the last one away. Only the "Joined:" line shows it.
4. **Should advice count what a slip gives away?** For `household: Ann, Bob` and `people: Cy`, its one
   option says "no pairing is forced". Once it's followed, everyone can work out the whole draw, and
   only then is that warned of.
5. **Should these lines get a note?** `household: Kid # 1, Kid # 2` is one person, Kid, and
   `household: Gus + Hal` is one too. A child or a partner is left out, and only the summary shows it.
6. **Should ‘ match an apostrophe?** `2026: O‘Neil -> Ann` gets a note, but O'Neil may draw Ann again.
7. **Should a redraw's slip point out new wishes?** It says "This is the same as on your last slip"
   below them, so a giver who looks only for that line would miss them.

## 2027-01-07, a second look

**No bug was found.** This one tried what the review above didn't, again on the built program.

- 200 families of 8 to 14, each for ten years, with people coming and going, several files, and each
  year's record passed on. A separate model agreed with the counts, chances, forced pairings and slips
  of 1,499 draws and 1,974 redraws, and that each redraw kept the most gifts. It agreed with the warnings
  about slips too, in the 1,026 that were small enough to list. Following 1,888 options of the advice,
  by their files and line numbers alone, gave what each one promised.
- About 24,000 different characters, at the start, middle and end of a name, through a draw, a redraw
  and the next year. Each name was refused at once or came back from the record as the same person.
- 1,295 redraws in which system calls were made to fail, with five kinds of error. None left part of a
  draw at `--out`, lost a warning and saved, or exited with 0 unsaved.
- Input from pipes and through links, odd spellings of `--out` and `--number`, and options given twice.
  The numbers of 3,000 draws for fifteen people were evenly spread.

### For the owner to decide

These are within the rules too, and the seven above still stand. The worst are first.

8. **Should a redraw stop if it lacks the history that its draw had?** From the second year on, a draw
   is `draw family.txt 2026/record.txt`, but README.md's redraw names only the family's file and
   `--from`. Run like that, with one of six leaving, 93 of 300 redraws repeated a pairing from 2026.
   The only sign is "No draw from last year was given." in the summary.
9. **Should a year that `remember:` reaches get a note if it's missing?** A record has just one year.
   With `remember: 3` in 2028 and only the 2027 record, the summary says "Nobody may repeat a pairing
   from 2027." Nothing says that 2025 and 2026 are missing, so their pairings can repeat.
10. **Should someone who leaves and comes back be told to throw their slip away?** Gus drops out, there's
    a redraw, and then he returns in another. In 62 of 100 tries among six, he then had two ordinary
    slips for 2027 that named different people, and neither said which one counts.
11. **Should two draws for one earlier year get a note?** Naming every record, as `*/record.txt` does,
    takes in trial draws and replaced ones, and all their gifts are excluded with no note. Four people
    with Ann -> Bob -> Cy -> Dee -> Ann in 2026 have 2 draws. Add a trial of Ann -> Cy -> Bob -> Dee ->
    Ann, and they have none, and the best advice is to drop the real year along with it.
12. **Should README.md say to clear the wishes each year?** It says only to change `year:` and name the
    record. Then last year's wishes are on the new slips, and nothing that's printed shows it.
13. **Should `--number` depend on the order of the files?** With people in two files, `draw x y` and
    `draw y x` with `--number 100` both wrote "100 of 265", and all six gifts differed. NOTES.md allows
    that, but README.md asks only for "the same files", and a lost slip that's made again would be wrong.
14. **Should "couldn't save the draw" be said when the folder is there?** If the disk fails at the very
    last sync, that's the error, with exit code 3, though `--out` has the whole draw. Trying again is
    refused, since the folder exists. Nothing is lost.
