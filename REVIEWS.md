# Reviews

## 2027-01-07, after wishes were added

**No bug was found.** All of this was tried on the built program.

- 2,000 random families of 2 to 7, against a separate model that tries every order: counts, chances,
  warnings, numbered draws, redraws, wishes, the slips' text and sizes, and following each option of the
  advice. The choices in 600 redraws of one family were even.
- Odd wishes (emoji, links, invisible and control characters, text that looks like another kind of
  line), and odd names through a draw, a redraw and the next year.
- Byte-order marks, other encodings, a file given twice, a record cut short, `--out` through a link,
  closed or full output, a failed write, eight draws at once, and kills at 41 different moments. Each
  draw was saved whole or not at all.
- Advice for a family with 30 or 40 remembered years took 1 s for sixteen people, and up to 36 s for
  twenty, much as README.md says.

### For the owner to decide

These are within the rules as they're written, but could hurt someone. The worst are first.

1. **Should a redraw say so when newcomers have to draw among themselves?** README.md gives the case of
   two, but three are no safer. Add `people: Xi, Yo, Zed` and change nothing else: they always draw one
   another, so each can work out the other two's gifts. Add `never: Xi -> Yo` too, and all 30 redraws
   gave Xi -> Zed, Zed -> Yo and Yo -> Xi, which anyone can work out. There's only the warning that
   every redraw has.
2. **Should a record show which draw it replaces?** After one redraw, a second from the *first* record
   is accepted. Its slips say "the same as on your last slip" by that first record, so someone whom the
   first redraw changed can be told that wrongly. Next year, the replaced record is accepted too, with
   no note, and a gift that the redraw made can repeat.
3. **Should a record with a whole circle missing be noticed?** Among six people, leave out
   `2027: Ann -> Bob` and `2027: Bob -> Ann`. In 2028 there's no note, and Ann has Bob again 3 times in
   19. In a redraw, those who are missing count as having joined, so they may get a new recipient on a
   slip that doesn't say to throw the last one away. Only the "Joined:" line shows it.
4. **Should advice count what a slip gives away?** For `household: Ann, Bob` and `people: Cy`, its one
   option says "no pairing is forced". Once it's followed, everyone can work out the whole draw, and
   only then is that warned of.
5. **Should these lines get a note?** `household: Kid # 1, Kid # 2` is one person, Kid, and
   `household: Gus + Hal` is one too. A child or a partner is left out, and only the summary shows it.
6. **Should ‘ match an apostrophe?** `2026: O‘Neil -> Ann` gets a note, but O'Neil may draw Ann again.
7. **Should a redraw's slip point out new wishes?** It says "This is the same as on your last slip"
   below them, so a giver who looks only for that line would miss them.
