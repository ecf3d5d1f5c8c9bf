# Reviews

## 2027-01-07, after the edge trim

One bug was found. All of this was run on the built program.

### Bug: around a pin, no repack fits three panels on a sheet that they only half fill

**Input.** A new job in inches, with the default options and every grain along the length:
1. Add one 96 × 48 sheet.
2. Add Door 30 × 20, and pin it where it lands, at (0, 0).
3. Add Back 36 × 30, and then Side 32 × 22. Press `r` as often as you like, and save.

The keys are `2aPly\t96\t48\t1\r1aDoor\t30\t20\rpaBack\t36\t30\raSide\t32\t22\rrrrsq`.

**The right answer** is all three on the one sheet, with nothing to buy. They cover 52% of it. Slide
Back to the right edge (`↓ m L L Enter`), and the program itself puts Side at (0, 20 1/8). It also
fits them if Side is typed before Back. SPEC.md has it repack everything else around a pin, and favor
fewer sheets.

**What it did.** After 100 repacks the cut list still says `Buy 1 sheet, 96 × 48` and
`Side (C1): no room left around pinned A1: repack, unpin or add stock`. With two sheets on hand, it
cuts up both, with no warning.

README.md allows that a better layout may exist. I count this anyway, since there are only two loose
panels, the advice to repack never helps, and it costs a sheet. It's uncommon with room to spare: of
100 packed cabinet jobs, each packed again around two of its own panels, one took an extra sheet. Of
160 jobs made by cutting up one sheet exactly, three repacks missed 14, and all 14 had pins.

### For the owner to decide

These look deliberate, or no rule covers them, but each could cost a user something.
- **A job.json that's replaced while the job is open is overwritten by the next save,** with no
  warning. Open a job, copy another job.json over its own, as a sync or a restore would, and press
  `s`. Only a change of folder is noticed. Should this be too?
- **Recovered work can be deleted with no question.** Add a part, press Ctrl-C, open the job again,
  press `u` to see the saved version, and then `q`. unsaved.json is deleted, and the part with it.
- **Going back to an attempt releases later pins silently.** Repack, pin two panels and use attempt 1.
  It says only "Attempt 1 is in use." Undo brings them back.
- **One pin at a sheet's edge refuses any trim,** where the ticket would slide it. A repack often
  leaves a panel at (0, 0), so this will be common. It's the open question in NOTES.md.
- **`--stock-from` doesn't mention unsaved work** that's set aside in the earlier job. It takes the
  stock from the last save, whose offcuts may not be the ones that get cut.
- **A job that uses up a material's whole sheets leaves no row of them,** so the next job gets nothing
  to buy, and calls a 50 × 30 part `larger than any stock`.

### Tried, with no fault found
- 150 random jobs with up to three materials, each given 45 rounds of moves, pins, edits, trims,
  merges, undos and resizes down to 1 × 1. Each was saved, reopened and repacked, and its cut list
  sawn on paper unless it had rounded sizes. The stock added up, pins stayed, the sheets to buy were
  just enough, and nothing panicked.
- Raising and lowering the trim on 160 layouts with no pins, against a model of the ticket's rule.
- Ctrl-C in a form, closing the terminal, and Ctrl-Z followed by `kill`, `bg` or `exit`. The work was
  kept each time.
- Job files that were empty, cut short, doubled, out of range, in the trim or behind links, and
  folder names with quotes, tabs, newlines or bytes that aren't UTF-8.
- Long sizes and wide characters at 80 by 24.
- Large jobs: 9,999 tiles, 300 leftovers, and keeping offcuts down to 1/64 in. The slowest step took
  17 s, to fill one sheet from 1,405 tiny panels of 400 sizes. A 200-panel kitchen repacks in 3 s.

Not tried: a full disk, or a folder that may not be written.
