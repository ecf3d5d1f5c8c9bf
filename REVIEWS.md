# Reviews

## 2027-01-07, after the edge trim

One bug was found. All of this was run on the built program.

### Bug: around a pin, no repack fits three panels on a sheet that they only half fill

**Input.** A new job in inches, with the default options and every grain along the length:
1. Add one 96 × 48 sheet.
2. Add Door 30 × 20, and pin it where it lands, at (0, 0).
3. Add Back 36 × 30, and then Side 32 × 22. Press `r` as often as you like, and save.

The keys are `2aPly\t96\t48\t1\r1aDoor\t30\t20\rpaBack\t36\t30\raSide\t32\t22\rrrrsq`.

**The right answer** is all three on the one sheet, with nothing to buy. They cover 52% of it. Slide
Back to the right edge (`↓ m L L Enter`), and the program itself puts Side at (0, 20 1/8). It also
fits them if Side is typed before Back. SPEC.md has it repack everything else around a pin, and favor
fewer sheets.

**What it did.** After 100 repacks the cut list still says `Buy 1 sheet, 96 × 48` and
`Side (C1): no room left around pinned A1: repack, unpin or add stock`. With two sheets on hand, it
cuts up both, with no warning.

README.md allows that a better layout may exist. I count this anyway, since there are only two loose
panels, the advice to repack never helps, and it costs a sheet. It's uncommon with room to spare: of
100 packed cabinet jobs, each packed again around two of its own panels, one took an extra sheet. Of
160 jobs made by cutting up one sheet exactly, three repacks missed 14, and all 14 had pins.

### For the owner to decide

These look deliberate, or no rule covers them, but each could cost a user something.
- **A job.json that's replaced while the job is open is overwritten by the next save,** with no
  warning. Open a job, copy another job.json over its own, as a sync or a restore would, and press
  `s`. Only a change of folder is noticed. Should this be too?
- **Recovered work can be deleted with no question.** Add a part, press Ctrl-C, open the job again,
  press `u` to see the saved version, and then `q`. unsaved.json is deleted, and the part with it.
- **Going back to an attempt releases later pins silently.** Repack, pin two panels and use attempt 1.
  It says only "Attempt 1 is in use." Undo brings them back.
- **One pin at a sheet's edge refuses any trim,** where the ticket would slide it. A repack often
  leaves a panel at (0, 0), so this will be common. It's the open question in NOTES.md.
- **`--stock-from` doesn't mention unsaved work** that's set aside in the earlier job. It takes the
  stock from the last save, whose offcuts may not be the ones that get cut.
- **A job that uses up a material's whole sheets leaves no row of them,** so the next job gets nothing
  to buy, and calls a 50 × 30 part `larger than any stock`.

### Tried, with no fault found
- 150 random jobs with up to three materials, each given 45 rounds of moves, pins, edits, trims,
  merges, undos and resizes down to 1 × 1. Each was saved, reopened and repacked, and its cut list
  sawn on paper unless it had rounded sizes. The stock added up, pins stayed, the sheets to buy were
  just enough, and nothing panicked.
- Raising and lowering the trim on 160 layouts with no pins, against a model of the ticket's rule.
- Ctrl-C in a form, closing the terminal, and Ctrl-Z followed by `kill`, `bg` or `exit`. The work was
  kept each time.
- Job files that were empty, cut short, doubled, out of range, in the trim or behind links, and
  folder names with quotes, tabs, newlines or bytes that aren't UTF-8.
- Long sizes and wide characters at 80 by 24.
- Large jobs: 9,999 tiles, 300 leftovers, and keeping offcuts down to 1/64 in. The slowest step took
  17 s, to fill one sheet from 1,405 tiny panels of 400 sizes. A 200-panel kitchen repacks in 3 s.

Not tried: a full disk, or a folder that may not be written.

## 2027-01-07, a second look

One more bug was found. The code hasn't changed since the review above, so its bug and its questions
stand. All of this was run on the built program.

### Bug: a repack cuts up a whole sheet that the leftovers would have saved

**Input.** A new job in inches, with the default options, no pins and every grain along the length:
1. Add four 96 × 48 sheets, and these leftovers: 7 of 36 × 15, 8 of 47 × 8 and 8 of 28 × 15.
2. Add 18 of Side 34 × 11, 9 of Shelf 22 × 22, 18 of Door 28 × 12 and 18 of Rail 22 × 4.
3. Press `r` as often as you like, and save.

The keys are these two lines, where `→` is the right arrow:

    2aPly\t96\t48\t4\raLeftover\t36\t15\t7\t→\raLeftover\t47\t8\t8\t→\raLeftover\t28\t15\t8\t→\r
    1aSide\t34\t11\t18\raShelf\t22\t22\t9\raDoor\t28\t12\t18\raRail\t22\t4\t18\rrrrsq

**The right answer** uses three whole sheets at most. Enter three in step 1, and the program itself
places every panel in one repack, as it did on each of three tries. SPEC.md favors fewer sheets, and
NOTES.md says that "leftovers are used when that saves a sheet".

**What it did.** After 100 repacks the cut list says `4 sheets + 6 leftovers`, in both of two runs.
Nothing warns that a sheet could be saved, and 17 leftovers go unused.

**A smaller input.** Add one 96 × 48 sheet, then 30 of Drawer 20 × 5, and then 30 leftovers of 22 × 6.
Each leftover holds one panel, so no sheet is needed, and none is used if the leftovers are typed
before the part. In this order, it still cuts up the sheet after 100 repacks. The keys are
`2aPly\t96\t48\t1\r1aDrawer\t20\t5\t30\r2aStrip\t22\t6\t30\t→\rrrrsq`.

**How often.** README.md allows that a better layout may exist. I count this anyway, since it's common
once leftovers pile up, as `--stock-from` makes them do, and more repacks seldom help. Each job below
was repacked three times with sheets to spare, and then again with one sheet fewer on hand than it had
used. It lost a sheet if everything was still placed.

| Generated jobs | Lost a sheet | Still did after 20 more repacks |
|-|-|-|
| 30 kitchens, with 15 to 40 odd leftovers | 14 | 11 |
| 60 small jobs, with two or three rows of like leftovers | 4 | 4 |
| 100 small jobs, with 6 to 20 odd leftovers | 2 | 2 |
| 20 kitchens, with no leftovers | 1 | 0 |

### For the owner to decide

These look deliberate, or no rule covers them, but each could cost a user something.
- **What to buy is often a sheet too many.** Eight kitchens were repacked with one sheet on hand. Four
  of them, once the sheets were added and repacked, left a bought sheet unused. README.md says that
  this can happen, but the cut list that goes to the shop doesn't.
- **Lowering a row's count to what the job uses can undo its layout.** With two sheets, add 90 × 46
  and two of 30 × 20, move one of those by hand, and delete the first part. The job now uses only
  sheet #2. Set the count to 1, and the moved panel is back at (0, 0). Should the sheet be renumbered?
- **A damaged unsaved.json keeps a good job from opening.** Empty it, and the program stops with
  `unsaved.json isn't a saved job`. It doesn't say that job.json is whole, or how to get at it.
- **A new job in an existing folder replaces any cut-list.txt there** at its first save, without
  asking, even one that the user wrote.
- **If nothing can be written, Ctrl-C loses the work.** It prints the write's error and exits, without
  saying that the changes are gone. A failed `s` has by then deleted the old cut list, as NOTES.md
  allows.

### Tried, with no fault found
- Saving and quitting under a limit on file size, in place of a full disk. It said `Not saved`, stayed
  open, and left the old job whole.
- A job inside the job that it takes stock from, a file named as the folder, a job taking stock from
  itself, piped input and output, and a link at job.json.new that leads out of the folder.
- Closing the terminal with SIGHUP ignored. The work was kept.
- Pasting several lines, with tabs, into the parts table and into a form. None was taken as a key.
- A 168-panel kitchen that's short of stock, with every panel pinned, and with 33 attempts. Each opens
  at once. Split among 20 materials, it repacks in 9 s.

Not tried: a folder that may not be written.
