# Notes

## Open questions
None.

## Rules that must always hold
1. I can saw every layout that I'm shown: each cut runs edge to edge across the piece in hand, and
   the blade never takes anything off a panel.
2. Every piece comes from the right wood. No panel lies on another material or against its grain,
   even if I turn it by hand. An offcut is the material that it was cut from, and no panel or offcut
   has any wood from a whole sheet's trim.
3. A panel that I pinned stays exactly where I put it when I repack, edit the job, or move or delete
   something else.
4. No panel goes missing or is cut twice. Each is on a sheet that I have, or in plain view with a
   reason, which I can read from 80 by 24 up by selecting its part. Only a reason that's too long for
   the screen is shortened.
5. The advice is sound. Wherever pins alone keep a part off a sheet, I'm told which to release, and
   I'm advised to repack only if some sheet has room for it around its pins. If I add the sheets that
   I'm told to buy, every panel that fits them is placed.
6. A repack never leaves me with a worse layout.
7. My stock adds up. Saving takes away the sheets that the job uses and adds its offcuts once,
   however often I save.
8. I don't lose work unless I say so, or I'm told that it's lost. Undo brings back exactly what I had,
   a save that fails leaves a whole job, and moving or deleting my folder costs me nothing that's on
   the screen. After Ctrl-C I wait for one repack at most, and my work is on the disk or the screen.
9. No other job is harmed. The program changes files only in my job's folder, or the numbered one that
   replaces it, and never replaces a job that this window didn't read or write. The job that I take
   stock from is only read.

## Other rules

### Parts, stock and options
- A length is at most 100 m, and a row's quantity at most 9,999, to catch slips. A length that can't
  be kept exactly, such as 1/3 in, is refused, and so is an improper fraction, such as 231/2.
- A new job has a 1/8 in blade and keeps offcuts from 12 × 4 in, or 3 mm and 300 × 100 mm. It has no
  trim, and nor has a job that was saved without one. The options apply to every material.
- Parts are lettered by position, so deleting one changes the letters of those after it.
- The grain of stock runs along its length. An offcut's length is its side along the grain, even if
  that's the shorter one.
- A saved job reopens with the stock that it started with. The next job gets the options and the stock
  that its last save left, with no row for sheets that were used up. Two jobs that start from the same
  one don't know about each other.
- A new part or row of stock starts with the selected row's material, or blank in an empty table. The
  job's existing spelling of a material wins, though a rename may change just its capitals.
- The sheets to buy are the fewest that will do, of the material's largest row of whole sheets, by
  area and then the earliest. They never count as stock.

### Edits, moves and pins
- After any change, panels that aren't placed go wherever there's room, on a new sheet if need be.
- An edit that a pin couldn't survive is refused, even a change of material. Deleting a part deletes
  its pins with it. Renaming or merging materials moves no placed panel.
- Dropping a panel pushes unpinned ones out of its way. A pin that's in the way refuses the drop.
- A sheet with a pin keeps its number, as in "Maple ply #3". A repack may renumber the others, but
  lowering a row's count doesn't, so the panels on its last sheets have to move.
- No blade width is needed at a sheet's edge, or at its trim. A cut may shave off less than the
  blade's width.
- Whether a panel fits goes by the trimmed size, and a carried panel stops at the trim. Which sheet is
  larger goes by the full size, and the trim counts as waste. Only raising the trim slides panels,
  which making a leftover a whole sheet doesn't.
- A part that would fit only with no trim is told so, even if it would also fit against its grain. One
  that would need both is "larger than any stock".

### Repacking
- A better layout leaves less area unplaced, then uses fewer whole sheets, then fewer pieces of stock,
  then less stock, and then has larger offcuts.
- Each repack is a fresh random search, so the same keys may give another layout.
- Of kitchens with leftovers that are repacked three times, at most one in ten would also fit with a
  sheet fewer on hand. Leftovers may make a material take up to twice as long to repack.
- A repack's attempt has each material's better layout. If it finds only worse ones, they're kept as
  the attempt, and the layout stays as it was.
- Editing the parts, the stock or the options drops the attempts, and undo restores them.

### The screen
- Sheets are drawn, stepped through and printed one material after another, in the order that the
  stock first lists them.
- From 80 by 24 up, the screen has the material of each drawn sheet and of the selected part or row.
  A long material or stock name is cut short before a sheet's number or a panel's position is, and a
  narrow drawing may leave out the sheet's size. The cut list has them all whole.
- The list of unplaced parts takes up to half of the table's height, or more if its first part needs
  it, and always leaves the table three rows. If the selected part's reason doesn't fit there, the
  list goes right across the screen, and only then is it shortened. While there's such a list, long
  part names are cut short in it and at the foot, whose message has at most three rows.
- On a narrow screen, the top row may count leftovers after the sheets, as in "2+1 sheets".

### Opening, saving and leaving
- A job can be open in one window at a time. It's refused, and left alone, if its job.json or
  unsaved.json is damaged, or has a layout that fails the checks.
- A save replaces any cut-list.txt. One that fails may leave the old job or the new, and no cut list,
  but never one for another layout. Until a save succeeds, the work counts as unsaved, even if the
  change is undone.
- Saving and setting work aside both make a missing folder again, with any folders above it, and say
  so. They leave a moved folder as it is, replace a link and not its target, and say so if they fail.
- The folder is taken if a file has its name, another window has it open, or its job.json or
  unsaved.json holds anything but what this window last read or wrote. Nothing there is then changed,
  even by `n` on quitting. The work goes to the first of JOB-2, JOB-3 and so on that doesn't exist,
  which is the job's folder from then on.
- If the saved job has been deleted or replaced, quitting asks and an interruption sets the work
  aside, even with no changes. If it was only moved, they don't.
- Work that was set aside comes back as a change that can be undone, though undo doesn't otherwise
  outlast the program. Undoing it and leaving keeps it, and says that it'll be there next time.
- Each time that Ctrl-C can't set the work aside, it closes any dialog, puts back a carried panel and
  keeps the undo history.
- Closing the terminal is like a signal. Either lets the key in hand finish, even a long repack, and
  drops any that were typed ahead. So does Ctrl-C during a repack. At other times Ctrl-C takes its
  turn, but any keys before it that follow a repack are dropped.
