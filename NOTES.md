# Notes

## Open questions
None.

## Rules that must always hold
1. I can saw every layout that I'm shown: each cut runs edge to edge across the piece in hand, and
   the blade never takes anything off a panel.
2. A panel that I pinned stays exactly where I put it when I repack, edit the job, or move or delete
   something else.
3. No panel lies against its grain. I can't turn one against it by hand either, so I change the
   part's grain instead.
4. No panel goes missing or is cut twice. Each is on a sheet that I have, or in plain view with a
   reason that names any pin in its way.
5. My stock adds up. Saving takes away the sheets that the job uses and adds its offcuts once,
   however often I save.
6. I don't lose work. Undo brings back exactly what I had, and a save that fails leaves a whole job.
7. On any sheet where pins alone keep a part off, I'm told which to release. I'm advised to repack
   only if some sheet has room for the part around its pins. Otherwise repacking alone can't place it.
8. From 80 by 24 up, I can read on the screen why any part isn't placed, with the pins that it
   concerns, by selecting it. Only a reason that's too long for the screen is shortened.
9. Moving or deleting my job's folder never costs me the work on the screen, and never harms another
   job.
10. After Ctrl-C, I wait for one repack at most, and my work is kept, on the disk or else on the
    screen.
11. No panel is ever laid on another material, and an offcut is always the material that it was cut
    from.
12. If I add the sheets that I'm told to buy, every panel that fits them is placed.
13. The program changes files only in my job's folder, or the numbered one that replaces it. The job
    that I take stock from is only read.
14. No panel or offcut has any wood from a whole sheet's trim.
15. With a trim of 0, a job is placed and printed as it was before there was a trim, though a repack
    may find another layout.
16. A repack never leaves me with a worse layout.
17. Work that isn't saved is thrown away only when I say so, or I'm told that it's lost.
18. A save never replaces a job that this window didn't read or write.

## Other rules
- Stock passes from one saved job to the next job that's started from it. Two jobs that start from
  the same one don't know about each other.
- Capitals and extra spaces in a material don't count, and the job's existing spelling wins. Blank is
  a material too, and matches only blank. Jobs from before there were materials open with blanks.
- A new part or row of stock starts with the selected row's material, or blank in an empty table.
- Changing a part's or a row's material is an edit like any other. Renaming a material moves no
  placed panel, and taking another's name merges the two. A rename may change just its capitals.
- The options apply to every material.
- Sheets are drawn, stepped through and printed one material after another, in the order that the
  stock first lists them.
- From 80 by 24 up, the screen has the material of each drawn sheet and of the selected part or row.
  A long one is cut short before a sheet's number is. The cut list has it whole.
- A reason considers only the part's own material, and names only pins on it.
- The sheets to buy are the size of the material's largest row of whole sheets, by area and then the
  earliest. They're the fewest that, added to that row, place every unplaced panel that fits one,
  with no repack. They never count as stock.
- A better layout leaves less area unplaced, then uses fewer whole sheets, then fewer pieces of stock,
  then less stock, and then has larger offcuts. So leftovers are used when that saves a sheet.
- Sheets to spare seldom make a repack use more. Of kitchens with leftovers that are repacked three
  times, at most one in ten would also fit with a sheet fewer on hand. A material with leftovers may
  take up to twice as long to repack as one without.
- Each repack is a fresh random search, so the same keys may give another layout.
- Each material is repacked as it would be alone, and keeps the better of its old and new layouts.
  That mix is the attempt. If a repack finds only worse layouts, they're kept as an attempt and the
  layout stays as it was.
- Going back to an attempt brings back the pins that it had. Editing the parts, the stock or the
  options drops the attempts, and undo restores them.
- After any change, panels that aren't placed go wherever there's room, on a new sheet if need be.
- Where any pin is in the way, only such pins are named, and they're named on every sheet that has them.
- On each sheet, it's enough to release the pins that are called "in the way", and none of them could
  stay while the sheet's other pins do.
- The list of unplaced parts takes up to half of the table's height, or more if its first part needs
  it, and always leaves the table three rows. If the selected part's reason doesn't fit there, the
  list goes right across the screen, and the drawing shrinks. Only then is the reason shortened.
- While any part is unplaced, long part names are cut short in that list and at the foot, and the
  message at the foot has at most three rows.
- On the screen, a long stock name is cut short before a sheet's number or a panel's position is. A
  narrow drawing may leave out the sheet's size. The cut list has the whole name, number and size.
- Dropping a panel pushes unpinned ones out of its way. A pin that's in the way refuses the drop.
- A pinned panel can be moved or turned by hand, and stays pinned.
- An edit that a pin couldn't survive is refused. Deleting a part deletes its pins with it.
- A sheet with a pin keeps its number, as in "Maple ply #3". A repack may renumber the others.
- Parts are lettered by position, so deleting one changes the letters of those after it.
- The grain of stock runs along its length. An offcut's length is its side along the grain, even if
  that's the shorter one.
- No blade width is needed at a sheet's edge, or at its trim. A cut may shave off less than the
  blade's width.
- The edge trim is lost at all four edges of every whole sheet, blade included. Leftovers lose nothing.
  It's 0 for new jobs and for those from before it, and passes to the next job with the other options.
- Whether a panel fits goes by the trimmed size, and a carried panel stops at the trim. Positions, the
  stock, what to buy and which sheet is larger go by the full size. The trim is scrap, so it's waste.
- Raising the trim slides each sheet's panels in together, by the least that clears it. If they're
  spread too wide either way, or one is pinned, only those in the trim move, to wherever there's room.
  A trim that would reach a pin is refused.
  Lowering it moves no placed panel. No other edit slides panels, even making a leftover a whole sheet.
- A part that would fit its material's stock only with no trim is told so, even if it would also fit
  against its grain. One that would need both is "larger than any stock".
- A new job has a 1/8 in blade and keeps offcuts from 12 × 4 in, or 3 mm and 300 × 100 mm.
- A length is at most 100 m, and a row's quantity at most 9,999, to catch slips. A length that can't
  be kept exactly, such as 1/3 in, is refused, and so is an improper fraction, such as 231/2.
- A saved job reopens with the stock that it started with. Its own offcuts are for the next job.
- Quitting asks about unsaved changes. After Ctrl-C or a signal they're set aside in unsaved.json, and
  come back as a change that can be undone. Undo doesn't otherwise outlast the program.
- Work that's set aside stays until I save, answer `n` on quitting, or have newer work set aside. So
  undoing it and leaving keeps it, and says that it'll be there next time.
- If Ctrl-C can't set the work aside, the program stays open with the work and its undo, and says
  `Not saved`, every time. It closes any dialog, and puts back a carried panel. A signal or a closed
  terminal still ends the program, which says that the unsaved changes are lost.
- A signal, or closing the terminal, lets the key in hand finish, even a long repack, and drops any
  that were typed ahead. So does Ctrl-C during a repack. At other times Ctrl-C takes its turn, but
  any keys before it that follow a repack are dropped.
- A save that fails may leave the old job or the new, and no cut list, but never one for another
  layout. Until a save succeeds, the work counts as unsaved, even if the change is undone.
- If the job's folder is moved or deleted, saving or setting work aside makes it again, and says so.
  A moved folder is left as it is. If another job has the name, whether saved, set aside or just open,
  or a file does, the work goes to the first of JOB-2, JOB-3 and so on that doesn't exist. That's the
  job's folder from then on. If no folder can be made, it fails and says so.
- Another job has also taken the folder if job.json holds anything but what this window last read or
  wrote, or if someone else's unsaved.json is there. Nothing in that folder is then changed, even by
  `n` on quitting. A file that's rewritten with the same contents is still mine.
- If the saved job has been deleted or replaced, quitting asks and an interruption sets the work
  aside, even with no changes. If it was only moved, they don't.
- Making the job's folder also makes any missing folders above it. If one of the job's files is a
  link, writing it replaces the link, and leaves its target alone.
- On a narrow screen, the top row may count leftovers after the sheets, as in "2+1 sheets".
- A job can be open in one window at a time. A job file that's damaged, or whose layout can't be
  sawn or has a panel on another material or in the trim, is refused and left alone.
