# Notes

## Open questions
- **Where does stock live between jobs?** The spec says that saving adds a job's offcuts to stock,
  but not where stock is kept. Here each saved job holds the stock that's left after it, and the next
  job starts from that. Two jobs that start from the same one don't know about each other.
- **May a panel be turned against its grain by hand?** The spec forbids it only for repacking. Here
  it's refused by hand too, and the user changes the part's grain instead.
- **Can one job mix materials?** The spec names no thickness or species, so any part may come from
  any of the job's stock. Use a job for each material.

## Rules that must always hold
1. I can saw every layout that I'm shown: each cut runs edge to edge across the piece in hand, and
   the blade never takes anything off a panel.
2. A panel that I pinned stays exactly where I put it when I repack.
3. No panel lies against its grain.
4. No panel goes missing or is cut twice. Each is on a sheet that I have, or in plain view with a
   reason that names any pin in its way.
5. My stock adds up. Saving takes away the sheets that the job uses and adds its offcuts once,
   however often I save.
6. I don't lose work. Undo brings back exactly what I had, and a save that fails leaves a whole job.
