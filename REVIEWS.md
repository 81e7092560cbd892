# Reviews

## 2027-01-09, at 716ce81
I ran the built program on about 90 cases by hand, on some 20,000 random working days whose right
copy was known, and on 2,500 random runs of slips, undos, cuts and dismissals. The last found no
panic, and no log that disagreed with the open accidents. I also tried tables of 30,000 rows or 370
columns (under 3 seconds a save), odd names, links beside the table, a state cut short, eight runs
at once, and a log that's moved, relinked, locked or loses its folder under `watch`. I didn't try
other users' files, network shares, kills or a full disk.

Each case starts from this table, and each save is followed by `check stock.csv --settle 1ms`.

    code,fabric,colour,metres,price
    0110,Linen,navy,40,12.25
    0230,Silk,ivory,15,31.75
    0340,Denim,blue,90,9.45
    0470,Velvet,plum,22,24.95
    0520,Tweed,rust,35,18.75
    0680,Poplin,white,60,6.25
    0750,Satin,gold,18,14.45
    0890,Canvas,sage,75,8.95

### Bugs, worst first
**1. Copying a damaged row to start a new product gives its repair to that product, with no
warning.**
- Input: sort the metres alone, rising, and save. Denim now has 22. Insert a copy of Denim's row
  just above it, and save. Change the upper row to `0335,Denim,black,22,9.45`, and save.
- Right: the copy has `0340,Denim,blue,90,9.45`, since nobody edited that product, and 0335 stays as
  typed. Rules 5 and 7 in NOTES.md say so. README.md's limit is only for rows that drags made alike.
- Seen: the copy has `0335,Denim,black,90,9.45` and `0340,Denim,blue,22,9.45`, and there's no
  checklist. If 0335 is given its own 12 metres, it keeps them, but 0340 still has 22, and its 90 is
  in neither the copy, the explanation nor a checklist. Pasting the row at the top of the table does
  the same. Pasting it below the original, and editing that one, works.

**2. With a column of metres times price, a plain shift gets the wrong explanation and an incomplete
repair, if two neighbours have the same price.**
- Input: before the first save, make Tweed's price 24.95, like Velvet's, and add a column `value`
  of metres times price. Insert a cell at D3, so that the metres slide down, and save:

      code,fabric,colour,metres,price,value
      0110,Linen,navy,40,12.25,490.00
      0230,Silk,ivory,,31.75,0.00
      0340,Denim,blue,15,9.45,141.75
      0470,Velvet,plum,90,24.95,2245.50
      0520,Tweed,rust,22,24.95,548.90
      0680,Poplin,white,35,6.25,218.75
      0750,Satin,gold,60,14.45,867.00
      0890,Canvas,sage,18,8.95,161.10
      ,,,75,,

- Right: cells were inserted in column D, and Silk gets its 15 metres back. It's one of the spec's
  four slips, and that is the answer when Tweed's price is 18.75.
- Seen: two accidents, each saying that "the codes and names were shifted up", though none moved.
  Silk's metres stay blank in the copy, and are only on the checklist. The same happens when the
  prices slide down and two neighbours have the same metres.

**3. A save that's cut short inside its last damaged cell ends that cell's repair, though the very
next save brings it back.**
- Input: sort the prices alone, rising, and save. Save that again without its last 3 bytes, so that
  it ends `0890,Canvas,sage,75,31.`. Then save the whole of it again.
- Right: the copy has Canvas at 8.95. README.md and NOTES.md say that a save that's cut short is
  passed over if the next brings it back, and a cut higher up is. Nobody edited the cell.
- Seen: the copy keeps 31.75, which is Silk's price. The cell is on the checklist, as an edit.

**4. A lease on the log holds up the repair for 45 seconds.**
- Input: another program holds a read lease on the log (`fcntl` with `F_SETLEASE`, as a file server
  may for a reader), and doesn't give it up. Under `watch --log`, save a slip, and then undo it.
- Right: the second save is taken in within about 2 seconds. The ticket says that a failure of the
  log never holds up the repair, and NOTES.md that a line waits up to 2 seconds for a lock.
- Seen: it took 44.9 seconds, with no message. `check --log` took 45 seconds too.

### For the owner to decide
These are named as limits or follow from NOTES.md, or nothing rules on them. Each could hurt a user.
- **Formulas' results count as edits.** After the metres are sorted alone, the copy has Linen's 40
  metres at 12.25 with a `value` of 183.75, and nothing is listed. After a drag, it keeps a total of
  253 under metres that add up to 355. After a shift and a sale, it has the old total, and the new
  one in a stray row below. README.md doesn't mention formulas.
- **Filling a shift's gap in the same save hides it.** Delete the cell E3, so that the prices slide
  up, and retype Canvas's 8.95 in the last row. Six products have the wrong price, with no alarm.
- **Dates in a new format aren't followed.** Sort a column of dates alone, and save it with
  2026-05-20 written as 20/05/2026. There's no alarm, though NOTES.md says that a slip is found even
  if its column gets a new format. If the format changes a save later, the repair ends, and the
  cells are listed. Showing damaged prices to one decimal place does that too.
- **A save that's cut short hides the next slip.** Save just the first two products, and then the
  whole table with a price dragged over the others. There's no alarm.
- **Damaged rows that are missing for two saves come back unrepaired.** The alarm stays on for the
  other rows, so the copy looks complete, and nothing is listed.
- **Product numbers 1, 2, 3 are taken for line numbers.** Sorting all the other columns without them
  raises no alarm.
- **Five cells given one new value raise no alarm**, though four of them were overwritten by a drag.
- **The log may be another table's file.** `--log b.csv` added a line to a second watched table. A
  log named as another table's explanation was deleted by that table's next check.
- A log that's a link into a missing folder is refused, rightly, but with "access is denied".
