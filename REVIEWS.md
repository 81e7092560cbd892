# Reviews

## 2027-01-09, at 716ce81
I ran the built program on about 90 cases by hand, on some 20,000 random working days whose right
copy was known, and on 2,500 random runs of slips, undos, cuts and dismissals. The last found no
panic, and no log that disagreed with the open accidents. I also tried tables of 30,000 rows or 370
columns (under 3 seconds a save), odd names, links beside the table, a state cut short, eight runs
at once, and a log that's moved, relinked, locked or loses its folder under `watch`. I didn't try
other users' files, network shares, kills or a full disk.

Each case starts from this table, and each save is followed by `check stock.csv --settle 1ms`.

    code,fabric,colour,metres,price
    0110,Linen,navy,40,12.25
    0230,Silk,ivory,15,31.75
    0340,Denim,blue,90,9.45
    0470,Velvet,plum,22,24.95
    0520,Tweed,rust,35,18.75
    0680,Poplin,white,60,6.25
    0750,Satin,gold,18,14.45
    0890,Canvas,sage,75,8.95

### Bugs, worst first
**1. Copying a damaged row to start a new product gives its repair to that product, with no
warning.**
- Input: sort the metres alone, rising, and save. Denim now has 22. Insert a copy of Denim's row
  just above it, and save. Change the upper row to `0335,Denim,black,22,9.45`, and save.
- Right: the copy has `0340,Denim,blue,90,9.45`, since nobody edited that product, and 0335 stays as
  typed. Rules 5 and 7 in NOTES.md say so. README.md's limit is only for rows that drags made alike.
- Seen: the copy has `0335,Denim,black,90,9.45` and `0340,Denim,blue,22,9.45`, and there's no
  checklist. If 0335 is given its own 12 metres, it keeps them, but 0340 still has 22, and its 90 is
  in neither the copy, the explanation nor a checklist. Pasting the row at the top of the table does
  the same. Pasting it below the original, and editing that one, works.

**2. With a column of metres times price, a plain shift gets the wrong explanation and an incomplete
repair, if two neighbours have the same price.**
- Input: before the first save, make Tweed's price 24.95, like Velvet's, and add a column `value`
  of metres times price. Insert a cell at D3, so that the metres slide down, and save:

      code,fabric,colour,metres,price,value
      0110,Linen,navy,40,12.25,490.00
      0230,Silk,ivory,,31.75,0.00
      0340,Denim,blue,15,9.45,141.75
      0470,Velvet,plum,90,24.95,2245.50
      0520,Tweed,rust,22,24.95,548.90
      0680,Poplin,white,35,6.25,218.75
      0750,Satin,gold,60,14.45,867.00
      0890,Canvas,sage,18,8.95,161.10
      ,,,75,,

- Right: cells were inserted in column D, and Silk gets its 15 metres back. It's one of the spec's
  four slips, and that is the answer when Tweed's price is 18.75.
- Seen: two accidents, each saying that "the codes and names were shifted up", though none moved.
  Silk's metres stay blank in the copy, and are only on the checklist. The same happens when the
  prices slide down and two neighbours have the same metres.

**3. A save that's cut short inside its last damaged cell ends that cell's repair, though the very
next save brings it back.**
- Input: sort the prices alone, rising, and save. Save that again without its last 3 bytes, so that
  it ends `0890,Canvas,sage,75,31.`. Then save the whole of it again.
- Right: the copy has Canvas at 8.95. README.md and NOTES.md say that a save that's cut short is
  passed over if the next brings it back, and a cut higher up is. Nobody edited the cell.
- Seen: the copy keeps 31.75, which is Silk's price. The cell is on the checklist, as an edit.

**4. A lease on the log holds up the repair for 45 seconds.**
- Input: another program holds a read lease on the log (`fcntl` with `F_SETLEASE`, as a file server
  may for a reader), and doesn't give it up. Under `watch --log`, save a slip, and then undo it.
- Right: the second save is taken in within about 2 seconds. The ticket says that a failure of the
  log never holds up the repair, and NOTES.md that a line waits up to 2 seconds for a lock.
- Seen: it took 44.9 seconds, with no message. `check --log` took 45 seconds too.

### For the owner to decide
These are named as limits or follow from NOTES.md, or nothing rules on them. Each could hurt a user.
- **Formulas' results count as edits.** After the metres are sorted alone, the copy has Linen's 40
  metres at 12.25 with a `value` of 183.75, and nothing is listed. After a drag, it keeps a total of
  253 under metres that add up to 355. After a shift and a sale, it has the old total, and the new
  one in a stray row below. README.md doesn't mention formulas.
- **Filling a shift's gap in the same save hides it.** Delete the cell E3, so that the prices slide
  up, and retype Canvas's 8.95 in the last row. Six products have the wrong price, with no alarm.
- **Dates in a new format aren't followed.** Sort a column of dates alone, and save it with
  2026-05-20 written as 20/05/2026. There's no alarm, though NOTES.md says that a slip is found even
  if its column gets a new format. If the format changes a save later, the repair ends, and the
  cells are listed. Showing damaged prices to one decimal place does that too.
- **A save that's cut short hides the next slip.** Save just the first two products, and then the
  whole table with a price dragged over the others. There's no alarm.
- **Damaged rows that are missing for two saves come back unrepaired.** The alarm stays on for the
  other rows, so the copy looks complete, and nothing is listed.
- **Product numbers 1, 2, 3 are taken for line numbers.** Sorting all the other columns without them
  raises no alarm.
- **Five cells given one new value raise no alarm**, though four of them were overwritten by a drag.
- **The log may be another table's file.** `--log b.csv` added a line to a second watched table. A
  log named as another table's explanation was deleted by that table's next check.
- A log that's a link into a missing folder is refused, rightly, but with "access is denied".

## 2027-01-09, at 5118be4
A second look at the same code, where the review above didn't go. I tried about 130 cases by hand:
long codes, encodings, accents, line endings, quotes, slips that take in the headings, and changes
around a running `watch`. I ran 19,000 random slips on tables laid out as people do, with sections,
blank rows, margins, footers or no codes. 123 gave another copy than the known one, in ten groups,
and I read one of each. In 1,557 runs, one file operation was made to fail (disk full, I/O error) or
to kill the program. The next `check` always put the files right, and the log only ever lost lines,
as README.md allows. A million blank rows, 16,384 columns, and big slips in 30,000 rows each took
under 9 seconds a save. I didn't try running as another user, network shares or a real full disk.

The cases start from the table above, and each save is followed by the same `check`.

### Bugs, worst first
**5. In a table that starts in column C, a shift of the codes and names gives later edits to another
product, with no warning.**
- Input: put two empty columns to the left of the table, before the first save. Insert cells at
  C4:D4, so that the codes and names slide down, and save. Type 20 for the metres beside
  `0470,Velvet`, and save. That row is now `,,0470,Velvet,rust,20,18.75`.
- Right: Velvet has 20 metres and Tweed its 35, and the edit is listed, as happens without the empty
  columns. Rule 9 in NOTES.md says so. Empty columns can't be what a product is known by.
- Seen: the copy has `0470,Velvet,plum,22` and `0520,Tweed,rust,20`, and there's no checklist.
- With one empty column it goes wrong the other way. Slide only the codes down from B3, save, and
  type 20 for Velvet's metres. The copy gives the 20 to Denim. That is listed, but there are four
  accidents, each saying that "the codes and names were shifted down", though no name moved.

**6. Showing shortened barcodes in another format ends their repair.**
- Input: add a column of barcodes, 5011234567810, 5021234567820 and so on. Save them as 5.01123E+12
  and so on, which raises the alarm. Then format the column as numbers, which is what people try
  first, and save 5011230000000 and so on.
- Right: the copy still has the real barcodes. Rule 8 says that changing only how a damaged number
  is shown never ends its repair, and these are exactly the same numbers.
- Seen: "nothing to repair", exit code 0, and the copy is removed. The real barcodes are left only
  on the checklist, to be retyped. Saving them as 5.01123E+012, or as 5,01123E+12 with semicolons,
  does the same. If the column then goes back to 5.01123E+12, the new copy has 5011230000000.

**7. `watch` goes on in silence, and sees no more saves, if a folder above the table's is moved.**
- Input: run `watch shop/data/stock.csv`, and then `mv shop old && cp -a old shop`, as when a backup
  is restored. Sort the metres alone in shop/data/stock.csv, and save.
- Right: it raises the alarm, or stops and says why. NOTES.md says that it stops if the folder is
  moved, and it does for `mv shop/data shop/old`.
- Seen: it keeps running, with no alarm, copy or message. Its last word is "nothing to repair". The
  same happens to `watch cur/stock.csv` when the link `cur` is pointed at a new folder.

**8. A column with an accented word can be sorted alone with no alarm.**
- Input: before the first save, make the colours navy, écru, blue, white, écru, navy, white, blue.
  Sort them alone, as a spreadsheet does, to blue, blue, écru, écru, navy, navy, white, white. Save.
- Right: an alarm, and the colours go back. It's the spec's first slip, into alphabetical order, and
  that is the answer with "ecru".
- Seen: "nothing to repair", with six of the eight colours wrong. With those four colours drawn at
  random, 7 of 20 tables of 40 rows didn't get the right copy. With "ecru" all 20 did.

**9. Two columns shifted down together aren't fully repaired, if the table ends in a blank row that
slides down too.**
- Input: end the table with a row `,,,,` before the first save. Insert cells at D4:E4, so that the
  metres and prices slide down. Save it ending `0890,Canvas,sage,18,14.45`, `,,,75,8.95` and `,,,,`.
- Right: cells were inserted in columns D and E, and Denim gets back 90 and 9.45. It does without
  that last blank row, and a shift of one column is repaired with it.
- Seen: "the codes and names were shifted up", though none moved, and the copy has
  `0340,Denim,blue,,`. The two cells are only listed. All 74 random cases like this failed. It looks
  like bug 2, but needs no formula or equal prices.

**10. Codes that lose their zeros raise no alarm if they gain thousands marks in the same save.**
- Input: make the codes 01105, 02305 and so on, and then save them as `"1,105"`, `"2,305"` and so on.
- Right: an alarm, as there is for 1105. NOTES.md says that a slip is found even if its column gets
  a new format in the same save.
- Seen: "nothing to repair", and nothing is listed.

**11. A save that's cut short inside a character of its last row ends the repair of a whole column.**
- Input: write the prices as £12.25 and so on, in UTF-8. Sort them alone, rising, and save. Save
  that again without its last 7 bytes, so that it ends in half a £. Then save the whole of it again.
- Right: the cut is passed over, as it is when it's one byte shorter. Nobody edited a cell.
- Seen: "nothing to repair", and no copy. All seven prices are listed as edits. Bug 3 has the same
  kind of cut, but loses only the cell that was cut.

**12. A repair goes into a new blank row, far from its own.**
- Input: end the table with `,,,,` and `Prices exclude VAT,,,,`. Insert a cell at A4, so that the
  codes and that note slide down, and save. Insert a blank row below Linen, and save.
- Right: the note goes back below the products. Rule 5 says that a repair follows its row.
- Seen: the copy has the note between Linen and Silk.

**13. A table whose lines end in CR alone gets a copy with LF.**
- Input: save the table with CR line endings, as "CSV (Macintosh)" does, and sort the prices alone.
- Right: NOTES.md says that the copy keeps the table's line endings.
- Seen: every line of the copy ends in LF. Its cells are right.

### For the owner to decide
- **Barcodes that become 5011230000000 in one save raise no alarm.** Nor do 16-digit codes whose
  last digit becomes 0, or a small e, as in 5.01123e+12. Codes such as 12E3 and 1-5 that become
  1.20E+04 and 01-May stay so in a copy that gives the others their zeros back, and aren't listed.
- **Other formats end a repair too**, though the cells are listed: (5.00) for -5, a dash for 0, and
  "15 m" for 15. Sorting a column alone and adding that unit in one save raises no alarm.
- **One line in Windows-1252 added to a UTF-8 table** ends the repair of every cell with a £ in it.
- **A save that's cut short isn't passed over if the next also adds a column or strips the zeros.**
  The rows that came back stay damaged, while the alarm stays on for the rest. Nothing is listed.
- **A shift up can go unseen where neighbours share a price.** With colourways at one price under
  section headings, two moved values aren't enough, and three products are left with no price.
- **A drag that runs on below the last product** leaves rows like `,,,35,` in the copy. Each is
  listed as a new product.
- **A copy that's deleted under `watch` isn't made again until the next save**, though the
  explanation still says to use it.
