# Notes

## Open questions
None.

## Rules that must always hold
README.md gives the limits of these.

1. Adding, deleting and sorting whole rows never raises an alarm, with line numbers or without.
2. The working file is never modified.
3. A repair changes only the cells blamed on an accident.
4. Work that's done after an accident is kept. A cell that was deliberately edited keeps its newer
   value, and a product that was typed in keeps all its cells, even in a row that cells spilled
   into.
5. A repair follows its product. No product is lost, or gets another's old values or later edits,
   when rows are sorted, added or deleted (even in the same save as a sort or a shift), when codes
   and names are shifted together, or when a row is copied and the two codes then differ.
6. Changing only how a damaged number is shown never ends its repair.
7. Stopping the watcher, or a power cut, doesn't lose the values that a repair needs.
8. An edit made on top of damage stays on the checklist, with its own product, until it's closed in
   one of the ways that README.md gives.
9. The checklist never changes the copy. Its figure is only ever suggested.
10. What was in the log stays there unchanged, and no opening, ending or dismissal is logged twice.

## Other rules
These are the ones that neither SPEC.md nor README.md gives.

### Saves
- The table can't be a symbolic link. Name the file that it leads to.
- Saves that come while nothing is watching, or too quickly to settle, are compared as one.
- A file that's held open for writing counts as settled after a minute of quiet.
- A save that's empty or malformed is reported and ignored. The watcher also waits out a missing
  table or a full disk.
- When the table's folder is removed, or its path leads elsewhere, the watcher stops within five
  seconds. That includes a link that the shell followed to the folder that it was started in.
- For a save to be passed over, the next must have a damaged product that it left out, or whose
  damaged column it left out, just as that product was. A cell that it cleared only has to be back,
  whatever else is in its row. A save that raised an alarm is never passed over.

### Rows and columns
- A column of line numbers doesn't tell which product a row is, and is never blamed. A row that's
  mostly blank, such as a total or a spill, needs no number, and the numbers may skip it or count
  it. They needn't start from the same number in both saves.
- If the headings have changed, a column is the one that has at least half its values, and otherwise
  the one that has its heading. If they haven't, each column is where it was.
- A column that's empty in every product, with a heading or without, changes no answer but the
  column letters. A title, a repeated heading and a row with at most half the usual number of cells,
  such as a total, don't count as products for this. A product isn't known by a column that was
  empty or missing in the last save.
- A column was recalculated if each of its new values is two other cells of the row multiplied, to
  the places shown, from columns within 26 of it. It stays as saved, unless a sort or a shift moved
  both of those columns, or a drag covered one. It doesn't tell which product a row is.
- A new, blank or spilled row is a product as soon as it has a value that no accident explains, even
  one that's typed over a spilled cell. Each value that it keeps from a gap or a spill is listed.
- A row is a copy if it comes to have another's code, and at least half its cells. The code is the
  first cell, or as many cells as it takes to tell four products in five apart.
- While copies share a code, the one that has changed least has the repair and the items, so an edit
  of one may not be listed until the codes differ. If that row is deleted, a copy takes its place
  only if it has kept the name too. Each copy has its own repair for a later accident.

### Accidents and edits
- Each damaged column is an accident of its own, with its own number. Numbers aren't used again.
- If a save can be read in two ways, we take the one that needs fewer accidents, edits, additions
  and deletions. So cells deleted from all columns but one are read as a deleted row and a shift of
  that one, unless the table has only two columns. But accidents that explain every change beat
  fewer that need edits too.
- A value dragged along a row, a drag that counts up (0110, 0111, 0112) and two columns that change
  places under their headings are edits.
- A cell that changes along with a sort or a shift, but doesn't fit it, keeps its new value and is
  listed for a person to check. It may have been typed just before, on another row.
- A later accident counts as undone when three quarters of its cells go back in one save. If
  a shift or a sort did that and misplaced other cells, those are a new accident.
- A cell that was put right by hand or by an undo is forgotten, so giving it a damaged value
  again is an edit.

### Sorts
- A whole column that comes into order by two values changing places is a sort. Part of a column
  takes four moved values, and a reordering into no known order takes five different ones.
- A column whose values moved just as a blamed reordering's did is repaired too, however few they
  are, if more of its cells fit that than don't.
- A column that's in order, and holds all its old values and one more for each new row, was sorted,
  if at least two old products' values changed. Each old product gets its own value back.
- If the codes and names were both in a sort, the copy keeps the new order, and the columns that
  were left out are repaired. That takes four changed cells. Otherwise the columns that moved
  go back.

### Shifts
- A shift takes three moved values and a gap or a spill into a new row, or one value with both. A
  deleted row may stand for the gap, if the shift runs to the bottom of the table. Values that are
  all the same need a cell between them that it emptied.
- A shift of the codes and names takes both ends of the slide, or one and three moved values,
  counted over all the other columns. So even one note goes back, unless it was the deleted
  product's and no other column stayed.
- After such a shift, the copy leaves out the gap until a product is typed there. If they slid up,
  the explanation names every product that went in that save.

### Drags
- A drag takes three overwritten values. It takes five if the value is new to those cells, or if
  most of the column was retyped. Clearing cells, filling blanks, or giving a new value to cells
  that shared an old one, is an edit. So are changes to under half of the cells in a stretch that
  now has one value.
- A drag is followed past cells that were edited after it, up to three together, unless they're as
  many as the dragged ones or most of the column was retyped. Its value isn't new if it came from a
  cell beside it that has since been edited or deleted. If over a tenth of the column had the value
  already, either reading takes five overwritten values. Neither is tried if the save deleted more
  than ten rows, and over a tenth as many as it kept.
- The top cell of a drag, which keeps a new value, may be a new product's.

### Codes and number formats
- A code has lost its zeros if it's now the same number without them, as 041.20 is 41.2. One that
  does so while others keep theirs is an edit.
- A code that's shortened is an accident even if it loses only zeros. While that's open, showing it
  in full and then short again is no new one, and rounding it from either form is an edit.
- Thousands may be marked by commas, points, spaces or apostrophes, and the decimal mark may change,
  as from 9.45 to 9,45. But a cell like 1,250 can be read in two ways. It shows the same as 1250 and
  as 1,25, and not the same as 1.25 or 1.250. Leading zeros and % are never overlooked. Each cell is
  judged by itself, so a damaged 1.250 that's retyped as 1250 goes back.
- An exponent needs a decimal mark before it or a sign of its own, so 12E3 is a code.
- A slip is found even if its column gets one of those formats in the same save.

### The files beside the table
- The copy never adds a row. It leaves out one that an accident added, such as one that cells
  spilled into, if the repair leaves it empty. A row that was blank before the accident stays.
- The copy keeps the table's separator, quoting, line endings and encoding (UTF-8, or else
  Windows-1252). But a cell with a stray quote is quoted, and a value that Windows-1252 lacks makes
  it UTF-8. A save in plain ASCII has the encoding of the one before.
- The copy, the explanation, the checklist and the state follow the table's permissions, or are
  private if they can't. Their owner can always write them. A copy that someone has changed keeps
  its own. Each has its permissions from the moment it appears, and may be moved away at any time.
- `checklist` says on standard error that it has set aside a copy that someone had changed.
- In the explanation, a cell to check has the address that it had in the accident's save, or in the
  save that showed its product, if that was typed into a gap or a spill. On the checklist it has its
  address in the latest save, and its product is labelled as it is in the copy.

### The checklist
- Items are numbered from 1, by row and then column within a save. Numbers aren't used again.
- A cell has one item at most. If it's damaged and edited, and a new explanation lists it too, it
  gets the item with a figure. If an explanation's cell is damaged later and then edited, its item
  closes and a new one opens.
- If a cell was in several accidents before it was edited, its item's is the first. Only dismissing
  that one closes it, and an accident whose alarm has ended can't be dismissed.
- A figure has as many decimals as the value with most, and a decimal comma if any has. A number
  with an exponent gives none, and once a figure has been left out it doesn't come back. What a
  dismissed later accident did to the cell isn't counted in it.
- A value that an accident leaves in a cell never closes its item, even if it's the figure or a
  blank. Giving the cell back what it had before a later accident isn't an edit, if the cell was
  still damaged or that save ends the accident.
- For an item to return, the next save must have its cell back as it was, or its deleted product or
  column back under the same name. The others that went with it return too, with any edit that they
  have now, and so does any that it closed whose cell is as it was. That holds even if the save
  between raised an alarm.
- An item that was opened by a save that's passed over goes, if its cell is to be repaired again.
- If a repair takes over 100 values out of a column, only the first item that needs them lists them,
  and the others refer to it.
- `tick all` succeeds if no item is open. `watch` gives both status lines when either changes, even
  by a tick.

### The log
- That the log isn't one of the table's own files is checked at the start and again for each line,
  under any name or link, even if that file isn't there yet. Nor can it be a folder or a named pipe,
  but /dev/null and /dev/stderr will do.
- A missing log is created at the start. A last line gets its line ending only when there's a line
  to add. The lines are UTF-8 and end in LF, and a control character in a table's name is replaced.
- A line has the time at which the save or the dismissal was taken in, even for an accident that
  comes back. It's written even if the copy can't be, and what a full disk leaves of it stays.
- If a dismissal also closes an accident that it didn't name, that one is logged as ended. An
  accident that was opened without the log still gets a line when it ends or is dismissed.
- A line waits up to 2 seconds for another program's lock on the log. A log that's locked at the
  start counts as usable.
