# Spreadsheet Accident Alarm
`sheet-alarm` is for whoever looks after a stock table that several people edit in a hurry, as at a
fabric wholesaler. One slip in a spreadsheet can put every price beside the wrong product, and by
the time someone notices, going back to an old file would lose the day's work.

The program watches the table, on Linux, and compares each save with the last. When it sees a likely
accident, it explains it, and writes a repaired copy that keeps up with later edits. It never
changes the table itself, so you decide whether to take the repair. It recognizes four slips:

- One or more columns, or part of one, are sorted without the rest of the rows.
- Cells are shifted down or up, even those with the codes and names.
- One value is dragged over many.
- Codes lose their leading zeros, or long ones are shortened to the likes of 5.01234E+12.

The table has to be saved as CSV, with commas, semicolons, tabs or bars. Workbooks (.xlsx, .ods) are
refused with a message.

## Try it
You need the Stet toolchain. Start in this project's folder, and run these in one shell. They build
the program, which takes a few minutes, and move to an empty folder.

    stet release -o out/sheet-alarm
    export PATH="$PWD/out:$PATH"
    cd "$(mktemp -d)"

Save a table, and check it. The first save that the program sees is taken to be right.

    printf 'code,fabric,price\n041,Linen,12\n007,Silk,31\n125,Denim,9\n' > stock.csv
    sheet-alarm check stock.csv

Now save it with the prices sorted alone, and check it again.

    printf 'code,fabric,price\n041,Linen,9\n007,Silk,12\n125,Denim,31\n' > stock.csv
    sheet-alarm check stock.csv

That prints the following, with your own date and time.

```text
ALARM in stock.csv

Accident 1, seen 2027-01-08 at 14:05
  It looks as if column C (price) was sorted without the rest of its rows, which left values beside the wrong products in rows 2 to 4.
  The repair changes 3 cells:
    C2 (041): "9" goes back to "12"
    C3 (007): "12" goes back to "31"
    C4 (125): "31" goes back to "9"

stock.csv: 3 cells to repair, listed in stock.csv.alarm.txt.
stock.repaired.csv is a repaired copy that has every later edit.
If it's right, copy it over stock.csv.
If a change was meant, run `sheet-alarm dismiss` with the table and the accident's number.
```

To take the repair, copy it over the table. The next check says `stock.csv: nothing to repair.`

    cp stock.repaired.csv stock.csv
    sheet-alarm check stock.csv

## Watching a table
For real work, start `sheet-alarm watch stock.csv` while the table is right, and leave it running.
It looks at every save until you stop it. An alarm ends when you take the repair, undo the accident
or retype its cells. A deliberate change that looks like a slip raises an alarm too, which you can
dismiss. These are all the commands:

| Command | What it does |
|-|-|
| `sheet-alarm watch stock.csv` | It looks at every save, until it's stopped. |
| `sheet-alarm check stock.csv` | It looks at the latest save once. |
| `sheet-alarm dismiss stock.csv 1` | It accepts accident 1 as deliberate. |
| `sheet-alarm checklist stock.csv` | It looks at the latest save, and prints the cells to check. |
| `sheet-alarm tick stock.csv 2 3` | It takes items 2 and 3 off the checklist. You can also say `all`. |

A save is looked at once it has settled, which is when the file has been closed and left alone for 2
seconds. The option `--settle 10s` changes that. The exit code is 1 if `check` finds something to
repair, or if `checklist` finds something to repair or to check. It's 2 for an error. `watch` stops
with 2 if a folder on the way to the table is moved, or a link there is pointed elsewhere, as when a
backup is restored. Start it again then.

The program keeps these files beside the table:

| File | What it's for |
|-|-|
| stock.repaired.csv | The copy is the latest save with the damage undone. It's there while an accident is open. |
| stock.csv.alarm.txt | The explanation lists every cell that's repaired. |
| stock.csv.checklist.txt | The checklist has the cells to check. It's there while an item is open. |
| stock.repaired.edited-1.csv | If someone changes the copy, their version is set aside under a name like this. |
| .stock.csv.alarm-state | The state holds the last save, the lost values and the checklist, so that a restart forgets nothing. |
| .stock.csv.alarm-draft | Each file has this name while it's being written. If a crash leaves it, the next write removes it. |

## The checklist
A cell that's edited while it's damaged keeps its new value, but that may rest on the wrong old one.
Say the metres are sorted alone, so Linen's 40 becomes 15. Someone sells 5 and types 10. The copy
keeps the 10, and the checklist says:

    1. D2 (0110) has "10". It had "40" before accident 1. The edits since would make that 35.

The figure is what the cell had before the accident, plus or minus each edit since. **It suits sales
and deliveries, and not a recount or a new price.** It's only a suggestion, and never goes into the
copy. It's left out if any of those values isn't a number, is a code with a leading zero, or fits
either decimal mark, like 1,250.

Editing a damaged cell opens an item, unless that puts it right, clears it, or is a new product's
value. Each cell that an explanation asks a person to check is an item too, with no figure. An item
outlasts the alarm, and follows its cell. It closes only in these ways:

- An edit or an undo gives the cell the figure last listed, or what it had before the accident.
- The item is from an explanation, and its cell is edited.
- Its accident is dismissed.
- Its cell is cleared, or its product or column is deleted. If the very next save brings that back,
  the item returns with its number.
- A person ticks it. `tick` goes by the last save that was taken in, and closes nothing if one of
  the numbers isn't open.

## The log
The explanation goes when the alarm ends. For a lasting record, give `watch`, `check`, `checklist`
or `dismiss` the option `--log FILE`. That run adds a line to FILE for each accident that it opens,
ends or dismisses, with the local time:

    2027-01-09 14:05 stock.csv: accident 1 opened in column D (metres).
    2027-01-09 14:20 stock.csv: accident 1 dismissed.
    2027-01-09 15:02 stock.csv: accident 2 opened in column E (price).
    2027-01-09 15:10 stock.csv: accident 2 ended.

**The option isn't remembered, so give it to every run.** If a `check` without it takes in a save
before the watcher does, that save gets no lines.

- Lines from one save or dismissal go by the accident's number. One that comes back is opened again.
- FILE may be anywhere, may be a link, and may be shared by several tables. It's created if it's
  missing, but its folder isn't. If it's moved away, the next line starts a new one.
- It can't be the table, or a file that's kept up to date beside it. Those of other tables aren't
  known, so don't name one: another table would get the lines, and its explanation may be deleted.
- If it can't be used at the start, the command does nothing, and exits with 2. A link into a
  missing folder is reported as "access is denied".
- A later failure is reported, and may lose those lines. The repair is still made, `watch` goes on,
  and the others exit with 2.
- If another program holds a lease on it, as a file server may, a run can be held up for 45 seconds.
- Nothing is logged twice. So a line is also lost if the program is stopped, or the table's disk
  fails, between saving the state and adding the line.

## Limits
These are grouped by what you were doing. The groups that are most likely to hurt come first, and so
do the limits within each. A cell that's "listed" is on the checklist, for a person to check. A slip
that "goes unseen" raises no alarm, and nothing is listed.

### Using formulas
- **The copy has no formulas, and their results aren't repaired.** A CSV file has only the results,
  and a new one counts as an edit. So after a slip of the metres, the copy has the right metres
  beside values and totals that were worked out from the wrong ones, and those aren't listed. Put
  the formulas back when you take the repair.
- A column that's two others multiplied, such as metres times price, isn't taken for a slip of its
  own. One with any other formula may be, and can make a plain shift look like one of the codes and
  names. The gap is then listed, and not repaired. A total that a shift pushes down can leave both
  its old figure and its new one in the copy.

### Taking the repair
- Let a save that takes the repair, or undoes the accident, be seen before you go on working. If
  the same save changes a cell that was damaged, that's taken for an edit of the damaged value, so
  the cell is listed with a wrong figure.
- If you delete the copy under `watch`, it isn't made again until the next save, though the
  explanation still says to use it.
- The copy gets each old value as it was written. So it can mix formats, with 12.25 in a cell that
  was repaired and £9.45 in one that wasn't damaged.

### Cutting out rows, clearing cells, or saving only part of the file
- If a save is cut short, or damaged rows are cut out, or damaged cells are cleared, the very next
  save has to bring them back. After that they're forgotten. So are damaged products that all come
  back changed, whose edits then aren't listed, and those that come back as a column is added or the
  codes lose their zeros. The alarm stays on for the rest, so the copy looks complete.
- A slip in rows that the save before had left out can go unseen.
- A save that's cut short inside a damaged cell of its last row ends that cell's repair. One that's
  cut inside a character such as £ ends the repair of every cell that has one, as does adding a line
  in Windows-1252 to a table in UTF-8. Those cells are listed.

### Inserting or deleting cells, so that the others shift
- **A shift can go unseen if its gap is filled in the same save.**
- A shift up can go unseen if it moves under three values, as where neighbours share a price.
- Several columns that slide down together may be explained as codes and names that slid up, if the
  table ends in a blank row or one of them has few values. The gap is then listed, and not repaired.
- With only two columns, a shift of one and a deleted row can look just like a shift of the other.
- A footer that was caught in a shift may go back into a blank row that's since been inserted among
  the products.

### Changing how numbers and codes are shown
- Barcodes that go straight to the likes of 5011230000000 or 5.01123e+12 can go unseen. So can
  16-digit codes whose last digit becomes 0.
- Codes such as 12E3 and 1-5 that become 1.20E+04 and 01-May can go unseen. They stay that way even
  in a copy that gives the other codes their zeros back.
- Codes that lose their zeros and gain thousands marks in one save can go unseen.
- A damaged cell that still shows the same number hasn't been edited. £, $ or € before or after it,
  marks between thousands, zeros after the decimal mark and an exponent may all come or go. But a
  whole number that gains or loses a mark and three zeros, as from 2 to 2,000, counts as edited.
- Any other new format counts as an edit, so the cell is listed and no longer repaired: rounding,
  a date written another way, (5.00) for -5, a dash for 0, or a unit as in "15 m". A slip that comes
  in the same save as one of those may raise no alarm.

### Sorting
- A column that counts up by one down all the products, in both saves, is taken for line numbers if
  it starts anywhere from 0 to the first product's row number in the sheet. So are product numbers
  that run like that, and sorting all the other columns without them raises no alarm. Line numbers
  that start higher are taken for product numbers, and can raise a false one.
- A sort of a column with few different values can go unseen, if one of them starts with an accent,
  like écru.

### Dragging a value over other cells
- A new value that's dragged over only four other cells can go unseen.
- A new row that a drag covers keeps the dragged value. So does the top cell of a drag whose value
  is new to those cells, even if it was typed at the bottom and dragged up. Both are listed.
- A drag that runs on below the last product leaves rows with just that value in the copy. They're
  listed as new products.

### Adding, replacing or editing products
- A damaged row is recognized by a code of its own, or by half its cells. If it's edited until it
  has neither, it counts as a new product, stays as saved and loses its items. If drags have made
  two rows alike, and one is then edited, moved or deleted, each may get the other's old values.
- Products may be added or deleted in the same save as a slip. But no save shows which value was
  typed for which new product, so a new row's cell stays as saved, even if a sort or a shift has
  left another product's value there. The explanation lists that cell for a person to check, and
  gives the values that the repair takes out of the column. The checklist keeps both once the alarm
  has ended.
- A new product that shares half its cells with one deleted in the same save may be taken for an
  edit of it. If most of a narrow table is replaced at once, that can raise a false alarm.

### Copying a row
- No save shows which of two identical rows is the original. So once a row has been copied, **the
  one that keeps the code is the old product**, and has its repair and its items. While both have
  the code, either may get them, so give the copy its own before you take the repair. If both get
  new codes in one save, the product counts as deleted, and both stay as saved.
- If two such rows come to differ in a damaged cell, through another slip or because each was edited
  in a different one, the old product's cell may be listed and not repaired.

### Shifting the codes and names together
- A product is known by its first two columns, apart from line numbers and columns that were empty
  in every product. If those two are shifted together, each product gets its other cells back, and
  later work goes with the code and name that it was done beside. A product that's typed into the
  gap stays as saved, and its other cells are listed to be checked. One whose code and name went
  counts as deleted, and is named.
- Work in the same save as such a shift can hide it, if it's in the last two or three products. If
  just one other column shows the shift, and a product is typed into the gap in that save, an edit
  just above it or in the last row may be taken for that product's value, and listed as that.
- If the codes and names slide down into a row that has neither, and no further, the copy loses that
  row if it was blank, and otherwise has it in the gap's place. A gap with a line number keeps it.

### Choosing how the file is saved
- The separator is guessed. It may be guessed wrong in a table of semicolons, tabs or bars, if the
  title, a heading and the values all have commas in them.
- A line that ends in CR alone ends in LF in the copy.

## What's proved
A rule that's proved holds for every input, and the compiler checks the proof at each release. One
that's only tested has held in the cases that were tried.

The rules about cells rest on three judgments that are only tested: which row and column of the last
save each cell came from, which changes are accidents, and whether two cells show the same number.
**So it isn't proved that a repair goes to the right product.** If one row is taken for another, it
gets that row's old values.

Each save is compared with the last. But if the last left out or cleared damaged cells, and this one
brings them back, the last is passed over, and the one before it is used.

### The repair
- A save that only sorts whole rows raises no alarm. Nor does one that also adds rows, or one that
  also deletes rows.
- Only cells that are blamed on an open accident are repaired. Each gets back what it held before.
- A damaged cell goes on being repaired until someone edits it. That also ends if its accident is
  dismissed, or a later one that overwrote it is, or if its row holds only cells that a shift pushed
  there and is given a new value.
- A damaged cell that's given another value is no longer repaired, unless a new accident is blamed
  for that, or it's a value that an earlier accident left there, as when the second of two is
  undone. The same number in another format isn't another value.
- A row that had nothing of its own keeps all its cells once it has a value that isn't blamed on an
  accident. That's how a product that's typed in after a slip is kept.
- A dismissal closes the accidents that it names, and they don't come back with cells that were left
  out or cleared. Other accidents' cells are still repaired, unless a dismissed one has overwritten
  them since. Each gets what it held before the first accident that still counts. Naming an accident
  that isn't open changes nothing.

### The checklist
- The checklist has no effect on the repair, and nor does a tick.
- A change that's judged to be an edit on top of damage is listed, unless it gives a listed cell its
  figure or its old value.
- An item keeps its cell, its number and its accident from save to save, until the cell is deleted,
  cleared or given one of those two values. An item from an explanation may close on any edit. An
  accident that changes the cell never closes it.
- Those last two rules are only tested when a save is passed over, and just after one that cleared
  or deleted a listed cell.
- A tick closes just the items that it names, for good. If one isn't open, nothing changes. A
  dismissal closes just the items of its accidents. A closed item can only come back with the very
  next save.

### The files
- The table is never written to. Apart from the log, nothing is written, renamed or removed under
  its name. The log isn't opened or created under that name, and nothing is added until it's been
  found to be another file than the table, whatever names or links lead to them. That can't allow
  for another program that makes the two one file between that look and the write.
- While an accident is open, each save that's taken in gets a copy, unless a file can't be read or
  written. It's made from the table as it was just read, and from the state that was on the disk.
- The state holds the whole of the last save, its repair and its checklist. It's saved before the
  copy, the explanation or the checklist's file is written or removed.

### The log
- Writing to a log that's a regular file only ever adds to its end. Refusing a log that is one
  of the files that are replaced beside the table is only tested.
- The accidents picked for the log are just those that a save or a dismissal opens or closes. One
  counts as dismissed only if it was named. Turning those into lines, and that the lines arrive or a
  failure is reported, are only tested.
- A save's or a dismissal's lines are tried at most once. That's after its state is saved, and its
  other files have been tried. A slow log can still hold up the start of a run, or the next save.

## What's checked on every save
The copy is the latest save with only the listed cells changed, and without the spilled rows that
are then empty. That isn't proved of the code that edits the file. Each copy is read back, in the
table's separator, and compared cell by cell, and the program stops if they differ. It's proved that
the comparison lets no other difference through, and that no copy is written without it.

## What's only tested
Matching rows and columns, telling an accident from an edit, and choosing the cells to blame are
tested on examples and on random working days. Those have one accident or two, among edits and
added, deleted and sorted rows. The random drags and second accidents are in columns whose values
seldom repeat.

The rest of this section is only tested too.

- There's no alarm for a save that both adds and deletes rows, or that changes line numbers.
- Each product keeps its cells and its later edits when the codes and names are shifted.
- A copied product's repair and items go to the row that keeps its code.
- Empty columns change nothing, and a recalculated column isn't blamed.
- Rows that cells spilled into are told from those that were blank before, and a row stays a spill
  when a second shift spills into it.
- A save is passed over when the next brings back what it left out or cleared.
- CSV is read correctly, and the copy keeps the table's encoding, quoting and line endings.
- The checklist's figure is right, and is recognized in a cell. Edits on top of damage are told from
  other changes.
- An explanation's cells become items, items are numbered in order, a cell has one at most, and an
  item closes when it should.
- The explanation and the checklist have the right words.
- The commands `dismiss` and `tick` pass on the numbers that you give, and save the result.
- The watcher waits for a save to settle, and stops when the table's path leads elsewhere.
- The files beside the table get its permissions, links in the folder do no harm, and a copy that
  someone has changed is set aside.
- The state can be read again after a kill, a power cut or a full disk. Those never change what's in
  the log or log anything twice, and nor do runs at the same time.
- The log has the right words, times, order and line endings, and may be moved, locked or a link.

Scripts repair a table of 100,000 rows, at a few seconds a save, or about ten if they shift the
codes and names. Others list a sale of each of those products, and copy a fifth of them. Thousands
of separate accidents in one save take longer. No test uses a network share, or files that belong to
other users.

## Working on the code
NOTES.md has the rules that must always hold, and says where the lines between accidents and edits
are drawn. `stet test` runs the tests, and `sh .ci/run` runs all that a change has to pass. A save
goes through the modules of src/ in this order:

1. settling waits for it, keeper reads it with the state, and csv_file makes it a sheet.
2. memory takes it in, and asks going_back which older save to compare it with.
3. tracing finds where each row and column came from, which is a Pairing. It draws on rows,
   by_names, matcher, readings, columns and copies.
4. detect asks sorts, shifts, slides, drags, zeros and barcodes what has slipped.
5. repair carries the lost values on to the new save, and checklist carries its items.
6. explain puts those into words, and keeper writes the files through folder and logbook.

numbers.stet compares the ways to read a number, and values.stet the ways to tell whether two cells
are the same. The tests in src/end_to_end/ run whole commands, with a file for each subject, and the
scripts in test/ run the built program.
