# Spreadsheet Accident Alarm
`sheet-alarm` watches a stock table that's saved as CSV, on Linux. It compares each settled save
with the last, explains any likely accident, and keeps a repaired copy beside the table as work goes
on. It recognizes:

- a column, part of one or several, sorted without the rest of the rows
- cells shifted down or up, even the codes and names
- one value dragged over many
- codes stripped of their leading zeros, or long ones shortened to the likes of 5.01234E+12

Build it with `stet release -o out/sheet-alarm`, and put out/ on your PATH.

    sheet-alarm watch stock.csv      # look at every save, until stopped
    sheet-alarm check stock.csv      # look at the latest save once
    sheet-alarm dismiss stock.csv 1  # accident 1 was deliberate
    sheet-alarm checklist stock.csv  # look at the latest save, and print the cells to check
    sheet-alarm tick stock.csv 2 3   # items 2 and 3 have been checked (or `all`)

A save has settled once the file has been closed and left alone for 2 seconds (`--settle 10s`
changes that). The exit code is 1 if `check` finds something to repair, or `checklist` something to
repair or to check, and 2 for an error. `watch` stops with 2 if a folder on the way to the table is
moved, or a link there is pointed elsewhere, as when a backup is restored. Start it again then.

## Try it
    printf 'code,fabric,price\n041,Linen,12\n007,Silk,31\n125,Denim,9\n' > stock.csv
    sheet-alarm check stock.csv
    printf 'code,fabric,price\n041,Linen,9\n007,Silk,12\n125,Denim,31\n' > stock.csv
    sheet-alarm check stock.csv

The second check prints this, and then says what to do next:

    ALARM in stock.csv

    Accident 1, seen 2027-01-08 at 14:05
      It looks as if column C (price) was sorted without the rest of its rows, which left values beside the wrong products in rows 2 to 4.
      The repair changes 3 cells:
        C2 (041): "9" goes back to "12"
        C3 (007): "12" goes back to "31"
        C4 (125): "31" goes back to "9"

To take the repair, copy it over the table: `cp stock.repaired.csv stock.csv`. That ends the alarm,
as does undoing the accident or retyping its cells.

| Beside the table | What it is |
|-|-|
| stock.repaired.csv | The latest save with the damage undone. It's there while an accident is open |
| stock.csv.alarm.txt | The explanation, with every cell that's repaired |
| stock.csv.checklist.txt | The cells to check. It's there while an item is open |
| stock.repaired.edited-1.csv | A repaired copy that someone had changed, set aside |
| .stock.csv.alarm-state | The last save, the lost values and the checklist, so that a restart forgets nothing |
| .stock.csv.alarm-draft | One of these files while it's being written. If a crash leaves it, the next write removes it |

## The checklist
Say the metres are sorted alone, so Linen's 40 becomes 15. Someone sells 5 and types 10. The copy
keeps the 10, and the checklist says:

    1. D2 (0110) has "10". It had "40" before accident 1. The edits since would make that 35.

The figure is what the cell had before the accident, plus or minus each edit since. **It suits sales
and deliveries, and not a recount or a new price.** It's only a suggestion, and never goes into the
copy. It's left out if any of those values isn't a number, is a code with a leading zero, or fits
either decimal mark, like 1,250.

Editing a damaged cell opens an item, unless that puts it right, clears it, or is a new product's
value. Each cell that an explanation asks a person to check is an item too, with no figure. An item
outlasts the alarm, and follows its cell. It closes only when:

- an edit or an undo gives the cell the figure last listed, or what it had before the accident
- it's from an explanation, and its cell is edited
- its accident is dismissed
- its cell is cleared, or its product or column deleted. If the very next save brings that back, the
  item returns with its number
- a person ticks it. `tick` goes by the last save that was taken in, and closes nothing if one of
  the numbers isn't open.

## The log
The explanation goes when the alarm ends. For a lasting record, give `watch`, `check`, `checklist`
or `dismiss` the option `--log FILE`. That run adds a line to FILE for each accident that it opens,
ends or dismisses, with the local time:

    2027-01-09 14:05 stock.csv: accident 1 opened in column D (metres).
    2027-01-09 14:20 stock.csv: accident 1 dismissed.
    2027-01-09 15:02 stock.csv: accident 2 opened in column E (price).
    2027-01-09 15:10 stock.csv: accident 2 ended.

**The option isn't remembered, so give it to every run.** If a `check` without it takes in a save
before the watcher does, that save gets no lines.

- Lines from one save or dismissal go by the accident's number. One that comes back is opened again.
- FILE may be anywhere, may be a link, and may be shared by several tables. It's created if it's
  missing, but its folder isn't. If it's moved away, the next line starts a new one.
- It can't be the table, or a file that's kept up to date beside it. Those of other tables aren't
  known, so don't name one.
- If it can't be used at the start, the command does nothing, and exits with 2. A later failure is
  reported, and may lose those lines. The repair is still made, `watch` goes on, and the others exit
  with 2.
- If another program holds a lease on it, as a file server may, a run can be held up for 45 seconds.
- Nothing is logged twice. So a line is also lost if the program is stopped, or the table's disk
  fails, between saving the state and adding the line.

## Limits
- **The copy has no formulas, and their results aren't repaired.** A CSV file has only the results,
  and a new one counts as an edit. So after a slip of the metres, the copy has the right metres
  beside values and totals that were worked out from the wrong ones, and those aren't listed. Put
  the formulas back when you take the repair.
- A column that's two others multiplied, such as metres times price, isn't taken for a slip of its
  own. One with any other formula may be, and can make a plain shift look like one of the codes and
  names. The gap is then listed, and not repaired. A total that a shift pushes down can leave both
  its old figure and its new one in the copy.
- Let a save that takes the repair, or undoes the accident, be seen before you go on working. If
  the same save changes a cell that was damaged, that's taken for an edit of the damaged value, so
  the cell is listed with a wrong figure.
- Products may be added or deleted in the same save as a slip. But no save shows which value was
  typed for which new product, so a new row's cell stays as saved, even if a sort or a shift has
  left another product's value there. The explanation lists that cell for a person to check, and
  gives the values that the repair takes out of the column. The checklist keeps both once the alarm
  has ended.
- A column that counts up by one down all the products, in both saves, is taken for line numbers if
  it starts anywhere from 0 to the first product's row number in the sheet. So are product numbers
  that run like that, and sorting all the other columns without them raises no alarm. Line numbers
  that start higher are taken for product numbers, and can raise a false one.
- A new product that shares half its cells with one deleted in the same save may be taken for an
  edit of it. If most of a narrow table is replaced at once, that can raise a false alarm.
- A new row that a drag covers keeps the dragged value. So does the top cell of a drag whose value
  is new to those cells, even if it was typed at the bottom and dragged up. Both are listed.
- A damaged row is recognized by a code of its own, or by half its cells. If it's edited until it
  has neither, it counts as a new product, stays as saved and loses its items. If drags have made
  two rows alike, and one is then edited, moved or deleted, each may get the other's old values.
- No save shows which of two identical rows is the original. So once a row has been copied, **the
  one that keeps the code is the old product**, and has its repair and its items. While both have
  the code, either may get them, so give the copy its own before you take the repair. If both get
  new codes in one save, the product counts as deleted, and both stay as saved.
- If two such rows come to differ in a damaged cell, through another slip or because each was edited
  in a different one, the old product's cell may be listed and not repaired.
- Several columns that slide down together may be explained as codes and names that slid up, if the
  table ends in a blank row or one of them has few values. The gap is then listed, and not repaired.
- With only two columns, a shift of one and a deleted row can look just like a shift of the other.
- A product is known by its first two columns, apart from line numbers and columns that were empty
  in every product. If those two are shifted together, each product gets its other cells back, and
  later work goes with the code and name that it was done beside. A product that's typed into the
  gap stays as saved, and its other cells are listed to be checked. One whose code and name went
  counts as deleted, and is named.
- If they slide down into a row with no code or name, and no further, the copy loses that row if it
  was blank, and otherwise has it in the gap's place. A gap that has a line number keeps it.
- Work in the same save as such a shift can hide it, if it's in the last two or three products. If
  just one other column shows the shift, and a product is typed into the gap in that save, an edit
  just above it or in the last row may be taken for that product's value, and listed as that.
- A damaged cell that still shows the same number hasn't been edited. £, $ or € before or after it,
  marks between thousands, zeros after the decimal mark and an exponent may all come or go. But a
  whole number that gains or loses a mark and three zeros, as from 2 to 2,000, counts as edited.
- Any other new format counts as an edit, so the cell is listed and no longer repaired: rounding,
  a date written another way, (5.00) for -5, a dash for 0, or a unit as in "15 m". A slip that comes
  in the same save as one of those may raise no alarm.
- The copy gets each old value as it was written. So it can mix formats, with 12.25 in a cell that
  was repaired and £9.45 in one that wasn't damaged.
- The separator is guessed. It may be guessed wrong in a table of semicolons, tabs or bars, if the
  title, a heading and the values all have commas in them.
- If a save is cut short, or damaged rows are cut out, or damaged cells are cleared, the very next
  save has to bring them back. After that they're forgotten. So are damaged products that all come
  back changed, whose edits then aren't listed, and those that come back as a column is added or the
  codes lose their zeros. The alarm stays on for the rest, so the copy looks complete.
- A save that's cut short inside a damaged cell of its last row ends that cell's repair. One that's
  cut inside a character such as £ ends the repair of every cell that has one, as does adding a line
  in Windows-1252 to a table in UTF-8. Those cells are listed.
- A drag that runs on below the last product leaves rows with just that value in the copy. They're
  listed as new products.
- A footer that was caught in a shift may go back into a blank row that's since been inserted among
  the products.
- A table whose lines end in CR alone gets a copy with LF.
- If you delete the copy under `watch`, it isn't made again until the next save.

**These slips can go unseen, with no alarm and nothing listed:**
- a shift whose gap is filled in the same save
- a shift up that moves under three values, as where neighbours share a price
- a new value that's dragged over only four other cells
- a sort of a column with few different values, if one starts with an accent, like écru
- a slip in rows that the save before had left out
- codes that lose their zeros and gain thousands marks in one save
- barcodes that go straight to the likes of 5011230000000 or 5.01123e+12, and 16-digit codes whose
  last digit becomes 0
- codes such as 12E3 and 1-5 that become 1.20E+04 and 01-May

## What's proved
The rules about cells rest on three judgments that are only tested: which row and column of the last
save each cell came from, which changes are accidents, and whether two cells show the same number.
**So it isn't proved that a repair goes to the right product.** If one row is taken for another, it
gets that row's old values.

Each save is compared with the last. But if the last left out or cleared damaged cells, and this one
brings them back, the last is passed over, and the one before it is used.

The repair
- A save that only sorts whole rows raises no alarm. Nor does one that also adds rows, or one that
  also deletes rows.
- Only cells that are blamed on an open accident are repaired. Each gets back what it held before.
- A damaged cell goes on being repaired until someone edits it. That also ends if its accident is
  dismissed, or a later one that overwrote it is, or if its row holds only cells that a shift pushed
  there and is given a new value.
- A damaged cell that's given another value is no longer repaired, unless a new accident is blamed
  for that, or it's a value that an earlier accident left there, as when the second of two is
  undone. The same number in another format isn't another value.
- A row that had nothing of its own keeps all its cells once it has a value that isn't blamed on an
  accident. That's how a product that's typed in after a slip is kept.
- A dismissal closes the accidents that it names, and they don't come back with cells that were left
  out or cleared. Other accidents' cells are still repaired, unless a dismissed one has overwritten
  them since. Each gets what it held before the first accident that still counts. Naming an accident
  that isn't open changes nothing.

The checklist
- The checklist has no effect on the repair, and nor does a tick.
- A change that's judged to be an edit on top of damage is listed, unless it gives a listed cell its
  figure or its old value.
- An item keeps its cell, its number and its accident from save to save, until the cell is deleted,
  cleared or given one of those two values. An item from an explanation may close on any edit. An
  accident that changes the cell never closes it.
- Those last two rules are only tested when a save is passed over, and just after one that cleared
  or deleted a listed cell.
- A tick closes just the items that it names, for good. If one isn't open, nothing changes. A
  dismissal closes just the items of its accidents. A closed item can only come back with the very
  next save.

The files
- The table is never written to. Apart from the log, nothing is written, renamed or removed under
  its name. The log isn't opened or created under that name, and nothing is added until it's been
  found to be another file than the table, whatever names or links lead to them. That can't allow
  for another program that makes the two one file between that look and the write.
- While an accident is open, each save that's taken in gets a copy, unless a file can't be read or
  written. It's made from the table as it was just read, and from the state that was on the disk.
- The state holds the whole of the last save, its repair and its checklist. It's saved before the
  copy, the explanation or the checklist's file is written or removed.

The log
- Writing to a log that's a regular file only ever adds to its end. Refusing a log that is one
  of the files that are replaced beside the table is only tested.
- The accidents picked for the log are just those that a save or a dismissal opens or closes. One
  counts as dismissed only if it was named. Turning those into lines, and that the lines arrive or a
  failure is reported, are only tested.
- A save's or a dismissal's lines are tried at most once. That's after its state is saved, and its
  other files have been tried. A slow log can still hold up the start of a run, or the next save.

## What's checked on every save
The copy is the latest save with only the listed cells changed, and without the spilled rows that
are then empty. That isn't proved of the code that edits the file. Each copy is read back, in the
table's separator, and compared cell by cell, and the program stops if they differ. It's proved that
the comparison lets no other difference through, and that no copy is written without it.

## What's only tested
Matching rows and columns, telling an accident from an edit, and choosing the cells to blame are
tested on examples and on random working days. Those have one accident or two, among edits and
added, deleted and sorted rows. The random drags and second accidents are in columns whose values
seldom repeat.

These are only tested too:
- that there's no alarm for a save that both adds and deletes rows, or that changes line numbers
- that each product keeps its cells and its later edits when the codes and names are shifted
- that a copied product's repair and items go to the row that keeps its code
- that empty columns change nothing, and that a recalculated column isn't blamed
- which rows are spills and which were blank before, and that a row stays a spill when a second
  shift spills into it
- that a save is passed over when the next brings back what it left out or cleared
- reading CSV, and that the copy keeps the table's encoding, quoting and line endings
- the figure, whether a cell shows it, and which changes are edits on top of damage
- the items that come from an explanation, the order of the numbers, that a cell has one item at
  most, and that an item closes when it should
- the words of the explanation and the checklist
- that the commands `dismiss` and `tick` pass on the numbers that you give, and save the result
- that the watcher stops when the table's path leads elsewhere
- settling, permissions, links in the folder, and setting aside a copy that someone has changed
- that the state can be read again after a kill, a power cut or a full disk
- that those never change what's in the log or log anything twice, and nor do runs at the same time
- the log's words, times, order and line endings, and that it may be moved, locked or a link

Scripts repair a table of 100,000 rows, at a few seconds a save, or about ten if they shift the
codes and names. Others list a sale of each of those products, and copy a fifth of them. Thousands
of separate accidents in one save take longer.

NOTES.md says where the lines between accidents and edits are drawn.
