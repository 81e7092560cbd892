# Spreadsheet Accident Alarm
`sheet-alarm` watches a stock table that's saved as CSV, on Linux. It compares each settled save
with the last, explains any likely accident, and keeps a repaired copy beside the table as work goes
on. It recognizes:

- a column, part of one or several, sorted without the rest of the rows
- cells shifted down or up
- one value dragged over many
- codes stripped of their leading zeros

Build it with `stet release -o out/sheet-alarm`, and put out/ on your PATH.

    sheet-alarm watch stock.csv      # look at every save, until stopped
    sheet-alarm check stock.csv      # look at the latest save once
    sheet-alarm dismiss stock.csv 1  # accident 1 was deliberate

A save has settled once the file has been closed and left alone for 2 seconds (`--settle 10s`
changes that). The exit code is 1 if `check` finds something to repair, and 2 for an error.

## Try it
    printf 'code,fabric,price\n041,Linen,12\n007,Silk,31\n125,Denim,9\n' > stock.csv
    sheet-alarm check stock.csv
    printf 'code,fabric,price\n041,Linen,9\n007,Silk,12\n125,Denim,31\n' > stock.csv
    sheet-alarm check stock.csv

The second check prints this, and then says what to do next:

    ALARM in stock.csv

    Accident 1, seen 2027-01-08 at 14:05
      It looks as if column C (price) was sorted without the rest of its rows, which left values beside the wrong products in rows 2 to 4.
      The repair changes 3 cells:
        C2 (041): "9" goes back to "12"
        C3 (007): "12" goes back to "31"
        C4 (125): "31" goes back to "9"

To take the repair, copy it over the table: `cp stock.repaired.csv stock.csv`. That ends the alarm,
as does undoing the accident or retyping its cells.

| Beside the table | What it is |
|-|-|
| stock.repaired.csv | The latest save with the damage undone. It's there while an accident is open |
| stock.csv.alarm.txt | The explanation, with every cell that's repaired |
| stock.repaired.edited-1.csv | A repaired copy that someone had changed, set aside |
| .stock.csv.alarm-state | The last save and the lost values, so that a restart forgets nothing |

## Limits
- Products may be added or deleted in the same save as a slip. But no save shows which value was
  typed for which new product, so a new row's cell stays as saved, even if a sort or a shift has
  left another product's value there. The explanation lists that cell for a person to check, and
  gives the values that the repair takes out of the column. Do that before you take the repair,
  which ends the alarm and removes the explanation.
- A column that reads 1, 2, 3 and so on down all the products, in both saves, is taken for line
  numbers. So are product numbers that run from 1 with no gap, and sorting all the other columns
  without them raises no alarm.
- A new product that shares half its cells with one deleted in the same save may be taken for an
  edit of it. If most of a narrow table is replaced at once, that can raise a false alarm.
- With only two columns, a shift of one and a deleted row can look just like a shift of the other.

## What's proved
- A save that has the same rows as the last, in any order, raises no alarm.
- The program never writes, renames or removes anything under the table's name.
- The list of repairs has only cells that are blamed on an accident. Each gets back what that same
  cell held before it.
- A blamed cell that has been given another value is no longer repaired. The exceptions are a new
  accident that blames it, and a return to the value that an earlier accident left there, as when
  the second of two is undone. Showing 12.50 as 12.5 isn't another value.

The last two take for granted which row and column of the last save each cell came from. Working
that out is a judgment, and so is telling an accident from an edit. Both are only tested, on
examples and on random working days. So are reading and writing CSV, sorts that come along with
edits, products that are added or deleted, line numbers (with them, sorted rows aren't the same
rows), the comparing of values, dismissals, settling, links in the folder, and recovery from a kill,
a power cut or a full disk. A script repairs a table of 100,000 rows, at a few seconds a save.

NOTES.md says where the lines between accidents and edits are drawn.
