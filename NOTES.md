# Notes

## Open questions
- **Which kind of file is the table?** SPEC.md doesn't say. We take it to be CSV, with commas,
  semicolons, tabs or bars. Workbooks (.xlsx, .ods) are refused with a message.
- **What if a deliberate change looks just like a slip,** as when one price is filled down on
  purpose? A saved file can't tell them apart. We raise the alarm, and a person can dismiss it.

## Rules that must always hold
1. Sorting whole rows never raises an alarm.
2. The working file is never modified.
3. A repair changes only the cells blamed on an accident.
4. A cell that was deliberately edited since the accident keeps its newer value.
5. A repair follows its row: later sorting, adding or deleting never puts an old value on another
   product, and never makes the repair forget a cell that's still damaged.
6. Stopping the watcher, or a power cut, doesn't lose the values that a repair needs.
