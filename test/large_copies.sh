#!/bin/sh
# Repairs a table of 100,000 products that starts in column C, and has a column of metres times
# price, with the built program, $PROGRAM. Then a fifth of its rows are copied and given new codes.
set -eu
. "$(dirname "$0")/large_helpers.sh"

edit() { awk -F, -v OFS=, "$1"; }
valued() { edit 'NR > 1 && $3 != "" { $7 = sprintf("%.2f", $5 * $6) } 1'; }
expect_copy() { cut -d, -f1-6 stock.repaired.csv > got; cut -d, -f1-6 | cmp - got; }

awk 'BEGIN {
  print ",,code,fabric,metres,price,value"
  for (i = 1; i <= 100000; i++)
    printf ",,%07d,cloth %d,%d,%d.25,\n", i * 7919 % 1000003, i / 4, 1 + i * 31 % 300, int(i / 4) % 90
}' | valued > meant
cp meant stock.csv
run 0 checklist

edit 'NR > 2 { own = $5; $5 = above; above = own } 1; END { print ",,,," above ",," }' < meant |
  valued > damaged
cp damaged stock.csv
run 1 checklist
test "$(grep -c Accident stock.csv.alarm.txt)" = 1
expect_copy < meant

edit 'NR % 5 == 0 { print } 1' < damaged > stock.csv
run 1 checklist
edit 'NR % 5 == 0 { own = $0; $3 = "new " NR; print; $0 = own } 1' < damaged > stock.csv
run 1 checklist
test "$(wc -l < out)" = 1
paste -d, meant damaged | edit 'NR % 5 == 0 { print "", "", "new " NR, $11, $12, $13 } NR <= 100001' |
  expect_copy
