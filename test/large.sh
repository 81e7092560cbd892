#!/bin/sh
# Repairs a table of 100,000 products with the built program, $PROGRAM.
set -eu

check() {
  code=0
  "$PROGRAM" check stock.csv --settle 10ms --log log > out || code=$?
  test $code = "$1"
}

export LC_ALL=C
awk 'BEGIN {
  for (i = 1; i <= 100000; i++)
    printf "%07d,cloth %d,%d,%d.25\n", i * 7919 % 1000003, i % 5000, i * 31 % 300, i * 613 % 90
}' > products
with_headings() { echo code,fabric,metres,price; cat; }

with_headings < products > stock.csv
check 0
sort -t, -k2,2 products > by_fabric
with_headings < by_fabric > stock.csv
check 0

cut -d, -f4 by_fabric | sort -n > prices
cut -d, -f1-3 by_fabric | paste -d, - prices > damaged
with_headings < damaged > stock.csv
check 1
with_headings < by_fabric | cmp - stock.repaired.csv

# The rows are sorted again, and the codes lose their zeros.
sort damaged | sed 's/^0*//' | with_headings > stock.csv
check 1
sort products | with_headings | cmp - stock.repaired.csv
test "$(cut -d' ' -f5,6,9 log | paste -s -d,)" = '1 opened D,2 opened A'

# The repair is taken. Then a product is deleted and the prices slide down, beside line numbers.
numbered() {
  with_headings | awk -F, -v OFS=, '{ print (NR == 1 ? "no" : $1 == "" ? "" : NR - 1), $0 }'
}

cp stock.repaired.csv stock.csv
check 0
sort products | numbered > stock.csv
check 0
sort products | sed 2d > fewer
awk -F, -v OFS=, 'NR > 2 { own = $4; $4 = above; above = own } 1; END { print ",,," above }' fewer |
  numbered > stock.csv
check 1
test "$(grep -c Accident out)" = 1
numbered < fewer | cmp - stock.repaired.csv

# That's undone.
numbered < fewer > stock.csv
check 0
