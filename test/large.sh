#!/bin/sh
# Repairs a table of 100,000 products with the built program, $PROGRAM.
set -eu
. "$(dirname "$0")/large_helpers.sh"

print_products > products
with_headings < products > stock.csv
run 0 check --log log
sort -t, -k2,2 products > by_fabric
with_headings < by_fabric > stock.csv
run 0 check --log log

cut -d, -f4 by_fabric | sort -n > prices
cut -d, -f1-3 by_fabric | paste -d, - prices > damaged
with_headings < damaged > stock.csv
run 1 check --log log
with_headings < by_fabric | cmp - stock.repaired.csv

# The rows are sorted again, and the codes lose their zeros.
sort damaged | sed 's/^0*//' | with_headings > stock.csv
run 1 check --log log
sort products | with_headings | cmp - stock.repaired.csv
test "$(cut -d' ' -f5,6,9 log | paste -s -d,)" = '1 opened D,2 opened A'

# The repair is taken. Then a product is deleted and the prices slide down, beside line numbers.
cp stock.repaired.csv stock.csv
run 0 check --log log
sort products | numbered > stock.csv
run 0 check --log log
sort products | sed 2d > fewer
awk -F, -v OFS=, 'NR > 2 { own = $4; $4 = above; above = own } 1; END { print ",,," above }' fewer |
  numbered > stock.csv
run 1 check --log log
test "$(grep -c Accident out)" = 1
numbered < fewer | cmp - stock.repaired.csv

# That's undone.
numbered < fewer > stock.csv
run 0 check --log log
