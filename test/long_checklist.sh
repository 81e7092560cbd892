#!/bin/sh
# Lists a sale of each of 100,000 products with the built program, $PROGRAM.
set -eu
. "$(dirname "$0")/large_helpers.sh"

print_products > products
with_headings < products > stock.csv
run 0 check

# The metres are sorted alone, and then half a metre is sold of each product.
cut -d, -f3 products | sort -n | paste -d, products - | awk -F, -v OFS=, '{ print $1, $2, $5, $4 }' > damaged
with_headings < damaged > stock.csv
run 1 check
awk -F, -v OFS=, '{ $3 -= 0.5 } 1' damaged | with_headings > sold.csv
cp sold.csv stock.csv
run 0 check
paste -d, products damaged | awk -F, '$3 != $7 { print "(" $1 ")", $3 - 0.5 "." }' > wanted
awk '{ print $3, $NF }' stock.csv.checklist.txt | cmp - wanted

# A save is cut short, and then made again.
cp stock.csv.checklist.txt listed
head -n 1000 sold.csv > stock.csv
run 0 check
cp sold.csv stock.csv
run 1 checklist
grep -v '^stock.csv: ' out | cmp - listed

"$PROGRAM" tick stock.csv all > out
test ! -e stock.csv.checklist.txt
