#!/bin/sh
# Lists a sale of each of 100,000 products with the built program, $PROGRAM.
set -eu

check() {
  code=0
  "$PROGRAM" check stock.csv --settle 10ms > out || code=$?
  test $code = "$1"
}

export LC_ALL=C
awk 'BEGIN {
  for (i = 1; i <= 100000; i++)
    printf "%07d,cloth %d,%d,%d.25\n", i * 7919 % 1000003, i % 5000, i * 31 % 300, i * 613 % 90
}' > products
with_headings() { echo code,fabric,metres,price; cat; }

with_headings < products > stock.csv
check 0

# The metres are sorted alone, and then half a metre is sold of each product.
cut -d, -f3 products | sort -n | paste -d, products - | awk -F, -v OFS=, '{ print $1, $2, $5, $4 }' > damaged
with_headings < damaged > stock.csv
check 1
awk -F, -v OFS=, '{ $3 -= 0.5 } 1' damaged | with_headings > sold.csv
cp sold.csv stock.csv
check 0
paste -d, products damaged | awk -F, '$3 != $7 { print "(" $1 ")", $3 - 0.5 "." }' > wanted
awk '{ print $3, $NF }' stock.csv.checklist.txt | cmp - wanted

# A save is cut short, and then made again.
cp stock.csv.checklist.txt listed
head -n 1000 sold.csv > stock.csv
check 0
cp sold.csv stock.csv
code=0
"$PROGRAM" checklist stock.csv --settle 10ms > out || code=$?
test $code = 1
grep -v '^stock.csv: ' out | cmp - listed

"$PROGRAM" tick stock.csv all > out
test ! -e stock.csv.checklist.txt
