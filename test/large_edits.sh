#!/bin/sh
# Repairs slips that come with other work, in 100,000 products, with the built program, $PROGRAM.
set -eu

check() {
  code=0
  "$PROGRAM" check stock.csv --settle 10ms --log log > out || code=$?
  test $code = "$1"
}

export LC_ALL=C
awk 'BEGIN {
  for (i = 1; i <= 100000; i++)
    printf "%07d,cloth %d,%d,%d.25\n", i * 7919 % 1000003, i % 5000, i * 31 % 300, i * 613 % 90
}' > products
with_headings() { echo code,fabric,metres,price; cat; }

numbered() {
  with_headings | awk -F, -v OFS=, '{ print (NR == 1 ? "no" : $1 == "" ? "" : NR - 1), $0 }'
}

# A new product is typed at the bottom, and the codes are sorted alone.
sort products | sed 2d > fewer
numbered < fewer > stock.csv
check 0
{ cat fewer; echo 0000000,jersey,50,11.25; } > more
cut -d, -f2- more > rests
cut -d, -f1 more | sort | paste -d, - rests > damaged
numbered < damaged > stock.csv
check 1
{ cat fewer; tail -1 damaged; } | numbered | cmp - stock.repaired.csv
grep -q '"0000000"$' stock.csv.alarm.txt

# The repair is taken. Then a price is dragged over half the table, and some of those are edited.
cp stock.repaired.csv meant.csv
cp meant.csv stock.csv
check 0
edit() { awk -F, -v OFS=, 'NR % 10 == 0 && NR < 50000 { $5 = NR ".75" } 1'; }
awk -F, -v OFS=, 'NR == 2 { price = $5 } NR > 2 && NR < 50000 { $5 = price } 1' meant.csv |
  edit > stock.csv
check 1
test "$(grep -c Accident out)" = 1
edit < meant.csv | cmp - stock.repaired.csv

# The repair is taken. Then the codes and names slide down, and a product is typed into the gap as
# the prices are shown as money.
cp stock.repaired.csv meant.csv
cut -d, -f2- meant.csv > stock.csv
cp stock.csv meant.csv
check 0
awk -F, -v OFS=, 'NR > 2 { own = $1 OFS $2; print (NR == 3 ? OFS : above), $3, $4; above = own; next }
  1; END { print above, "", "" }' meant.csv > damaged
cp damaged stock.csv
check 1
cmp meant.csv stock.repaired.csv
sed '3s/^,/9999999,felt/; 4,$s/,\([0-9.]*[0-9]\)$/,$\1/' damaged > stock.csv
check 1
sed -n 3p stock.csv > typed
sed '2r typed' meant.csv | tr -d '$' > wanted
tr -d '$' < stock.repaired.csv | cmp - wanted
