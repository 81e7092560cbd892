#!/bin/sh
# Repairs slips that come with other work, in 100,000 products, with the built program, $PROGRAM.
set -eu
. "$(dirname "$0")/large_helpers.sh"

# A new product is typed at the bottom, and the codes are sorted alone.
print_products | sort | sed 2d > fewer
numbered < fewer > stock.csv
run 0 check --log log
{ cat fewer; echo 0000000,jersey,50,11.25; } > more
cut -d, -f2- more > rests
cut -d, -f1 more | sort | paste -d, - rests > damaged
numbered < damaged > stock.csv
run 1 check --log log
{ cat fewer; tail -1 damaged; } | numbered | cmp - stock.repaired.csv
grep -q '"0000000"$' stock.csv.alarm.txt

# The repair is taken. Then a price is dragged over half the table, and some of those are edited.
cp stock.repaired.csv meant.csv
cp meant.csv stock.csv
run 0 check --log log
edit() { awk -F, -v OFS=, 'NR % 10 == 0 && NR < 50000 { $5 = NR ".75" } 1'; }
awk -F, -v OFS=, 'NR == 2 { price = $5 } NR > 2 && NR < 50000 { $5 = price } 1' meant.csv |
  edit > stock.csv
run 1 check --log log
test "$(grep -c Accident out)" = 1
edit < meant.csv | cmp - stock.repaired.csv

# The repair is taken. Then the codes and names slide down, and a product is typed into the gap as
# the prices are shown as money.
cp stock.repaired.csv meant.csv
cut -d, -f2- meant.csv > stock.csv
cp stock.csv meant.csv
run 0 check --log log
awk -F, -v OFS=, 'NR > 2 { own = $1 OFS $2; print (NR == 3 ? OFS : above), $3, $4; above = own; next }
  1; END { print above, "", "" }' meant.csv > damaged
cp damaged stock.csv
run 1 check --log log
cmp meant.csv stock.repaired.csv
sed '3s/^,/9999999,felt/; 4,$s/,\([0-9.]*[0-9]\)$/,$\1/' damaged > stock.csv
run 1 check --log log
sed -n 3p stock.csv > typed
sed '2r typed' meant.csv | tr -d '$' > wanted
tr -d '$' < stock.repaired.csv | cmp - wanted
