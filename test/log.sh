#!/bin/sh
# Keeps a log with the built program, $PROGRAM, through real links, locks and devices.
set -eu

# expect TEST...: stops, and shows what was last printed, unless the test passes.
expect() {
  if "$@"; then return; fi
  echo "not true: $*"
  cat out err
  exit 1
}

# check CODE SAVE LOG: saves the table, checks it with that log, and expects the exit code.
check() {
  cp "$2" shop/stock.csv
  code=0
  timeout 60 "$PROGRAM" check shop/stock.csv --settle 10ms --log "$3" > out 2> err || code=$?
  expect test $code = "$1"
  expect cmp "$2" shop/stock.csv
}

mkdir shop records archive
printf 'code,fabric,price\n041,Linen,12\n007,Silk,31\n125,Denim,9\n003,Velvet,24\n' > good
printf 'code,fabric,price\n041,Linen,9\n007,Silk,12\n125,Denim,24\n003,Velvet,31\n' > sorted

# A link may lead to another folder, and to a file that isn't there yet. The time is local.
export TZ=JST-9
ln -s ../archive/january.txt records/current
check 0 good records/current
chmod 660 archive/january.txt
printf 'Kept by the stock room.' >> archive/january.txt
before=$(date '+%F %R')
check 1 sorted "$PWD/records/current"
after=$(date '+%F %R')
opened='stock.csv: accident 1 opened in column C (price).'
expect grep -qxF -e "$before $opened" -e "$after $opened" archive/january.txt
expect test "$(head -n 1 archive/january.txt)" = 'Kept by the stock room.'
expect test -L records/current
expect test "$(stat -c %a archive/january.txt)" = 660

# None of these can be the log, so the save isn't taken in.
mkfifo pipe
ln -s "$PWD/shop/stock.csv" soft
ln shop/stock.csv hard
ln -s shop/stock.csv.checklist.txt dangling
ln -s loop loop
for log in pipe /dev/full soft hard dangling loop shop/stock.repaired.csv; do
  check 2 good $log
  expect grep -q log err
  expect cmp good shop/stock.repaired.csv
done

expect test ! -e shop/stock.csv.checklist.txt

# Nor can a stream that leads to the table.
check 2 good /dev/fd/3 3>> shop/stock.csv

check 0 good /dev/null
cp sorted shop/stock.csv
"$PROGRAM" check shop/stock.csv --settle 10ms --log /dev/stderr 2>&1 > out | cat > err
expect grep -q 'accident 2 opened' err

# Another program's lock costs the line, and nothing else.
cp archive/january.txt kept
exec 3< archive/january.txt
flock 3
check 2 good records/current
exec 3<&-
expect grep -q log err
expect test ! -e shop/stock.repaired.csv
expect cmp kept archive/january.txt

# Several tables add to one log at the same time, and its first line gets just one ending.
printf 'Shared.' > shared
for save in good sorted good; do
  for number in 1 2 3 4; do
    mkdir -p $number
    cp $save $number/stock$number.csv
    "$PROGRAM" check $number/stock$number.csv --settle 10ms --log shared >> out 2>> errors &
  done

  wait
done

expect cmp /dev/null errors
expect test "$(wc -l < shared)" = 9
expect test "$(grep -c '^[-0-9]* [:0-9]* stock[1-4].csv: accident 1 [eo].*\.$' shared)" = 8
