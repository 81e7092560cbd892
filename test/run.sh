#!/bin/sh
# Tests the output and exit codes of the built program, $PROGRAM. It runs in an empty folder.
set -eu

# Runs a command, saves what it prints in the files out and err, and checks its exit code.
expect_exit() {
  expected_code=$1
  shift
  code=0
  "$@" > out 2> err || code=$?
  if [ "$code" != "$expected_code" ]; then
    echo "$*: expected exit code $expected_code, but got $code: $(cat err)"
    exit 1
  fi
}

expect_text() {
  grep -qF -- "$2" "$1" || { echo "expected '$2' in $1, but got: $(cat "$1")"; exit 1; }
}

mkdir shop
printf 'code,fabric,price\n041,Linen,12\n007,Silk,31\n125,Denim,9\n003,Velvet,24\n' > good
printf 'code,fabric,price\n041,Linen,9\n007,Silk,12\n125,Denim,24\n003,Velvet,31\n' > sorted

cp good shop/stock.csv
chmod 640 shop/stock.csv
expect_exit 0 "$PROGRAM" check shop/stock.csv
cat sorted > shop/stock.csv
stat -c '%i %y %z' shop/stock.csv > stamp
expect_exit 1 "$PROGRAM" check shop/stock.csv
expect_text out 'column C (price) was sorted'
cmp good shop/stock.repaired.csv

# The files beside the table are open to the same people as it is.
for file in stock.repaired.csv stock.csv.alarm.txt .stock.csv.alarm-state; do
  test "$(stat -c %a "shop/$file")" = 640
done

# They follow it when it's made private, even with no new save.
chmod 600 shop/stock.csv
expect_exit 1 "$PROGRAM" check shop/stock.csv
test "$(stat -c %a shop/stock.repaired.csv)" = 600
chmod 640 shop/stock.csv
stat -c '%i %y %z' shop/stock.csv > stamp

# A link that's put in the copy's place can't lead a write to the table.
rm shop/stock.repaired.csv
ln -s stock.csv shop/stock.repaired.csv
expect_exit 2 "$PROGRAM" check shop/stock.csv
stat -c '%i %y %z' shop/stock.csv | cmp - stamp
rm shop/stock.repaired.csv
ln shop/stock.csv shop/stock.repaired.csv
expect_exit 1 "$PROGRAM" check shop/stock.csv
cmp sorted shop/stock.csv
cmp good shop/stock.repaired.csv

# Nor can a hard link lead a change of permissions to it.
ln -f shop/stock.csv shop/stock.csv.alarm.txt
chmod 440 shop/stock.csv
expect_exit 1 "$PROGRAM" check shop/stock.csv
test "$(stat -c %a shop/stock.csv)" = 440

expect_exit 2 "$PROGRAM" check missing.csv
expect_text err 'no such file or folder'

ln -s shop/stock.csv link.csv
for name in missing.csv link.csv shop; do
  expect_exit 2 timeout 20 "$PROGRAM" watch $name
done

expect_exit 0 "$PROGRAM" --help
expect_text out usage
