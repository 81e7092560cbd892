#!/bin/sh
# Runs the built watcher, $PROGRAM, against the ways that real programs save a file.
set -eu

# expect TEST...: stops, and shows what the watcher printed, unless the test passes.
expect() {
  if "$@"; then return; fi
  echo "not true: $*"
  cat out err
  exit 1
}

# wait_for TEST...: waits up to 20 seconds for the test to pass.
wait_for() {
  for _ in $(seq 200); do
    if "$@" > /dev/null 2>&1; then return; fi
    sleep 0.1
  done
  expect "$@"
}

mkdir shop
printf 'code,fabric,price\n041,Linen,12\n007,Silk,31\n125,Denim,9\n003,Velvet,24\n' > good
printf 'code,fabric,price\n41,Linen,12\n7,Silk,31\n125,Denim,9\n3,Velvet,24\n' > stripped
cp good shop/stock.csv

timeout 100 "$PROGRAM" watch shop/stock.csv --settle 200ms > out 2> err &
watcher=$!
trap 'kill $watcher 2> /dev/null || true' EXIT
wait_for grep 'nothing to repair' out

# A save by way of a temporary file.
cp stripped shop/lu1.tmp
mv shop/lu1.tmp shop/stock.csv
wait_for cmp good shop/stock.repaired.csv
wait_for grep 'lost their leading zeros' out

# A save in place that stalls halfway. If it were judged then, the later rows would seem deleted.
{ head -n 2 stripped; sleep 1.5; tail -n +3 stripped | sed s/Silk/Satin/; } > shop/stock.csv
sed s/Silk/Satin/ good > expected
wait_for cmp expected shop/stock.repaired.csv

# Taking the repair ends the alarm.
mv shop/stock.repaired.csv shop/stock.csv
wait_for test ! -e shop/stock.csv.alarm.txt
expect cmp expected shop/stock.csv
expect test "$(grep -c ALARM out)" = 1
expect test ! -s err

# The watcher doesn't go on watching nothing.
mv shop gone
status=0
wait $watcher || status=$?
trap - EXIT
expect test $status = 2
expect grep -q 'folder was moved or removed' err

# It needn't have been started by a shell.
expect env PWD= "$PROGRAM" check good --settle 10ms

# stops_after FOLDER TABLE COMMAND: starts a watcher in the folder, and then runs the command here.
stops_after() {
  rm -rf site old backup current out
  mkdir -p site/shop/data
  cp good site/shop/data/stock.csv
  cp -a site backup
  ln -s site/shop current
  (cd "$1" && exec timeout 20 "$PROGRAM" watch "$2" --settle 200ms) > out 2> err &
  watcher=$!
  wait_for grep 'nothing to repair' out
  sh -c "$3"
  status=0
  wait $watcher || status=$?
  expect test $status = 2
  expect grep -q 'folder was moved or removed' err
}

# Nor does it stay with a folder that's no longer the one where people save.
stops_after . site/shop/data/stock.csv 'mv site old && cp -a old site'
stops_after site/shop/data stock.csv 'mv site/shop old && cp -a old site/shop'
stops_after site/shop data/stock.csv 'mv site old'
stops_after current/data stock.csv 'mv site old && ln -sfn old/shop current'
stops_after . "$PWD/current/data/stock.csv" 'ln -sfn backup/shop current'
stops_after current/data stock.csv 'ln -sfn backup/shop current'
