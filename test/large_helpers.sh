# What the scripts for large tables share. It has no #! line, so it isn't run as a test itself.

export LC_ALL=C

# run CODE COMMAND [OPTION...]: runs the built program, $PROGRAM, on stock.csv, and expects the exit
# code. What it prints is left in the file out.
run() {
  expected_code=$1
  command=$2
  shift 2
  code=0
  "$PROGRAM" "$command" stock.csv --settle 10ms "$@" > out || code=$?
  test $code = "$expected_code"
}

# Prints 100,000 products, in no order.
print_products() {
  awk 'BEGIN {
    for (i = 1; i <= 100000; i++)
      printf "%07d,cloth %d,%d,%d.25\n", i * 7919 % 1000003, i % 5000, i * 31 % 300, i * 613 % 90
  }'
}

with_headings() { echo code,fabric,metres,price; cat; }

# Adds the headings, and a line number for each row that has a code.
numbered() {
  with_headings | awk -F, -v OFS=, '{ print (NR == 1 ? "no" : $1 == "" ? "" : NR - 1), $0 }'
}
