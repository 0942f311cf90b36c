#!/bin/sh
# Tests the output and exit codes of the built program, $PROGRAM. It runs in an empty folder.
set -eu

# Runs a command, saves what it prints in the files out and err, and checks its exit code.
expect_exit() {
  expected_code=$1
  shift
  code=0
  "$@" > out 2> err || code=$?
  if [ "$code" != "$expected_code" ]; then
    echo "$*: expected exit code $expected_code, but got $code: $(cat err)"
    exit 1
  fi
}

expect_text() {
  grep -qF -- "$2" "$1" || { echo "expected '$2' in $1, but got: $(cat "$1")"; exit 1; }
}

printf 'order_ref,placed_at,subtotal,tax,shipping,refunded\n1,2026-11-10T12:00:00Z,10,2,1,4\n' > in
printf 'platform,order_ref,clicked_at,converted_at,value\nmeta,1,,2026-11-10T12:00:00Z,13\n' > claims
expect_exit 0 "$PROGRAM" in claims
expect_text out '6.34 more than the 6.66 really sold'

# The report in README.md is the one that the sample gives.
project=$(dirname "$0")/..
sample=$project/sample
readme_block() {
  awk -v wanted="$1" '/^```/ { fences++; next } fences == 2 * wanted - 1' "$project/README.md"
}

expect_exit 0 "$PROGRAM" "$sample/orders.csv" "$sample/google.csv" "$sample/meta.csv"
readme_block 1 | diff - out
expect_exit 0 "$PROGRAM" "$sample/orders.csv" "$sample/google.csv" "$sample/meta.csv" \
  --spend "$sample/spend.csv"
{ readme_block 1; echo; readme_block 2; } | diff - out

if [ -w /dev/full ]; then
  expect_exit 3 sh -c '"$PROGRAM" in claims > /dev/full'
fi

# A link is the same file, and two pipes aren't.
ln -s claims linked
expect_exit 2 "$PROGRAM" in claims linked
expect_text err 'linked: that file is already given, as claims'
expect_exit 0 bash -c '"$PROGRAM" in <(cat claims) <(sed s/meta/google/ claims)'
expect_text out 'claim 26.00'

# A copy is noticed even if it can be read only once.
expect_exit 2 bash -c '"$PROGRAM" in claims <(cat claims)'
expect_text err 'that file is a copy of claims'
expect_exit 2 bash -c '"$PROGRAM" in <(cat claims) <(cat claims)'
expect_text err 'that file is a copy of'

# The same goes for spend.
printf 'platform,spend\nmeta,5\n' > spend
ln -s spend costs
expect_exit 2 "$PROGRAM" in claims --spend spend --spend costs
expect_text err 'costs: that file is already given, as spend'
expect_exit 2 bash -c '"$PROGRAM" in claims --spend=spend --spend <(cat spend)'
expect_text err 'that file is a copy of spend'

expect_exit 2 "$PROGRAM" missing claims
expect_text err 'no such file or folder'

expect_exit 0 "$PROGRAM" --help
expect_text out usage
expect_text out '--fee PERCENT'
