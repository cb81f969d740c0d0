#!/bin/sh
# Takes a million records through every command, and edits one while backfill is running.
set -eu

awards() { "$PROGRAM" db "$@"; }

awk 'BEGIN {
  print "id,recipient,amount" > "in.csv"
  print "id,last,first,amount,state" > "expected.csv"
  for (n = 1000000; n < 2000000; n++) {
    printf "A%d,Last%d/First%d,$%d.5\n", n, n, n, n > "in.csv"
    amount = n == 1999999 ? "7.00" : n ".50"
    if (n > 1000000) printf "A%d,Last%d,First%d,%s,open\n", n, n, n, amount > "expected.csv"
  }
}'

awards init recipient:text amount:text
awards import in.csv

# Every record is stuck, and every one is named.
awards migrate retype amount:date
code=0
awards migrate run --batch 50000 > /dev/null 2> stuck || code=$?
[ "$code" = 4 ]
[ "$(grep -c "won't convert" stuck)" = 1000000 ]
awards migrate rollback
awards compact

# The long pause holds this run between two batches, where it mustn't be in anyone's way.
awards migrate retype amount:money
awards migrate step
awards migrate step
"$PROGRAM" db migrate run --pause 5m > progress &
runner=$!
trap 'kill -9 "$runner" 2> /dev/null || true' EXIT
until grep -q progress progress; do kill -0 "$runner"; sleep 0.1; done
awards put A1999999 amount=7
awards delete A1000000
awards get A1999999 | grep -q ' 7$'
awards status | grep -q 'progress: 1,000 of 999,999'
kill -9 "$runner"
trap - EXIT
awards migrate run --pause 0s > /dev/null

awards migrate split recipient last:text first:text --on /
awards migrate run --batch 50000 > /dev/null
awards migrate add state:text --fill open
awards migrate run --batch 50000 > /dev/null
awards compact
awards list | cmp - expected.csv
