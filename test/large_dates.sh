#!/bin/sh
# Backfills a million slash dates in the wrong order, puts that right, and checks the switch.
set -eu

awards() { "$PROGRAM" db "$@"; }

awk 'BEGIN {
  print "id,awarded" > "in.csv"
  print "id,awarded" > "expected.csv"
  for (n = 1000000; n < 2000000; n++) {
    day = n % 28 + 1; month = int(n / 28) % 12 + 1; year = 1900 + int(n / 336) % 200
    printf "A%d,%d/%d/%d\n", n, day, month, year > "in.csv"
    printf "A%d,%d-%02d-%02d\n", n, year, month, day > "expected.csv"
  }
}'

awards init awarded:text
awards import in.csv
awards migrate retype awarded:date
awards migrate dates mdy

# Each day after the 12th is stuck.
code=0
awards migrate run --batch 50000 > /dev/null 2> stuck || code=$?
[ "$code" = 4 ]
[ "$(grep -c "won't convert" stuck)" = "$(awk -F- '$3 > 12' expected.csv | wc -l)" ]

awards migrate dates dmy
[ "$(awards status | tail -n 1)" = 'dates: dmy' ]
awards migrate review | cut -d, -f1,3 | sed '1s/new://' | cmp - expected.csv
[ "$(awards migrate run)" = switched ]
awards list | cmp - expected.csv
