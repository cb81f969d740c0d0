#!/bin/sh
# Reviews a million stuck records, corrects them all, and checks what the switch gives them.
set -eu

awards() { "$PROGRAM" db "$@"; }

awk 'BEGIN {
  print "id,pi" > "in.csv"
  print "id,first,last" > "expected.csv"
  for (n = 1000000; n < 2000000; n++) {
    printf "A%d,Mary Jo Baker%d\n", n, n > "in.csv"
    printf "A%d,Mary Jo,Baker%d\n", n, n > "expected.csv"
  }
}'

awards init pi:text
awards import in.csv
awards migrate split pi first:text last:text --on ' '
awards migrate review --stuck > stuck.csv
[ "$(awards migrate load stuck.csv)" = 'corrected 0, passed over 1,000,000, out of date 0' ]

awk -F, -v OFS=, 'NR > 1 { $3 = "Mary Jo"; $4 = substr($2, 9) } 1' stuck.csv > filled.csv
[ "$(awards migrate load - < filled.csv)" = 'corrected 1,000,000, passed over 0, out of date 0' ]
awards migrate uncorrect A1000000
awards migrate correct A1000000 'first=Mary Jo' last=Baker1000000

awards migrate run --batch 50000 --no-switch > /dev/null
awards compact
awards migrate review | cut -d, -f1,3,4 | sed '1s/new://g' | cmp - expected.csv
awards migrate run
awards list | cmp - expected.csv
