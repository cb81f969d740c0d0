#!/bin/sh
# Splits a million costs on a comma, of which one in ten reads as one number. Their corrections are
# dropped by a rollback, and restored from a saved review.
set -eu

awards() { "$PROGRAM" db/. "$@"; }

awk 'BEGIN {
  print "id,costs" > "in.csv"
  print "id,direct,indirect" > "expected.csv"
  for (n = 1000000; n < 2000000; n++) {
    printf "A%d,\"%d,200\"\n", n, (n % 10 ? n : 1) > "in.csv"
    printf "A%d,%s\n", n, (n % 10 ? n ".00,200.00" : "1200.00,") > "expected.csv"
  }
}'

awards init costs:text
awards import in.csv
awards migrate split costs direct:money indirect:money --on ,
code=0
awards migrate run --migration 1 --batch 50000 > /dev/null 2> stuck || code=$?
[ "$code" = 4 ]
[ "$(grep -c 'reads as one number' stuck)" = 100000 ]

awards migrate review --stuck | sed 's/,,,stuck$/,1200,,stuck/' | awards migrate load -
awards migrate review > saved.csv
awards migrate rollback --migration 1
awards migrate split costs direct:money indirect:money --on ,
[ "$(awards migrate load saved.csv 2> named)" = 'corrected 0, passed over 1,000,000, out of date 0' ]
[ "$(grep -c 'mark its row set' named)" = 100000 ]

sed 's/corrected$/set/' saved.csv | awards migrate load -
awards migrate run --migration 2 --batch 50000 > /dev/null
awards list | cmp - expected.csv
