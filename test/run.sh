#!/bin/sh
# Tests the output and exit codes of the built program, $PROGRAM. It runs in an empty folder.
set -eu

# Runs a command, saves what it prints in the files out and err, and checks its exit code.
expect_exit() {
  expected_code=$1
  shift
  code=0
  "$@" > out 2> err || code=$?
  if [ "$code" != "$expected_code" ]; then
    echo "$*: expected exit code $expected_code, but got $code: $(cat err)"
    exit 1
  fi
}

expect_text() {
  grep -qF -- "$2" "$1" || { echo "expected '$2' in $1, but got: $(cat "$1")"; exit 1; }
}

expect_exit 0 "$PROGRAM" db init recipient:text amount:money
expect_exit 0 "$PROGRAM" db put A1 recipient=Zoë 'amount=$1,200.5'
expect_exit 0 "$PROGRAM" db list
expect_text out 'A1,Zoë,1200.50'

expect_exit 1 "$PROGRAM" db get A2
expect_text err 'no record A2'

# Latin-1 isn't stored as if it were UTF-8.
expect_exit 2 "$PROGRAM" db put A1 "recipient=$(printf 'Zo\353')"
expect_exit 2 "$PROGRAM" db put "$(printf '\353')"

# Output that's lost is reported like any other file that can't be used.
to_full_disk() { "$PROGRAM" "$@" > /dev/full; }
printf 'id\nA2\n' > rows.csv
echo id,old:amount,new:amount,result > review.csv
for command in list status 'get A1' 'import rows.csv' 'migrate retype amount:text' \
  'migrate review' 'migrate load review.csv' 'migrate rollback' 'migrate add due:date' \
  'migrate step' 'migrate run' 'migrate rollback'; do
  expect_exit 3 to_full_disk db $command
  expect_text err 'the disk is full'
done

# A folder's name may end in /.
expect_exit 0 "$PROGRAM" db/. status
expect_exit 0 "$PROGRAM" new/below/./. init v:text
expect_exit 0 "$PROGRAM" "$PWD/new/below/." put A1 v=kept
expect_exit 0 "$PROGRAM" new/below list
expect_text out A1,kept

expect_exit 0 "$PROGRAM" --help
expect_text out usage
