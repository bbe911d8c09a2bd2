#!/bin/sh
# Runs the built program, $PROGRAM, on the example. It starts in an empty folder.
set -eu

cp "$(dirname "$0")"/../example/* .
flag() {
  "$PROGRAM" --receiver receiver.json --sites sites.csv --licenses licenses.csv \
    --date 2027-01-08 "$@"
}

# Runs a command, saves what it prints in the files out and err, and checks its exit code.
expect_exit() {
  expected_code=$1
  shift
  code=0
  "$@" > out 2> err || code=$?
  if [ "$code" != "$expected_code" ]; then
    echo "$*: expected exit code $expected_code, but got $code: $(cat err)"
    exit 1
  fi
}

expect_exit 0 flag --frequencies frequencies.csv
diff report.txt out

expect_exit 0 flag --frequencies frequencies.csv --threshold -150
diff threshold_report.txt out

expect_exit 2 flag --frequencies missing
grep -q 'missing: no such file or folder' err

printf 'license_id,site_id,frequency,bandwidth\n\351,S1,1 MHz,1 kHz\n' > latin1.csv
expect_exit 2 flag --frequencies latin1.csv
grep -q 'latin1.csv: .*UTF-8' err

flag_to_full_disk() { flag --frequencies frequencies.csv > /dev/full; }
expect_exit 3 flag_to_full_disk

# With the bare ranges, the list for review is the part of the report that goes to standard error.
ranges_with_full_log() { flag --frequencies "$1" --format ranges 2> /dev/full; }
expect_exit 3 ranges_with_full_log frequencies.csv

grep -v S4 frequencies.csv > nothing_to_review.csv
expect_exit 0 ranges_with_full_log nothing_to_review.csv
