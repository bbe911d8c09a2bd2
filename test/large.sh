#!/bin/sh
# Runs the built program, $PROGRAM, on a register of 300,000 transmitters. Set ROWS for more.
set -eu
rows=${ROWS:-300000}

cat > receiver.json <<'END'
{"latitude": 10, "longitude": 10, "radius_km": 50, "band_start": "0 Hz",
 "sample_rate": "20 GHz", "channels": 10000000, "harmonics": 3, "harmonic_loss_db": [50, 20]}
END

# Of every four transmitters, one is kept, one is far, one has no location and one is inactive.
# Those that are kept are 11.1 km away, and by turns at -61.9 and -121.9 dBW/m2.
awk -v rows="$rows" 'BEGIN {
  print "site_id,latitude,longitude" > "sites.csv"
  print "license_id,status" > "licenses.csv"
  print "license_id,site_id,frequency,bandwidth,power" > "frequencies.csv"
  for (i = 0; i < rows; i++) {
    print "S" i "," (i % 4 == 1 ? "20,20" : i % 4 == 2 ? "," : "10.1,10") > "sites.csv"
    print "L" i "," (i % 4 == 3 ? "expired" : "active") > "licenses.csv"
    print "L" i ",S" i "," i ".25 kHz,10 Hz," (i % 8 == 0 ? "1 kW" : "0 dBm") > "frequencies.csv"
  }
}'

flag() {
  "$PROGRAM" --receiver receiver.json --sites sites.csv --licenses licenses.csv \
    --frequencies frequencies.csv "$@"
}

# Channels are 1 kHz wide, so the harmonics of i.25 kHz are in channels i, 2i and 3i. Every i that's
# kept is a multiple of 4, so no two of those channels adjoin.
awk -v rows="$rows" 'BEGIN { for (i = 0; i < rows; i += 4) print i "\n" 2 * i "\n" 3 * i }' |
  sort -nu > expected
flag --format ranges > ranges 2> review
tr , '\n' < ranges | cmp expected -

quarter=$((rows / 4))
[ "$(grep -c 'no coordinates' review)" = "$quarter" ]

flag > report
grep -q "^Transmitters: $quarter kept, $quarter inactive, $quarter too far, $quarter in doubt" report

flag --format json > report.json
grep -q "\"flagged_count\":$(grep -c . expected)," report.json

# Those channels are at least 4 apart. A guard of 1 joins none of them, and a guard of 2 joins some.
for guard in 1 2; do
  awk -v guard="$guard" '
    NR > 1 && $1 - last > 2 * guard + 1 { print first "-" last + guard; first = $1 - guard }
    { last = $1 }
    END { print first "-" last + guard }' first=0 expected > widened
  flag --guard "$guard" --format ranges > ranges 2> guarded_review
  tr , '\n' < ranges | cmp widened -
  cmp review guarded_review
done

# The widest guard leaves one range, with all three harmonics of each transmitter that's kept.
flag --guard 100000000000000000000 --format json > report.json
grep -q '"flagged_count":10000000,' report.json
grep -q "\"source_count\":$((3 * quarter))," report.json

# With a threshold, half of those are too weak, and the rest lose their second harmonics.
awk -v rows="$rows" 'BEGIN { for (i = 0; i < rows; i += 8) print i "\n" 3 * i }' |
  sort -nu > expected
flag --threshold -100 --format ranges > ranges 2> review
tr , '\n' < ranges | cmp expected -

eighth=$((rows / 8))
flag --threshold -100 > report
grep -q "^Transmitters: $eighth kept, .* $quarter too far, $eighth too weak, $quarter in doubt" report

# A note of two lines in every row stops the run unless it's asked for, and then changes no range.
mv frequencies.csv one_line_rows.csv
awk '{ print $0 (NR == 1 ? ",note" : ",\"two\nlines, a, b, c, d, e\"") }' one_line_rows.csv \
  > frequencies.csv
expect_refusal() {
  code=0
  flag > report 2> err || code=$?
  [ "$code" = 2 ]
  [ ! -s report ]
  grep -q "$1" err
}

expect_refusal 'frequencies.csv: line 2: .*--multiline'
flag --multiline frequencies --threshold -100 --format ranges > ranges 2> review
tr , '\n' < ranges | cmp expected -

# A second header is found however far down it is.
cat one_line_rows.csv one_line_rows.csv > frequencies.csv
expect_refusal "frequencies.csv: line $((rows + 2)): a second header"
