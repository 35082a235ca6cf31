#!/bin/sh
# Tests the output and exit codes of the built program, $PROGRAM. It runs in an empty folder.
set -eu

# Runs a command, saves what it prints in the files out and err, and checks its exit code.
expect_exit() {
  expected_code=$1
  shift
  code=0
  "$@" > out 2> err || code=$?
  if [ "$code" != "$expected_code" ]; then
    echo "$*: expected exit code $expected_code, but got $code: $(cat err)"
    exit 1
  fi
}

expect_text() {
  grep -qF -- "$2" "$1" || { echo "expected '$2' in $1, but got: $(cat "$1")"; exit 1; }
}

takes=$(dirname "$0")/../takes

# The replacement's column is the last.
for take in "$takes"/*.take; do
  expect_exit 0 "$PROGRAM" "$take"
  [ "$(grep -cE '^(blended across a (reset|dropout)|moved backward) .* 0$' out)" = 3 ]
done

# This is README.md's example.
expect_exit 0 "$PROGRAM" "$takes/short.take"
expect_text out 'Frames that differ: 4 of 38'
expect_text out '499+529 across reset'
expect_text out 'lens reset at 500ms                 180.0ms  20.0ms'

# In what's printed for an hour's take, each frame has one result, and no sample time goes back.
{ cat "$takes/bad_day.take"; echo 'length 1h'; } > hour.take
expect_exit 0 "$PROGRAM" --csv hour.take
awk -F, '
  $3 != "new" { next }
  $1 != frames++ || $4 !~ /^(measured|held|missing)$/ { wrong++ }
  $9 != "" { if (frames > 1 && $9 < position) wrong++; position = $9 }
  $20 != "" { if (frames > 1 && $20 < lens) wrong++; lens = $20 }
  END { exit wrong || frames != 90000 }
' out

# However long the list is, it has just the frames that differ in the CSV. At this tolerance, that's
# wherever a sensor's mark, readings or time aren't the same.
awk -F, '
  { samples = $5 " " $6 " " $7 " " $9 " " $16 " " $17 " " $18 " " $20 }
  $3 == "old" { old = samples }
  $3 == "new" && samples != old { print $1 }
' out > differing
[ "$(wc -l < differing)" -gt 80000 ]
expect_exit 0 "$PROGRAM" --tolerance 0s hour.take
awk '$1 ~ /^[0-9]+$/ { print $1 }' out | cmp - differing

# This is the longest take that's allowed.
{ cat "$takes/drift.take"; echo 'length 24h'; echo 'fps 1'; } > day.take
expect_exit 0 "$PROGRAM" --summary day.take
grep -qE '^in sync .* 86400$' out

# Each of its frames gets a trim of its own, last first. Every other one is far too large.
awk 'BEGIN {
  for (n = 86399; n >= 0; n--) printf "lens trim at %ds to %dms\n", n, n % 2 ? 1000 : 10
}' >> day.take
expect_exit 0 timeout 60 "$PROGRAM" --summary day.take
grep -qE '^missing +43200 +43200$' out
grep -qE '^in sync .* 43200$' out

# This is README.md's recording.
recordings=$(dirname "$0")/../recordings
expect_exit 0 "$PROGRAM" "$recordings/reset.take" --readings "$recordings/reset.csv" --summary
expect_text out 'lens reset at 150ms                 never  10.0ms'

# An hour's recording at the default rates. The position's stamps are Unix times from a fast clock,
# and the lens's start again every 50 s, uncounted.
awk 'BEGIN {
  for (n = 0; n < 3604 * 250; n++) {
    time = n / 250 - 2
    printf "position,%d,0,%.6f,%.6f,%.3f,0,1700,%.3f,0,0\n", n, 1800000000 + time * 1.0001,
      time + n % 7 / 10000, 2000 * sin(time), 170 * sin(time / 3)
  }
  for (n = 0; n < 3604 * 100; n++) {
    printf "lens,%d,0,%.2f,%.6f,50,3000\n", n, n % 5000 / 100, n / 100 - 2.005
  }
}' > hour.csv
echo 'length 1h' > recorded.take
expect_exit 0 timeout 60 "$PROGRAM" recorded.take --readings hour.csv --summary
[ "$(grep -cE '^lens reset at .* 5\.0ms$' out)" = 72 ]
[ "$(grep -cE '^(blended across a (reset|dropout)|moved backward) .* 0$' out)" = 3 ]
grep -qE '^in sync .* 86400$' out

# A mistake is found even after the take's end, and nothing is printed.
echo 'lens,0,0,0,3603,50,3000' >> hour.csv
expect_exit 1 "$PROGRAM" recorded.take --readings hour.csv --csv
expect_text err 'hour.csv: line 1261401: NUMBER must be above'
[ ! -s out ]

expect_exit 2 "$PROGRAM" recorded.take --readings .

expect_exit 2 "$PROGRAM" recorded.take --readings hour.csv --readings hour.csv
expect_text err '--readings can be given only once'
[ ! -s out ]

# For an hour, the position comes in packets 100 ms apart. The lens is reset as it stalls for 20
# minutes, and its backlog takes 30 more to drain.
awk 'BEGIN {
  for (n = 0; n < 3604 * 250; n++) {
    printf "position,%d,0,%.3f,%.3f,0,0,1700,0,0,0\n", n, n / 250, int(n / 25) / 10 - 1.904
  }
  for (n = 0; n < 3604 * 100; n++) {
    time = n / 100 - 2
    is_reset = time >= 300
    arrival = is_reset && time < 3300 ? 1500 + (time - 300) * 0.6 : time
    printf "lens,%d,%d,%.2f,%.3f,50,3000\n", n, is_reset, n / 100, arrival
  }
}' > backlog.csv
echo 'delay 150ms' >> recorded.take
expect_exit 0 timeout 60 "$PROGRAM" recorded.take --readings backlog.csv --summary
grep -qE '^measured .* 14396$' out
grep -qE '^worst measured error .* 0\.[01]ms$' out

echo 'fps 0' > bad.take
expect_exit 1 "$PROGRAM" bad.take
expect_text err 'line 1: expected a frame rate'

expect_exit 2 "$PROGRAM" missing
expect_text err 'no such file or folder'

# A list that couldn't be written mustn't pass for a whole one.
for option in --csv --tolerance=2ms; do
  expect_exit 3 sh -c '"$@" > /dev/full' sh "$PROGRAM" "$option" "$takes/short.take"
  expect_text err 'the output is incomplete'
done

{ "$PROGRAM" --csv hour.take && echo 0 > code || echo $? > code; } | head -n 1 > out
[ "$(cat code)" = 141 ]

expect_exit 0 "$PROGRAM" --help
expect_text out usage
