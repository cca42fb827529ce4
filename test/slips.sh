#!/bin/sh
# Runs the built program, $PROGRAM, on sites of 10,000 contexts where a slip was made and taken back.
# Each has to take under two seconds, and print just what it would without the slip.
set -eu
count=10000

# Runs the files `site`, `slip` and `later` as one, and again with the slip's lines as comments.
expect_no_trace() {
  echo "$1"
  sed 's/^/# /' slip | cat site - later > in
  expected_code=0
  "$PROGRAM" in > expected 2> expected_err || expected_code=$?
  [ $expected_code -le 1 ]

  cat site slip later > in
  code=0
  (ulimit -t 2; "$PROGRAM" in > out 2> err) || code=$?
  [ $code = $expected_code ]
  cmp expected out
  cmp expected_err err
}

awk -v n=$count 'BEGIN {
  for (i = 1; i < n; i++) for (span = 1; span <= 3 && span <= i; span++) print i, "before", i - span
}' > dug
awk -v n=$count 'BEGIN {
  for (i = 0; i < n; i += 10) { print "date", i, "from", -i; print "date", i, "by", 5 - i }
}' > dates
awk -v n=$count 'BEGIN { for (i = 0; i < n; i++) print "ask date", i }' > later

cp dug site
printf 'date 9999 from 1900\nwithdraw date 9999 from 1900\n' > slip
expect_no_trace "a withdrawn date"

sed 's/^/withdraw /' dates | cat dates - > slip
expect_no_trace "two dates withdrawn from every dated context"

echo 'date 10000 from 1900' >> site
printf '10000 before 9999\nwithdraw 10000 before 9999\n' > slip
expect_no_trace "a date that's cut off by a withdrawn observation"

printf '10000 = 9999\nseparate 10000 9999\n' > slip
expect_no_trace "a date that's cut off by a separation"
