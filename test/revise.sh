#!/bin/sh
# Runs the built program, $PROGRAM, on a site of 30,000 contexts whose dates are all revised. That has
# to take under ten seconds, and give the matrix of a site that only ever had the new dates.
set -eu
count=30000

awk -v n=$count 'BEGIN {
  for (i = 1; i < n; i++) for (span = 1; span <= 3 && span <= i; span++) print i, "before", i - span
}' > dug
awk -v n=$count 'BEGIN { for (i = 0; i < n; i += 10) print i }' > from_the_top
sort -rn from_the_top > from_the_bottom
awk 'BEGIN { srand(1) } { printf "%f %s\n", rand(), $0 }' from_the_top | sort -n | cut -d ' ' -f 2 > shuffled

# Prints every dated context's two dates, moved by this many years.
dates() {
  awk -v moved="$1" '{ print "date", $1, "from", moved - $1; print "date", $1, "by", moved + 5 - $1 }' from_the_top
}

# Runs the file `revised`, and compares its matrix with that of the file `fair`.
expect_fair_matrix() {
  echo "$1"
  "$PROGRAM" fair > expected
  (ulimit -t 10; "$PROGRAM" revised > out)
  cmp expected out
}

for order in from_the_top from_the_bottom shuffled; do
  awk '{
    print "withdraw date", $1, "from", 0 - $1; print "withdraw date", $1, "by", 5 - $1
    print "date", $1, "from", 6 - $1; print "date", $1, "by", 8 - $1
  }' $order > revisions
  dates 0 | cat - dug revisions > revised
  grep -v withdraw revisions | cat - dug > fair
  expect_fair_matrix "revised $order"
done
