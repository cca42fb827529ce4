#!/bin/sh
# Runs the built program, $PROGRAM, on a site of 30,000 contexts whose dates are all revised. That has
# to take under ten seconds, and give the matrix of a site that only ever had the new dates.
set -eu
count=30000

awk -v n=$count 'BEGIN {
  for (i = 1; i < n; i++) for (span = 1; span <= 3 && span <= i; span++) print i, "before", i - span
}' > dug
awk -v n=$count 'BEGIN { for (i = 0; i < n; i += 10) print i }' > from_the_top
sort -rn from_the_top > from_the_bottom
awk 'BEGIN { srand(1) } { printf "%f %s\n", rand(), $0 }' from_the_top | sort -n | cut -d ' ' -f 2 > shuffled

# Prints every dated context's two dates, moved by this many years.
dates() {
  awk -v moved="$1" '{ print "date", $1, "from", moved - $1; print "date", $1, "by", moved + 5 - $1 }' from_the_top
}

# Runs the file `revised`, and compares its matrix with that of the file `fair`.
expect_fair_matrix() {
  echo "$1"
  "$PROGRAM" fair > expected
  (ulimit -t 10; "$PROGRAM" revised > out)
  cmp expected out
}

for order in from_the_top from_the_bottom shuffled; do
  awk '{
    print "withdraw date", $1, "from", 0 - $1; print "withdraw date", $1, "by", 5 - $1
    print "date", $1, "from", 6 - $1; print "date", $1, "by", 8 - $1
  }' $order > revisions
  dates 0 | cat - dug revisions > revised
  grep -v withdraw revisions | cat - dug > fair
  expect_fair_matrix "revised $order"
done

# The rest are drawn. All dates move earlier or later, by a little or a lot. A new date is put on its
# context, or on a pit that's then equated with it or renumbered to it. Contexts are taken in batches
# of any size, from the end that has room.
seed=0
for most in 20 500 50000; do
  for order in from_the_top from_the_bottom; do
    seed=$((seed + 1))
    moved=$(awk -v seed=$seed -v most=$most 'BEGIN { srand(seed); print 6 + int(rand() * most) }')
    [ $order = from_the_top ] || moved=$((0 - moved))
    awk -v n=$count -v seed=$seed -v moved=$moved '
      BEGIN { srand(seed) }
      {
        print "withdraw date", $1, "from", 0 - $1; print "withdraw date", $1, "by", 5 - $1
        way = int(rand() * 3)
        at = way == 0 ? $1 : n + $1
        batch = batch "date " at " from " (moved - $1) "\ndate " at " by " (moved + 5 - $1) "\n"
        if (way == 1) batch = batch at " = " $1 "\n"
        if (way == 2) batch = batch "renumber " at " to " $1 "\n"
        if (rand() < 0.7) { printf "%s", batch; batch = "" }
      }
      END { printf "%s", batch }' $order > revisions
    dates 0 | cat - dug revisions > revised
    { dates $moved; cat dug; grep = revisions; } > fair
    expect_fair_matrix "moved by $moved years $order, as drawn from seed $seed"
  done
done
