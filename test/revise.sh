#!/bin/sh
# Checks that revising every date of a site of 30,000 contexts takes under ten seconds, and gives the
# matrix of a site that only ever had the new dates.
set -eu
. "$(dirname "$0")/helpers.sh"
count=30000
seconds=10

dug_site $count > dug
site_dates $count > old_dates
awk -v n=$count 'BEGIN { for (i = 0; i < n; i += 10) print i }' > from_the_top
sort -rn from_the_top > from_the_bottom
shuffle 1 < from_the_top > shuffled

for order in from_the_top from_the_bottom shuffled; do
  awk '{
    print "withdraw date", $1, "from", 0 - $1; print "withdraw date", $1, "by", 5 - $1
    print "date", $1, "from", 6 - $1; print "date", $1, "by", 8 - $1
  }' $order > revisions
  echo "revised $order"
  grep -v withdraw revisions > new_dates
  set_expected 0 new_dates dug
  expect_output 0 old_dates dug revisions
done

# The rest are drawn. All dates move earlier or later, by a little or a lot. A new date is put on its
# context, or on a pit that's then equated with it or renumbered to it. Contexts are taken in batches
# of any size, from the end that has room.
seed=0
for most in 20 500 50000; do
  for order in from_the_top from_the_bottom; do
    seed=$((seed + 1))
    moved=$(awk -v seed=$seed -v most=$most 'BEGIN { srand(seed); print 6 + int(rand() * most) }')
    [ $order = from_the_top ] || moved=$((0 - moved))
    awk -v n=$count -v seed=$seed -v moved=$moved '
      BEGIN { srand(seed) }
      {
        print "withdraw date", $1, "from", 0 - $1; print "withdraw date", $1, "by", 5 - $1
        way = int(rand() * 3)
        at = way == 0 ? $1 : n + $1
        batch = batch "date " at " from " (moved - $1) "\ndate " at " by " (moved + 5 - $1) "\n"
        if (way == 1) batch = batch at " = " $1 "\n"
        if (way == 2) batch = batch "renumber " at " to " $1 "\n"
        if (rand() < 0.7) { printf "%s", batch; batch = "" }
      }
      END { printf "%s", batch }' $order > revisions
    echo "moved by $moved years $order, as drawn from seed $seed"
    site_dates $count $moved > new_dates
    grep = revisions > equations
    set_expected 0 new_dates dug equations
    expect_output 0 old_dates dug revisions
  done
done
