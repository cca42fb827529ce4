#!/bin/sh
# Checks that records which were made and withdrawn leave no trace on a site of 10,000 contexts. A
# question or a refusal about every context's date then has to take under two seconds in all, and print
# just what it would without them.
set -eu
. "$(dirname "$0")/helpers.sh"
count=10000
seconds=2

# expect_no_trace CODE TITLE
# Runs the files `site`, `withdrawn` and `later` as one, with the second as comments and then as it is.
expect_no_trace() {
  echo "$2"
  sed 's/^/# /' withdrawn > comments
  set_expected "$1" site comments later
  expect_output "$1" site withdrawn later
  cmp expected_err err
}

dug_site $count > dug
site_dates $count > dates
awk -v n=$count 'BEGIN { for (i = 0; i < n; i++) print i }' > from_the_top
sort -rn from_the_top > from_the_bottom
sed 's/^/ask date /' from_the_top > later

cp dug site
printf 'date 9999 from 1900\nwithdraw date 9999 from 1900\n' > withdrawn
expect_no_trace 0 "a withdrawn date"

sed 's/^/withdraw /' dates | cat dates - > withdrawn
expect_no_trace 0 "two dates withdrawn from every dated context"

echo 'date 10000 from 1900' >> site
printf '10000 before 9999\nwithdraw 10000 before 9999\n' > withdrawn
expect_no_trace 0 "a date that's cut off by a withdrawn observation"

printf '10000 = 9999\nseparate 10000 9999\n' > withdrawn
expect_no_trace 0 "a date that's cut off by a separation"

# The rest are drawn. Each has thirty records, of every kind and on either side, which are withdrawn in
# any order. The dates that stand are loose enough to let them in. Then every context's bounds are
# looked for, by a question or by a change that's refused, from the top, from the bottom or shuffled.
awk '{ $4 += $3 == "from" ? -100000 : 100000; print }' dates | cat - dug > site
awk -v n=$count 'BEGIN {
  for (pit = n; pit < n + 30; pit++) print "date", pit, pit % 2 ? "from" : "by", pit % 2 ? -pit : pit
  print "date", 2 * n, "from", 9999999
}' >> site

seed=0
for line in 'ask date %d' 'date %d from 9999999' "$((2 * count)) before %d"; do
  case $line in ask*) later_code=0 ;; *) later_code=1 ;; esac
  for order in from_the_top from_the_bottom shuffled; do
    seed=$((seed + 1))
    awk -v n=$count -v seed=$seed 'BEGIN {
      srand(seed)
      for (pit = n; pit < n + 30; pit++) {
        at = int(rand() * n)
        kind = int(rand() * 3)
        if (kind == 0) record = "date " at (pit % 2 ? " from -" : " by ") pit
        if (kind == 1) record = pit % 2 ? pit " before " at : at " before " pit
        if (kind == 2) record = pit " = " at
        made = rand()
        printf "%f %s\n", made, record
        printf "%f %s\n", made + 0.01 + rand(), kind == 2 ? "separate " at " " pit : "withdraw " record
      }
    }' | sort_by_key > withdrawn
    shuffle $seed < from_the_top > shuffled
    awk -v line="$line" '{ printf line "\n", $1 }' $order > later
    expect_no_trace $later_code "withdrawals drawn from seed $seed, and then '$line' $order"
  done
done
