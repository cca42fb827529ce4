#!/bin/sh
# Runs the built program, $PROGRAM, on sites of 10,000 contexts where a slip was made and taken back.
# Each has to take under two seconds, and print just what it would without the slip.
set -eu
count=10000

# Runs the files `site`, `slip` and `later` as one, and again with the slip's lines as comments.
expect_no_trace() {
  echo "$1"
  sed 's/^/# /' slip | cat site - later > in
  expected_code=0
  "$PROGRAM" in > expected 2> expected_err || expected_code=$?
  [ $expected_code -le 1 ]

  cat site slip later > in
  code=0
  (ulimit -t 2; "$PROGRAM" in > out 2> err) || code=$?
  [ $code = $expected_code ]
  cmp expected out
  cmp expected_err err
}

awk -v n=$count 'BEGIN {
  for (i = 1; i < n; i++) for (span = 1; span <= 3 && span <= i; span++) print i, "before", i - span
}' > dug
awk -v n=$count 'BEGIN {
  for (i = 0; i < n; i += 10) { print "date", i, "from", -i; print "date", i, "by", 5 - i }
}' > dates
awk -v n=$count 'BEGIN { for (i = 0; i < n; i++) print "ask date", i }' > later

cp dug site
printf 'date 9999 from 1900\nwithdraw date 9999 from 1900\n' > slip
expect_no_trace "a withdrawn date"

sed 's/^/withdraw /' dates | cat dates - > slip
expect_no_trace "two dates withdrawn from every dated context"

echo 'date 10000 from 1900' >> site
printf '10000 before 9999\nwithdraw 10000 before 9999\n' > slip
expect_no_trace "a date that's cut off by a withdrawn observation"

printf '10000 = 9999\nseparate 10000 9999\n' > slip
expect_no_trace "a date that's cut off by a separation"

# The rest are drawn. Each has thirty slips, of every kind and on either side, which are taken back in
# any order. The dates that stand are loose enough to let them in. Then every context's bounds are
# looked for, by a question or by a change that's refused, from the top, from the bottom or shuffled.
awk '{ $4 += $3 == "from" ? -100000 : 100000; print }' dates | cat - dug > site
awk -v n=$count 'BEGIN {
  for (pit = n; pit < n + 30; pit++) print "date", pit, pit % 2 ? "from" : "by", pit % 2 ? -pit : pit
  print "date", 2 * n, "from", 9999999
}' >> site

seed=0
for line in 'ask date %d' 'date %d from 9999999' "$((2 * count)) before %d"; do
  for order in 'i' '-i' 'rand()'; do
    seed=$((seed + 1))
    awk -v n=$count -v seed=$seed 'BEGIN {
      srand(seed)
      for (pit = n; pit < n + 30; pit++) {
        at = int(rand() * n)
        kind = int(rand() * 3)
        if (kind == 0) record = "date " at (pit % 2 ? " from -" : " by ") pit
        if (kind == 1) record = pit % 2 ? pit " before " at : at " before " pit
        if (kind == 2) record = pit " = " at
        made = rand()
        printf "%f %s\n", made, record
        printf "%f %s\n", made + 0.01 + rand(), kind == 2 ? "separate " at " " pit : "withdraw " record
      }
    }' | sort -n | cut -d ' ' -f 2- > slip
    awk -v n=$count -v seed=$seed -v line="$line" 'BEGIN {
      srand(seed)
      for (i = 0; i < n; i++) printf "%f " line "\n", '"$order"', i
    }' | sort -n | cut -d ' ' -f 2- > later
    expect_no_trace "slips drawn from seed $seed, and then '$line' in the order of $order"
  done
done
