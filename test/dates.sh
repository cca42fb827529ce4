#!/bin/sh
# Checks that a dated site of 10,000 contexts gives the right matrix in under ten seconds: with its
# dates first or last, with records withdrawn and made again, and with long runs of ever tighter dates.
set -eu
. "$(dirname "$0")/helpers.sh"
count=10000
seconds=10

dug_site $count > dug
shuffle 1 < dug > shuffled

# This is the costliest order. Each date is tighter than the last, for all that it bears on.
awk -v n=$count 'BEGIN {
  for (i = n - 10; i >= 0; i -= 10) print "date", i, "from", -i
  for (i = 0; i < n; i += 10) print "date", i, "by", 5 - i
}' > dates

awk -v n=$count 'BEGIN {
  for (i = 0; i < n; i++) {
    above = i - i % 10
    below = above == i ? i : above + 10
    from = below < n ? "from " (0 - below) ", " : ""
    print "row", i + 1
    print "  " i (i < n - 1 ? " after " i + 1 : "") " (" from "by " 5 - above ")"
  }
}' > expected

expect_output 0 dates dug
expect_output 0 dug dates
expect_output 0 dates shuffled
expect_output 0 shuffled dates

# Every third observation and every date is withdrawn and made again, which changes nothing.
awk 'FILENAME == "dates" || NR % 3 == 0 { print "withdraw", $0; print }' dug dates > remade
expect_output 0 shuffled dates remade

# The file `dates` has to give the same matrix after the site as before it.
expect_quick_when_last() {
  echo "$1"
  set_expected 0 dates dug
  expect_output 0 dug dates
}

awk -v n=$count 'BEGIN {
  for (i = n - 10; i >= 0; i -= 10) for (j = 20; j > 0; j--) print "date", i, "from", 1900 - 2 * i - j
  for (i = 0; i < n; i += 10) for (j = 20; j > 0; j--) print "date", i, "by", 1900 - 2 * i + j
}' > dates
expect_quick_when_last "twenty dates on each side of each dated context"

# The rest are drawn, with about fifty dates on each side of a dated context. Each is tighter than all
# before it, by an uneven step. They go along the site or land anywhere, and the sides come in turn or
# mixed.
seed=0
for places in along anywhere; do
  for sides in in_turn mixed; do
    seed=$((seed + 1))
    awk -v n=$count -v seed=$seed -v places=$places -v sides=$sides '
      function place(k) { return n - 10 - 10 * int((places == "along" ? k / all : rand()) * n / 10) }
      function from(k) { print "date", place(k), "from", years[k] - (places == "along" ? 0 : years[all - 1]) }
      function by(k) { print "date", place(k), "by", years[k] + 5000 }
      BEGIN {
        srand(seed)
        all = 5 * n
        for (k = 0; k < all; k++) years[k] = years[k - 1] + 1 + int(rand() ^ 4 * 90)
        for (k = 0; k < all; k++) { from(k); if (sides == "mixed") by(all - 1 - k) }
        if (sides == "in_turn") for (k = all - 1; k >= 0; k--) by(k)
      }' > dates
    expect_quick_when_last "dates drawn from seed $seed, $places and $sides"
  done
done
