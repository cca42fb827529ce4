#!/bin/sh
# Checks that renumberings give the matrix of a site that was numbered rightly, in under ten seconds.
# A dated site of 10,000 contexts gets a hundred that mend mistyped numbers, a hundred of its topsoil,
# or a hundred that are refused. Last, each of 100,000 dated contexts is renumbered.
set -eu
. "$(dirname "$0")/helpers.sh"
count=10000
seconds=10

# Prints the site's records, with one context in each hundred mistyped on this share of them. All
# is under the topsoil, 0, so that one context is in very many records.
mistyped_site() {
  awk -v n=$count -v share="$1" '
    function typed(i) { return i % 100 == 0 && rand() < share ? n + i : i }
    BEGIN {
      srand(1)
      for (i = 0; i < n; i += 100) if (share > 0) print "context", n + i
      for (i = 1; i < n; i++) {
        for (span = 1; span <= 3 && span <= i; span++) print typed(i), "before", typed(i - span)
        print typed(i), "before", typed(0)
      }
      for (i = 0; i < n; i += 10) {
        print "date", typed(i), "from", -i
        print "date", typed(i), "by", 5 - i
      }
    }'
}

mistyped_site 0 > right
set_expected 0 right

# If a number is mistyped in every record, the right one is new. Otherwise it's in use.
for share in 1 0.5; do
  mistyped_site $share > in
  awk -v n=$count 'BEGIN { for (i = 0; i < n; i += 100) print "renumber", n + i, "to", i }' >> in
  expect_output 0 in
done

# The topsoil is renumbered a hundred times, and ends with the number that it had.
cp right in
awk -v n=$count 'BEGIN {
  for (i = 0; i < 100; i++) print "renumber", i * n, "to", (i + 1) % 100 * n
}' >> in
expect_output 0 in

# Each of these would close a loop through most of the site.
cp right in
awk -v n=$count 'BEGIN { for (i = 1; i <= 100; i++) print "renumber", i, "to", n - i }' >> in
expect_output 1 in
[ "$(grep -c 'is refused: it contradicts' err)" -eq 100 ]

# A renumbering's time mustn't grow with the site's dates. Here every context has some, and is renumbered.
awk 'BEGIN { for (i = 0; i < 100000; i++) { print "date", i, "from", -i; print "date", i, "by", i } }' > in
awk '{ $2 += 100000; print }' in | "$PROGRAM" > expected
awk 'BEGIN { for (i = 0; i < 100000; i++) print "renumber", i, "to", i + 100000 }' >> in
expect_output 0 in
