#!/bin/sh
# Checks the matrices of undated sites of up to 100,000 contexts, far more than a real excavation has.
set -eu
. "$(dirname "$0")/helpers.sh"
count=100000
seconds=30

# One deep sequence, dug from the top. Each context is also observed under the topsoil, 0, and those
# links are all hidden. Then one more line closes a loop through all the rest.
awk -v n=$count 'BEGIN {
  for (i = 1; i <= n; i++) { print i, "before", i - 1; print i, "before", 0 }
}' > deep
awk -v n=$count 'BEGIN {
  for (i = 0; i <= n; i++) { print "row", i + 1; print "  " i (i < n ? " after " i + 1 : "") }
}' > expected
expect_output 0 deep

echo "1 before $count" >> deep
expect_output 1 deep
[ "$(tr ',' '\n' < err | wc -l)" -eq $((count - 1)) ]

# One deposit in many parts, which are all separated again.
awk -v n=$count 'BEGIN {
  for (i = 1; i <= n; i++) print 0, "=", i
  for (i = 1; i <= n; i++) print "separate", 0, i
}' > wide
awk -v n=$count 'BEGIN { print "row 1"; for (i = 0; i <= n; i++) print "  " i }' > expected
expect_output 0 wide

# The order of the observations makes no difference to the matrix. Here most of them fall in the
# middle of what's already known.
awk 'BEGIN {
  for (i = 0; i < 30000; i++) { print i + 20, "before", i; print i + 21, "before", i; print i + 90, "before", i }
}' > in_order
shuffle 1 < in_order > shuffled
set_expected 0 in_order
expect_output 0 shuffled

# A thin layer is found between each two that are known, in the order of digging. That needs about a
# second, so the limit on processor time is only reached if each find moves much of the sequence.
awk -v n=$count 'BEGIN {
  for (i = 0; i < n; i += 2) print i + 2, "before", i
  for (i = 0; i < n; i += 2) { print i + 1, "before", i; print i + 2, "before", i + 1 }
}' > refined
awk -v n=$count 'BEGIN {
  for (i = 0; i <= n; i++) { print "row", i + 1; print "  " i (i < n ? " after " i + 1 : "") }
}' > expected
expect_output 0 refined
