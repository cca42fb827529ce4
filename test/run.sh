#!/bin/sh
# Checks the built program's exit codes and messages, on small files.
set -eu
. "$(dirname "$0")/helpers.sh"

expect_text() {
  grep -qF -- "$2" "$1" || { echo "expected '$2' in $1, but got: $(cat "$1")"; exit 1; }
}

printf '2 before 1\n' > in
printf 'row 1\n  1 after 2\nrow 2\n  2\n' > expected
expect_exit 0 "$PROGRAM" in
diff expected out

printf '1 before 2\n' >> in
expect_exit 1 "$PROGRAM" in
diff expected out
expect_text err 'line 2 is refused: it contradicts 2 before 1'

expect_exit 2 "$PROGRAM" missing
expect_text err 'no such file or folder'

expect_exit 0 "$PROGRAM" --help
expect_text out usage

if [ -w /dev/full ]; then
  expect_exit 3 sh -c '"$PROGRAM" in > /dev/full'
  expect_text err 'the output is incomplete'
fi
