# What the scripts here share. Each of them runs the built program, $PROGRAM, in an empty folder.

# dug_site COUNT
# Prints the observations of a site that's dug from the top, 0. Each context is under the last three.
dug_site() {
  awk -v n="$1" 'BEGIN {
    for (i = 1; i < n; i++) for (span = 1; span <= 3 && span <= i; span++) print i, "before", i - span
  }'
}

# site_dates COUNT [YEARS]
# Prints two dates for every tenth context of that site, all moved later by any YEARS.
site_dates() {
  awk -v n="$1" -v moved="${2:-0}" 'BEGIN {
    for (i = 0; i < n; i += 10) { print "date", i, "from", moved - i; print "date", i, "by", moved + 5 - i }
  }'
}

# Sorts lines by the number that each begins with, and drops that number.
sort_by_key() {
  sort -n | cut -d ' ' -f 2-
}

# shuffle SEED
shuffle() {
  awk -v seed="$1" 'BEGIN { srand(seed) } { printf "%f %s\n", rand(), $0 }' | sort_by_key
}

# expect_exit CODE COMMAND...
# Runs a command, saves what it prints in the files `out` and `err`, and checks its exit code.
expect_exit() {
  expected_code=$1
  shift
  code=0
  "$@" > out 2> err || code=$?
  if [ "$code" != "$expected_code" ]; then
    echo "$*: expected exit code $expected_code, but got $code: $(head -c 1000 err)"
    exit 1
  fi
}

# run_in_time FILE...
# Runs the files as one, within the $seconds of processor time that the script allows.
run_in_time() {
  cat "$@" > joined
  (ulimit -t "$seconds" && "$PROGRAM" joined)
}

# set_expected CODE FILE...
# Runs the files, checks the exit code, and keeps what's printed as `expected` and `expected_err`.
set_expected() {
  exit_code=$1
  shift
  expect_exit "$exit_code" run_in_time "$@"
  mv out expected
  mv err expected_err
}

# expect_output CODE FILE...
# Runs the files, checks the exit code, and compares the output with the file `expected`.
expect_output() {
  exit_code=$1
  shift
  expect_exit "$exit_code" run_in_time "$@"
  cmp expected out
}
