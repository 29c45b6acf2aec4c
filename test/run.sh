#!/bin/sh
# Tests the output and exit codes of the built program, $PROGRAM. It runs in an empty folder.
set -eu

# Runs a command, saves what it prints in the files out and err, and checks its exit code.
expect_exit() {
  expected_code=$1
  shift
  code=0
  "$@" > out 2> err || code=$?
  if [ "$code" != "$expected_code" ]; then
    echo "$*: expected exit code $expected_code, but got $code: $(cat err)"
    exit 1
  fi
}

expect_text() {
  grep -qF -- "$2" "$1" || { echo "expected '$2' in $1, but got: $(cat "$1")"; exit 1; }
}

printf '1 league = 3 mile | Ann\n1 mile = 8 to 10 furlong | Bo\n' > in
expect_exit 0 "$PROGRAM" check in
expect_text out 'No contradiction in 2 statements.'

expect_exit 0 "$PROGRAM" range in league furlong
expect_text out '1 league = 24 to 30 furlong'

echo '1 league = 30.000000000000000000000000000001 furlong | Cy' >> in
expect_exit 1 "$PROGRAM" check - < in
expect_text out '1 contradiction in 3 statements.'

expect_exit 1 "$PROGRAM" settle in --trust Cy
expect_text out 'Set aside line 2:'

expect_exit 0 "$PROGRAM" range in league mile --settled
expect_text out 'Set aside: line 3.'

expect_exit 2 "$PROGRAM" check missing
expect_text err 'no such file or folder'

expect_exit 0 "$PROGRAM" --help
expect_text out usage
expect_text out '--trust SOURCE'
expect_text out '--places N'
