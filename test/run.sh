#!/bin/sh
# Tests the output and exit codes of the built program, $PROGRAM. It runs in an empty folder.
set -eu
. "$(dirname "$0")/expect.sh"

printf '1 league = 3 mile | Ann\n1 mile = 8 to 10 furlong | Bo\n' > in
expect_exit 0 "$PROGRAM" check in
expect_text out 'No contradiction in 2 statements.'

expect_exit 0 "$PROGRAM" range in league furlong
expect_text out '1 league = 24 to 30 furlong'

echo '1 league = 30.000000000000000000000000000001 furlong | Cy' >> in
expect_exit 1 "$PROGRAM" check - < in
expect_text out '1 contradiction in 3 statements.'

expect_exit 1 "$PROGRAM" settle in --trust Cy
expect_text out 'Set aside line 2:'

expect_exit 0 "$PROGRAM" range in league mile --settled
expect_text out 'Set aside: line 3.'

expect_exit 2 "$PROGRAM" check missing
expect_text err 'no such file or folder'

expect_exit 0 "$PROGRAM" --help
expect_text out usage
expect_text out '--trust SOURCE'
expect_text out '--places N'
