#!/bin/sh
# Runs the built program, $PROGRAM, on large worlds. settling.py times how long they take to settle.
set -eu
. "$(dirname "$0")/expect.sh"

expect_contradictions() {
  expect_exit 1 "$PROGRAM" check "$2"
  grep -q "^$1 contradictions\{0,1\} in " out || { echo "$2: expected $1 contradictions"; exit 1; }
}

# Cores share the work, and none of that may show in the output. Nor may where the input comes from.
expect_same_however_run() {
  expect_exit 1 "$PROGRAM" "$1" "$2"
  mv out expected
  expect_exit 1 env STET_CORES=1 "$PROGRAM" "$1" "$2"
  cmp out expected
  expect_exit 1 env STET_CORES=1 "$PROGRAM" "$1" - < "$2"
  cmp out expected
  cat "$2" | expect_exit 1 "$PROGRAM" "$1" -
  cmp out expected
}

# A million exact statements that agree, so every loop is a close call.
awk 'BEGIN {
  for (i = 0; i < 1000000; i++) {
    a = i % 200000 + 1
    b = i < 200000 ? a + 1 : int(rand() * 200000) + 1
    printf "%d m%d = %d m%d | Ann\n", b, a, a, b
  }
}' > web
expect_exit 0 "$PROGRAM" check web
expect_line out 'No contradiction in 1,000,000 statements.'
expect_exit 0 "$PROGRAM" range web m150000 m3
expect_line out '1 m150000 = 50000 m3'

echo '1 m150000 = 50000.000000000000000000000000000000001 m3 | Bo' >> web
expect_contradictions 1 web

# One loop of 200,001 statements that climbs to 3^100000, and comes back just short of 1.
awk 'BEGIN {
  for (i = 0; i < 200000; i++) printf "1 m%d = %s m%d | Ann\n", i, i < 100000 ? "3" : "1/3", i + 1
  print "1 m200000 = 0.999999999999999999999999999999 m0 | Bo"
}' > ring
expect_contradictions 1 ring

# A long chain with a quarrel at every link.
awk 'BEGIN {
  for (i = 0; i < 100000; i++) {
    for (k = 1; k <= 3; k++) printf "1 m%d = %d m%d | Ann\n", i, k, i + 1
  }
}' > quarrels
expect_contradictions 100,000 quarrels
expect_exit 1 "$PROGRAM" settle quarrels
expect_line out 'Kept 100,000 of 300,000 statements.'

# Five families with 90 slips.
awk 'BEGIN {
  for (i = 0; i < 300000; i++) {
    a = int(rand() * 30000) + 5
    b = 5 * (int(rand() * (i % 2 ? 10 : 6000)) + 1) + a % 5
    amount = rand() < 0.5 ? a : a " to " a " 1/2"
    if (i % 3333 == 3332) amount = i % 2 ? 2 * a : a ".000000000000000000000000000001"
    printf "%d Realm%d ell = %s Realm%d ell | Ann\n", b, a, amount, b
    if (i % 3333 == 3332) printf "%d Realm%d ell = %d Realm%d ell | Bo\n", b, a, a, b
  }
}' > families
expect_contradictions 90 families
expect_same_however_run check families
expect_same_however_run settle families

# Names that are much alike: 262,144 that are spelled with two characters which differ in one bit,
# and as many spellings of one name. Each takes under a second, or minutes if their hashes collide.
spell_with() {
  awk -v clear="$1" -v set="$2" 'BEGIN {
    for (i = 0; i < 2 ^ 18; i++) {
      name = "é"
      for (bit = 1; bit < 2 ^ 18; bit *= 2) name = name (int(i / bit) % 2 ? set : clear)
      print "1 " name " = 1 ell | Ann"
    }
  }' > alike
  expect_exit 0 timeout 30 "$PROGRAM" check alike
  expect_line out 'No contradiction in 262,144 statements.'
}

spell_with 一 丠
spell_with a A

# Two names of a million words that could each be a plural, and one is. They take under a second, or
# hours if the whole name is looked up for each word.
awk 'BEGIN {
  for (line = 0; line < 2; line++) {
    printf "1"
    for (i = 0; i < 1000000; i++) printf (line && i == 500000 ? " ell" : " ells")
    print " = 1 rod | Ann"
  }
}' > wordy
expect_exit 0 timeout 30 "$PROGRAM" check wordy
[ "$(grep -c '^Note: ' out)" = 1 ]

# A loop of 4,000 ranges that are one part in 10^30 wide, which just fails to close.
awk 'BEGIN {
  for (i = 1; i < 4000; i++) printf "1 m%d = 1 to 1.%030d m%d | Ann\n", i, 1, i + 1
  printf "1 m1 = 1.%030d to 1.%030d m4000 | Bo\n", 4000, 4001
}' > hairs
expect_contradictions 1 hairs
sed 's/4000 to/3999 to/' hairs | expect_exit 0 "$PROGRAM" check -
expect_line out 'No contradiction in 4,000 statements.'
