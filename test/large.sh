#!/bin/sh
# Runs the built program, $PROGRAM, on large worlds.
set -eu

expect_contradictions() {
  code=0
  "$PROGRAM" check "$2" > out || code=$?
  if [ "$code" != 1 ] || ! grep -q "^$1 contradictions\{0,1\} in " out; then
    echo "$2: expected $1 contradictions, but got exit code $code"
    exit 1
  fi
}

# A million exact statements that agree, so every loop is a close call.
awk 'BEGIN {
  for (i = 0; i < 1000000; i++) {
    a = i % 200000 + 1
    b = i < 200000 ? a + 1 : int(rand() * 200000) + 1
    printf "%d m%d = %d m%d | Ann\n", b, a, a, b
  }
}' > web
"$PROGRAM" check web > out
grep -q '^No contradiction in 1,000,000 statements' out
"$PROGRAM" range web m150000 m3 > out
grep -qx '1 m150000 = 50000 m3' out

echo '1 m150000 = 50000.000000000000000000000000000000001 m3 | Bo' >> web
expect_contradictions 1 web

# One loop of 200,001 statements that climbs to 3^100000, and comes back just short of 1.
awk 'BEGIN {
  for (i = 0; i < 200000; i++) printf "1 m%d = %s m%d | Ann\n", i, i < 100000 ? "3" : "1/3", i + 1
  print "1 m200000 = 0.999999999999999999999999999999 m0 | Bo"
}' > ring
expect_contradictions 1 ring

# A long chain with a quarrel at every link.
awk 'BEGIN {
  for (i = 0; i < 100000; i++) {
    for (k = 1; k <= 3; k++) printf "1 m%d = %d m%d | Ann\n", i, k, i + 1
  }
}' > quarrels
expect_contradictions 100,000 quarrels

# Five families with 90 slips. Cores share this work, and none of that may show in the output.
awk 'BEGIN {
  for (i = 0; i < 300000; i++) {
    a = int(rand() * 30000) + 5
    b = 5 * (int(rand() * (i % 2 ? 10 : 6000)) + 1) + a % 5
    amount = rand() < 0.5 ? a : a " to " a " 1/2"
    if (i % 3333 == 3332) amount = i % 2 ? 2 * a : a ".000000000000000000000000000001"
    printf "%d Realm%d ell = %s Realm%d ell | Ann\n", b, a, amount, b
    if (i % 3333 == 3332) printf "%d Realm%d ell = %d Realm%d ell | Bo\n", b, a, a, b
  }
}' > families
expect_contradictions 90 families
STET_CORES=1 "$PROGRAM" check families | cmp - out
cat families | "$PROGRAM" check - | cmp - out

# Names that are much alike: 262,144 that are spelled with two characters which differ in one bit,
# and as many spellings of one name. Each takes under a second, or minutes if their hashes collide.
spell_with() {
  awk -v clear="$1" -v set="$2" 'BEGIN {
    for (i = 0; i < 2 ^ 18; i++) {
      name = "é"
      for (bit = 1; bit < 2 ^ 18; bit *= 2) name = name (int(i / bit) % 2 ? set : clear)
      print "1 " name " = 1 ell | Ann"
    }
  }' > alike
  timeout 30 "$PROGRAM" check alike > out || { echo "names of $1 and $2: exit code $?"; exit 1; }
  grep -q '^No contradiction in 262,144 statements' out
}

spell_with 一 丠
spell_with a A

# Two names of a million words that could each be a plural, and one is. They take under a second, or
# hours if the whole name is looked up for each word.
awk 'BEGIN {
  for (line = 0; line < 2; line++) {
    printf "1"
    for (i = 0; i < 1000000; i++) printf (line && i == 500000 ? " ell" : " ells")
    print " = 1 rod | Ann"
  }
}' > wordy
timeout 30 "$PROGRAM" check wordy > out || { echo "long names: exit code $?"; exit 1; }
[ "$(grep -c '^Note: ' out)" = 1 ]

# A loop of 4,000 ranges that are one part in 10^30 wide, which just fails to close.
awk 'BEGIN {
  for (i = 1; i < 4000; i++) printf "1 m%d = 1 to 1.%030d m%d | Ann\n", i, 1, i + 1
  printf "1 m1 = 1.%030d to 1.%030d m4000 | Bo\n", 4000, 4001
}' > hairs
expect_contradictions 1 hairs
sed 's/4000 to/3999 to/' hairs | "$PROGRAM" check - | grep -q '^No contradiction'

# Settling 20,000 statements about 2,000 measures has to take under ten seconds. The 20 slips are
# spread out, or first, or last. One that comes early is kept, and thousands are set aside for it.
settle_with() {
  awk -v exact_share="$1" -v first="$2" -v gap="$3" 'BEGIN {
    for (i = 0; i < 20000; i++) {
      a = 1000 + (i < 2000 ? i : int(rand() * 2000))
      b = 1000 + int(rand() * (i < 2000 ? i : 2000))
      amount = rand() < exact_share ? a : a - int(rand() * 20) " to " a + int(rand() * 20)
      if (i >= first && i < first + 20 * gap && (i - first) % gap == 0) amount = 2 * a
      printf "%d m%d = %s m%d | Ann\n", b, a, amount, b
    }
  }' > canon
  code=0
  timeout 10 "$PROGRAM" settle canon > out || code=$?
  [ "$code" = 1 ] || { echo "settling $*: exit code $code"; exit 1; }
}

for exact_share in 0 0.5 1; do
  settle_with $exact_share 500 1000
  settle_with $exact_share 10 1
  settle_with $exact_share 19980 1
  grep -qx 'Kept 19,980 of 20,000 statements.' out
done

"$PROGRAM" settle families > out || [ $? = 1 ]
STET_CORES=1 "$PROGRAM" settle - < families | cmp - out

"$PROGRAM" settle quarrels | tail -n 1 | grep -qx 'Kept 100,000 of 300,000 statements.'

# Ranges that agree, each between a measure and one just before it.
awk 'BEGIN {
  for (a = 0; a < 10000; a++) size[a] = 1000 + int(rand() * 9000)
  for (i = 1; i <= 20000; i++) {
    a = i < 10000 ? i : 4 + int(rand() * 9996)
    b = i < 10000 ? a - 1 : a - 2 - int(rand() * 3)
    low = int(100 * size[a] / size[b])
    printf "100 m%d = %d to %d m%d | Ann\n", a, low, low + 1, b
  }
}' > band
timeout 10 "$PROGRAM" settle band > out || { echo "settling a band: exit code $?"; exit 1; }
grep -qx 'Kept 20,000 of 20,000 statements.' out

# 50,000 disputes, each with its own measures.
awk 'BEGIN {
  for (i = 0; i < 50000; i++) {
    printf "1 crown%d = 4 to 5 penny%d | Ann\n", i, i
    printf "1 crown%d = 6 to 7 penny%d | Bo\n", i, i
  }
}' > disputes
code=0
timeout 10 "$PROGRAM" settle disputes > out || code=$?
[ "$code" = 1 ] || { echo "settling disputes: exit code $code"; exit 1; }
grep -qx 'Kept 50,000 of 100,000 statements.' out

# Advice that's 200,000 places long on each side.
awk 'BEGIN { printf "3 a = 1 b | Ann\n0.%0200000d a = 1 b | Bo\n", 1 }' > tiny
timeout 30 "$PROGRAM" settle tiny --places 2 > out || [ $? = 1 ]
awk 'BEGIN {
  printf "  It would fit as: 0.%0200000d a = 0.%0200001d to 0.%0200001d b\n", 1, 3, 4
}' > expected
grep 'would fit' out | cmp - expected
