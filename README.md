# measures

Checks that what several authors have said about a fictional world's leagues, barrels and coins can
all be true. It prints the passages that conflict, or the tightest range between two measures.

Build it with `stet build -o tmp/measures`.

## Statements

Each line of a file has a statement, a `|` and its source. Blank lines are ignored, and so are those
that begin with `#`.

    1 league = 3 to 3 1/2 mile      | Ann, The Salt Road, ch. 2
    2 day's ride = 15 to 18 league  | Cy, The Courier, ch. 1
    1 crown = 5 shilling            | Ann, The Salt Road, ch. 3

- Each side has an amount and a measure. An amount is a number, or `LOW to HIGH`, ends included.
- A number is above zero, of any length, and written as `3`, `2.75`, `7/2` or `3 1/2`. It's exact, so
  `0.333` conflicts with `1/3`. Where an author meant "about", enter a range.
- A measure is one or more words, in any case. Keep to the singular, as `mile` and `miles` are two
  measures.

## Commands

`check FILE` prints the contradictions, and the groups of measures that no chain links.

    $ tmp/measures check examples/saltmarch.txt
    Contradiction 1:
      line 14: 1 crown = 5 shilling | Ann, The Salt Road, ch. 3
        so 1 crown is exactly 5 shilling
      line 15: 1 shilling = 12 penny | Bo, Harrow Fair, p. 8
        so 1 shilling is exactly 12 penny
      line 16: 2 crown = 125 penny | Cy, The Courier, ch. 7
        so 1 penny is exactly 2/125 crown
      Together, 1 crown is exactly 5 × 12 × 2/125 = 24/25 crown.
      That's impossible.

    These groups of measures are unrelated to each other:
      league, mile, furlong, day's ride
      tun, barrel, gallon
      crown, shilling, penny

    1 contradiction in 9 statements.

No two contradictions share a statement, and the statements outside them agree. Check again after
mending them, since their statements may be in other loops too.

`range FILE FROM TO` prints how many of one measure make another, with the chain behind each end.

    $ tmp/measures range examples/saltmarch.txt league mile
    1 league = 3 to 10/3 mile (about 3 to 3.33333)

      line 4: 1 league = 3 to 3 1/2 mile | Ann, The Salt Road, ch. 2
        so 1 league is at least 3 mile

      line 6: 2 day's ride = 15 to 18 league | Cy, The Courier, ch. 1
        so 1 league is at most 2/15 day's ride
      line 7: 1 day's ride = 200 furlong | Ann, The Salt Road, ch. 9
        so 1 day's ride is exactly 200 furlong
      line 5: 1 mile = 8 furlong | Bo, Harrow Fair, p. 14
        so 1 furlong is exactly 1/8 mile
      Together, 1 league is at most 2/15 × 200 × 1/8 = 10/3 mile.

    $ tmp/measures range examples/saltmarch.txt "day's ride" barrel
    day's ride and barrel are unrelated: no chain of statements links them.

FILE may be `-` for standard input. The exit code is 1 if a contradiction was printed, 2 for bad
arguments or input, 3 if output was lost, and otherwise 0.

## How it works

A statement gives an upper bound in each direction. src/search.stet looks for the chains with the
smallest products, and for loops whose product is below 1. It compares chains by bounds on their
logarithms, with 24 bits after the point (src/logarithm.stet). Where the bounds overlap,
src/forest.stet compares exact fractions. src/evidence.stet multiplies out every chain to be printed.

On one core, a million statements take about a second and under 350 MB. Two things cost more:
- Each contradiction can take another pass over the statements linked to it. A thousand among a
  million statements took 10 s in a random web, and a minute with all of them around one measure.
- A close call between long chains multiplies long fractions. 33,000 of those, with thousands of
  digits each, took 11 s.

## What's proved

These are about the statements once they've been read, and the findings before they're put in words.
- Every contradiction is a loop whose exact product is below 1, and no sizes for the measures could
  make all of its statements true.
- Each end of a range is the exact product of a chain between the two measures, and the statements
  rule out everything beyond it.

Both hold because each chain that the search proposes is **checked on every run**, and a bad one would
stop the program. That check is proved to accept exactly the valid chains and impossible loops.

The rest is **only tested**:
- That no contradiction is missed, that none share a statement, that a range is the tightest, and that
  "unrelated" is right. These are compared with a plain model, on random worlds full of ties and near
  misses. Nor is the search proved to end.
- That the logarithm bounds hold. They're compared with a 128-bit series.
- Reading the file, and wording the output.
