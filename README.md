# measures

This program is for the editor of a fictional world that several authors share. Each author has said
how some of its leagues, barrels and coins compare, and the program checks that those statements can all
be true. It prints the passages that conflict, or the tightest range between two measures. If you tell
it whom to trust, it also settles which statements stand, and how to mend the rest.

## Checking a world

Build the program from the top of this project:

    stet build -o tmp/measures

A world is a text file. Each line has a statement, a `|` and the statement's source. An amount may be a
single number or a range. These lines are from examples/saltmarch.txt:

    1 league = 3 to 3 1/2 mile      | Ann, The Salt Road, ch. 2
    2 day's ride = 15 to 18 league  | Cy, The Courier, ch. 1
    1 crown = 5 shilling            | Ann, The Salt Road, ch. 3

`check FILE` prints each contradiction, with the arithmetic that shows it. It also lists the groups of
measures that no chain of statements links.

    $ tmp/measures check examples/saltmarch.txt
    Contradiction 1:
      line 14: 1 crown = 5 shilling | Ann, The Salt Road, ch. 3
        so 1 crown is exactly 5 shilling
      line 15: 1 shilling = 12 penny | Bo, Harrow Fair, p. 8
        so 1 shilling is exactly 12 penny
      line 16: 2 crown = 125 penny | Cy, The Courier, ch. 7
        so 1 penny is exactly 2/125 crown
      Together, 1 crown is exactly 5 × 12 × 2/125 = 24/25 crown.
      That's impossible.

    These groups of measures are unrelated to each other:
      league, mile, furlong, day's ride
      tun, barrel, gallon
      crown, shilling, penny

    1 contradiction in 9 statements.

No two contradictions share a statement, and the statements outside them agree. Check again after
mending them, since their statements may be in other loops too.

## Comparing two measures

`range FILE FROM TO` prints how many of one measure make another, with the chain behind each end.

    $ tmp/measures range examples/saltmarch.txt league mile
    1 league = 3 to 10/3 mile (about 3 to 3.33333)

      line 4: 1 league = 3 to 3 1/2 mile | Ann, The Salt Road, ch. 2
        so 1 league is at least 3 mile

      line 6: 2 day's ride = 15 to 18 league | Cy, The Courier, ch. 1
        so 1 league is at most 2/15 day's ride
      line 7: 1 day's ride = 200 furlong | Ann, The Salt Road, ch. 9
        so 1 day's ride is exactly 200 furlong
      line 5: 1 mile = 8 furlong | Bo, Harrow Fair, p. 14
        so 1 furlong is exactly 1/8 mile
      Together, 1 league is at most 2/15 × 200 × 1/8 = 10/3 mile.

    $ tmp/measures range examples/saltmarch.txt "day's ride" barrel
    day's ride and barrel are unrelated: no chain of statements links them.

## Settling conflicts

`settle FILE` decides which statements stand. It takes them in order, and keeps each one that can be
true along with those kept so far. Any other is set aside, and is printed with the loop that rules it
out and with advice on what would fit. `--trust SOURCE` moves a source's statements up the order.

    $ tmp/measures settle examples/saltmarch.txt --trust Cy
    Set aside line 15:
      line 14: 1 crown = 5 shilling | Ann, The Salt Road, ch. 3
        so 1 crown is exactly 5 shilling
      line 15: 1 shilling = 12 penny | Bo, Harrow Fair, p. 8
        so 1 shilling is exactly 12 penny
      line 16: 2 crown = 125 penny | Cy, The Courier, ch. 7
        so 1 penny is exactly 2/125 crown
      Together, 1 crown is exactly 5 × 12 × 2/125 = 24/25 crown.
      That's impossible.
      It would fit as: 1 shilling = 25/2 penny

    Kept 8 of 9 statements.

Add `--places 2` to get the advice in decimals. If one line turns up in loop after loop, suspect that
line: a slip that comes early in the order is kept, and every sound statement that conflicts with it is
then set aside.

With `--settled` or `--trust`, `range` answers from the kept statements alone.

    $ tmp/measures range examples/saltmarch.txt crown penny --trust Cy
    1 crown = 125/2 penny (about 62.5)

      line 16: 2 crown = 125 penny | Cy, The Courier, ch. 7
        so 1 crown is exactly 125/2 penny
    Set aside: line 15.

## What's proved, and what's only tested

The program is written in Stet, whose compiler proves claims about code. The search itself isn't
proved, nor that it ends. Its answers are **checked on every run**, at any size, and a wrong one would
stop the program. It's proved that an answer that gets past those checks has these properties:
- **Nobody is accused wrongly.** A contradiction is a loop whose exact product shows that its statements
  can't all be true. No two that `check` prints share a statement, though those of `settle` may.
- **No mismatch is missed.** The statements outside the loops that `check` prints can all be true at
  once. A range is only given if all the statements of its group can be, less any that were set aside.
- **A range is the tightest.** Each end is the exact product of a chain between the two measures. The
  statements rule out everything beyond the ends, and allow every fraction between them. A settled
  range goes by the kept statements alone.
- **Settling is fair.** The kept statements can all be true at once. Each of the others is in an
  impossible loop, whose other statements are all kept and come before it by rank and line.
- **The advice is safe.** It's about the same two measures, and all of it is true whenever the kept
  statements are. Before any rounding, it's the tightest range that they allow.
- **A passage says what was used.** Each quoted line is read again, and has to give the same measures
  and the same range as the statement that was used. Its source and line number are only tested.

These are proved of the code itself, apart from a few small checks as it runs, such as that a division
leaves no remainder:
- No chain of statements links two measures that are called unrelated.
- Each amount that's accepted gets the exact value that was typed, and a statement's range is exactly
  its right side divided by its left. Storing a statement and looking it up don't change it.
- Exact statements give the measures sizes as the file is read. A statement that fits those sizes goes
  on fitting as more is read, so `check` needn't store it.
- The quick comparisons, by logarithms and by leading bits, are never wrong, though they may leave a
  close call open. The search's use of them is left to the checks above.
- Each "so" sentence is true if its statement is, and each "Together" sentence if its chain is. Their
  amounts, and the ends of a range, are written with their exact values.
- Without `--places`, the amounts in a line of advice are written with their exact values.
- With `--places N`, the left amount is still exact, and the right ones allow all that the exact advice
  does. Each is exact if N places can hold it. Otherwise it's rounded outward by less than 1 in the Nth
  place, or for a smaller amount, in the place of its first digit other than 0.
- Advice comes with a second set of amounts just if it isn't exact itself, and those are exact.

Everything else is **only tested**, and that includes the following:
- **The statements above are the file's, and all of them.** That takes in cutting the file into lines,
  refusing the bad ones, telling which names are one measure, and losing no statement on the way to the
  checks. The tests compare these with a simpler reader, in src/plain/.
- The measures and options on the command line are the ones that are used.
- No check ever stops the program, and no good line is refused.
- A contradiction that `range` prints is linked to both measures, and the measures that `check` lists as
  one group are all linked.
- Each source gets the right rank, and format characters don't change it.
- A line of advice keeps the left amount that was typed.
- `--places` changes nothing but the advice. Its right amounts are decimals, its left one is whenever it
  can be, there are no spare zeros, and equal ends are one number. The second set of amounts is printed,
  as `Rounded outward from`.
- The count of kept statements, the order of the blocks and the lines that a settled range lists are
  right.
- The sentences, ranges, names and passages are put on the page as they should be, with fractions in
  lowest terms. The six rounded digits, the notes on plurals and the exit code are right.
- The tuned search finds the very same loops and chains as the simpler one in src/plain/.

Small worlds full of ties and near misses are compared with a plain model, src/model.tests. For worlds
of hundreds of measures, test/audit.py reads the built program's output, compares each quotation with
the file, and works each answer out again by itself. test/large.sh checks very large worlds, and
test/settling.py times the settling of many shapes. Both Python scripts need Python 3.

The claims to read first are in src/search.stet, src/canon.stet, src/advice.stet, src/amounts.stet,
src/world.stet and src/argument.stet. They rest on src/statement.stet, which says what a statement
means, and src/numeral.stet, which says what a written number means. AGENTS.md describes the rest
of the code.

## The rules in full

NOTES.md has the rules that must always hold, and a few finer ones that aren't here.

### Lines and amounts
- Blank lines are ignored, and so are those that begin with `#`. A comment is ignored whatever it says,
  so a statement that's run on to a comment is part of it.
- Before the text of any line, a byte order mark counts as a space, so files that begin with one can be
  joined.
- Each side of a statement has an amount and a measure. An amount is a number, or `LOW to HIGH` with
  both ends included.
- A number is above zero, may be of any length, and is written as `3`, `2.75`, `7/2` or `3 1/2`. A point
  is always a decimal point, so `1.000` is one, and not a thousand.
- A number is exact, so `0.333` conflicts with `1/3`. Where an author meant "about", enter a range.

### Names
- A measure's name is one or more words. Spaces separate words, and hyphens don't. Case, spacing and the
  form of an accent or apostrophe don't matter.
- A name can't have the word `and`, `or` or `to`, or one that begins with `to` and a digit. So
  `3 and a half mile` and `3 to4 mile` are refused, while `dawn-to-dusk ride` is a name. Any other word
  after an amount, as in `2 hundred rod`, is part of the name.
- Keep to the singular, as `mile` and `miles` are two measures. Two names that are alike but for a
  regular plural ending on just one word get a note, until a statement compares them directly. The
  endings are `s`, `es`, `ies` for `y`, and `s'` for `'s`, as in `barrels of ale` and `days' ride`. An
  irregular plural, such as `feet`, gets no note, and nor does `ladies'` for `lady's`.
- Names that only look alike, such as `m2` and `m²`, are two measures, and get no note. The Turkish `I`
  and `ı` don't match, in a name or a source, so `Işık` and `ışık` are two as well.

### Sources and trust
`settle` and `range` take any number of `--trust SOURCE`. Settling puts the statements in this order:
1. First come those whose source is just `spelling`, as the notes on plurals advise. `spelling (Ed)` has
   no special rank.
2. Next come those that match the first `--trust`, then the second, and so on.
3. The rest come last.

Each statement takes its best rank, and within a rank the earlier line comes first. One that's set aside
is printed with a loop of itself and kept statements that come before it.
- A source matches if it begins with SOURCE and doesn't go on with a letter or digit, so `Ann` matches
  `Ann, ch. 2` but not `Anna`. Punctuation ends a word, so `Ann` also matches `Ann-Marie`, and `ch. 1`
  matches `ch. 1.5`.
- As in names, case, spacing and the form of an accent or apostrophe don't matter.
- A SOURCE that's blank, or that no statement matches, is an error.
- Unicode's format characters (category Cf), such as a zero-width space, a direction mark or a soft
  hyphen, are ignored wherever they stand in a source or a SOURCE. One with only those and spaces is
  blank. No other invisible character is ignored, so a variation selector still counts.
- A source can't have an `=` with a `|` anywhere after it. That's how two lines look when they're run
  together, as by `cat` on a file with no final line break.

A settled range lists the lines that were set aside and are linked to both measures. Which measures are
known, which are unrelated and which get notes still go by the whole file.

### Advice
The advice is the tightest range that all the kept statements allow, including later ones. It keeps the
left amount if that's a single value, and otherwise has 1. Any or all of the lines can be rewritten as
advised, with no contradiction among those and the kept ones. Narrowing several of the advised ranges
can cause one, so check again after that.

With `--places N`, from 0 to 12, the advice is in decimals, and nothing else changes. Its low end is
rounded down to N places and its high end up, so it can be a little wider than the tightest range, and
is as safe to paste in. When either end was rounded, and only then, the exact advice follows, just as
it's written without the option:

      It would fit as: 1 rod = 0.33 to 0.34 chain
      Rounded outward from: 1 rod = 1/3 chain

| Without the option | With `--places 2` |
|-|-|
| `5/2 league = 35/4 to 10 mile` | `2.5 league = 8.75 to 10 mile` |
| `1 rod = 1/3 to 2/3 chain` | `1 rod = 0.33 to 0.67 chain` |
| `1 rod = 1/3 chain` | `1 rod = 0.33 to 0.34 chain` |
| `1 grain = 1/250 ounce` | `1 grain = 0.004 ounce` |
| `1/3 yard = 1 foot` | `1/3 yard = 1 foot` |

- A single value that has to be rounded becomes a range, since `0.33` alone would conflict with `1/3`.
  So keep both ends: one that was rounded doesn't fit by itself.
- An amount that's less than 1 in the last place takes the fewest more places that reach its first
  digit other than 0.
- The left amount isn't rounded. It's a decimal if it has one that ends, and otherwise a fraction.

### Input and exit codes
FILE may be `-` for standard input. The exit code is 1 if a contradiction was printed, as it is when
`settle` sets anything aside, 2 for bad arguments or input, 3 if output was lost, and otherwise 0. A
pipe that's closed early, as by `| head`, ends it with 141. If one of the program's checks on itself
fails, it prints no verdict and exits with 101.

## Times and limits

These times are on four cores. The first three are for 2,000,000 statements (160 MB) about 200,000
measures in five families.

| | Time | Memory |
|-|-|-|
| `check`, when all agree | 0.14 s | 36 MB |
| `range`, when all agree | 0.17 s | 74 MB |
| `check`, with 500 slips | 0.67 s | 148 MB |
| `check` on a loop of 4,000 ranges, each one part in 10^30 wide | 0.04 s | 13 MB |

bench/worlds.py writes those worlds, and bench/time.sh times a build on them. After a change to the
busiest code, renew the build's profile as bench/train.sh says. Two things cost a little more:
- Where few statements are exact, checking a solution can take half of the run.
- Standard input and pipes are stored in memory. A large file isn't, and parts of it are read again.

Four things can take quadratic time, or somewhat worse, though only far beyond the size of an editor's
world:
- Each contradiction can take another pass over the statements linked to it, on one core. 10,000 in a
  million statements take 20 s, and 20,000 that are all about one measure take 3 s.
- A tie between long chains, or a close call within about one part in 10^77, multiplies them in full.
  Two equal chains of 27,000 steps, which are compared at each step, take 14 s.
- Ranges that agree, but are in an unlucky order, tighten a long chain one step at a time. A chain of
  10,000 can take 3 s.
- A long number is slow to put in lowest terms. A fraction with 200,000 digits in each term takes 2 s.

Settling takes about this long:

| | Time |
|-|-|
| 20,000 statements about 2,000 measures, compared at random, with 20 slips | 0.1 s |
| The same, if the slips come early and thousands are set aside for them | up to 5 s |
| 20,000 ranges about 10,000 measures, each compared with a few just before it | 0.6 s |
| The same, with 20 slips | 1 to 2 s |
| A chain of 2,000 measures, with each link stated ten times | 0.2 s |
| 50,000 unrelated disputes | 0.3 s |
| The world of 2,000,000 statements | 1.5 s, or 5 s with its 500 slips |

Three kinds of world can take over ten seconds even at 20,000 statements:
- Nearly every statement is a range narrower than about one part in 100,000, so that most comparisons
  are close calls. That takes from 3 s to a few minutes.
- The slips are in a long chain of ranges that comes first. 17,000 loops of hundreds of steps each make
  700 MB of output, and take 15 to 20 s.
- Many hundreds of statements are set aside where the chains are long, since the advice needs a search
  from each of their measures. With 1,000 among 10,000 measures in a band, that takes 20 s, or 50 s if
  the mismatches are slight. 20 slips in a grid of that size can set aside as many, and take 20 s too.
