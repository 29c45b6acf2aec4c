# Reviews

## 2027-01-08, after `settle --places`
One bug, in speed. No wrong answer and no panic.

### Bug: `settle` takes minutes on ranges that all agree
Each measure is compared with a few just before it, by ranges of about three digits, such as
`100 m2 = 254 to 255 m1 | Ann`. There's no slip. This writes 20,000 such statements (676 KB):

    import random
    random.seed(1)
    n = 10000
    size = [random.randint(1000, 9999) for _ in range(n)]
    pairs = [(a, a - 1) for a in range(1, n)]
    while len(pairs) < 20000:
        a = random.randrange(4, n)
        pairs.append((a, a - random.randint(2, 4)))
    for a, b in pairs:
        x = 100 * size[a] // size[b]
        print(f"100 m{a} = {x} to {x + 1} m{b} | Ann")

**Right:** `Kept 20,000 of 20,000 statements.` within seconds. `check` shows that they all agree in
0.06 s. README.md says that just two kinds of world take over ten seconds to settle at this size, and
this is neither: its ranges are wider than one part in 1,000, and nothing is set aside.

**Seen:** that line, after **100 s**. `range FILE m1 m2 --settled` takes **109 s**, against 0.08 s for the
same answer without the option. Worlds like it took 50 to 130 s with their lines shuffled or with 20
slips (timed three at once), so it isn't just one unlucky order.

The ticket for `settle` (commit 4b6d123) asked for under ten seconds with 20,000 statements about
2,000 measures. With `n = 2000` the world above takes 6 s. But this one, where each link of a chain is
stated ten times, takes **17 s**, against 0.04 s for `check`:

    import random
    random.seed(1)
    size = [random.randint(1000, 9999) for _ in range(2000)]
    for slack in range(10, 0, -1):
        for a in range(1, 2000):
            x = 1000 * size[a] // size[a - 1]
            low, high = x - random.randrange(slack), x + 1 + random.randrange(slack)
            print(f"1000 m{a} = {low} to {high} m{a - 1} | Ann")

### For the owner to decide
These follow README.md or NOTES.md, but could hurt a user. Each was tried.
- **`--places` can make an exact amount look like a choice.** If a rod is exactly 3/2 chain,
  `--places 0` advises `1 rod = 1 to 2 chain`, even to the author who was set aside for writing 2. The
  output doesn't say that the ends were rounded, and an author who picks one is in conflict again.
- **`--trust Ann` also trusts `Ann-Marie`**, and `Ann's`. An earlier line of Ann-Marie's then sets Ann's
  own aside, with no warning.
- **A second name for a measure hides a conflict**, with exit code 0 and no note: `feet` and `foot`,
  `half-mark` and `half mark`, `2 hundred rod` and `300 rod`, or the Turkish `Işık` and `ışık`. You've
  accepted these before, but README.md says "in any case", and doesn't give the Turkish exception.
- **A statement that's run on to a comment is lost** without a word, as when `cat` joins a file that
  ends in a comment with no line break. You've accepted this too.
- **The slow world with slips in a long chain** is given as 12 s. One with 2,000 measures took 17 s and
  900 MB of memory.

### What was tried
- 27,000 small random worlds, against a separate model on exact fractions: `check`, `range`, `settle`,
  `--trust` and `--places`. They had ties, near misses down to one part in 10^90, terms around 2^32,
  2^64 and 10^308, ranges on the left, measures compared with themselves, and up to 20 groups.
- 2,200 more, padded to as much as 6 MB, with line ends at the edges of the 128 KB pieces, tabs, CR LF
  and byte order marks. Also 150 new seeds of test/audit.py.
- About 100 odd names, numbers, sources and options, an empty file, the same file twice, and the
  program's output as its input.
- A large file through a link, a pipe and standard input, and one that was cut short, added to,
  overwritten or replaced during a run. Also a full or closed output.
- The times of about 100 worlds of 20,000 statements, in five shapes and seven kinds of amount.
